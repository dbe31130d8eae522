// When `--min-batch` holds a batch back, and when it lets it go.
import server/scenarios
import ../main { reports_on, three, with_tool }

// On three servers, the first finds its link to x at once, and one to y, which has the same home,
// only after it hears from b's server.
const late_link = """
  new a 1 48; new x 0 56; new b 2 40; new c 1 48; new y 0 56; new junk 0 56; new d 0 56
  link a 0 x; link b 0 c; link b 1 d; link c 0 y; root a; root b; read junk
  """

test "a batch that's held back takes the links that are found later, and saves a message"
    with scenarios {
  with_tool(() => {
    output = reports_on("{three} --min-batch 2 --survivors", [late_link])
    expect output == """
      pause 1, at the end
        survivors         6 of 7 objects
        modified pages    0 traced here, 0 sent back
        marking           6 links in 6 messages, over 12 rounds
        traffic           420 bytes
          links           12
          modified pages  0
          overhead        408
        fetch everything  448 bytes, for 6 pages
        comparison        marking sent 93.75% as much
        survivor a
        survivor x
        survivor b
        survivor c
        survivor y
        survivor d

      """
  })
}

test "with a --min-batch of 1, each batch leaves at once" with scenarios {
  with_tool(() => {
    output = reports_on("{three} --min-batch 1", [late_link])
    expect output == """
      pause 1, at the end
        survivors         6 of 7 objects
        modified pages    0 traced here, 0 sent back
        marking           6 links in 7 messages, over 12 rounds
        traffic           489 bytes
          links           13
          modified pages  0
          overhead        476
        fetch everything  448 bytes, for 6 pages
        comparison        marking sent 109.15% as much

      """
  })
}

test "--min-batch leaves the sweep's messages as they are" with scenarios {
  with_tool(() => {
    output =
      reports_on("{three} --min-batch 2 --sweep", [late_link, "pause; unroot a; unroot b; pause"])
    expect output == """
      pause 1, at line 15
        survivors         6 of 7 objects
        modified pages    0 traced here, 0 sent back
        marking           6 links in 6 messages, over 12 rounds
        sweep             1 page freed, 6 of 7 in use, 384 bytes alive
        traffic           810 bytes
          links           12
          modified pages  0
          overhead        408
          sweep           390
        fetch everything  448 bytes, for 6 pages
        comparison        marking and sweeping sent 180.80% as much
      pause 2, at line 18
        survivors         0 of 6 objects
        modified pages    0 traced here, 0 sent back
        marking           0 links in 6 messages, over 10 rounds
        sweep             6 pages freed, 0 of 7 in use, 0 bytes alive
        traffic           804 bytes
          links           6
          modified pages  0
          overhead        408
          sweep           390
        fetch everything  448 bytes, for 6 pages
        comparison        marking and sweeping sent 179.46% as much

      """
  })
}

test "a link that's found twice counts once toward a full batch" with scenarios {
  with_tool(() => {
    output = reports_on("{three} --min-batch 3", [
      "new a 3 32; new x 0 56; new b 3 32; new c 3 32; new y 0 56; new junk 0 56; new d 0 56",
      "new z 0 56; new spare 0 56; new e 0 56; new w 0 56; link a 0 x; link a 1 x; link a 2 y",
      "link b 0 c; link b 1 d; link b 2 e; link c 0 x; link c 1 z; link c 2 w; root a; root b",
      "read junk",
    ])
    expect output == """
      pause 1, at the end
        survivors         9 of 11 objects
        modified pages    0 traced here, 0 sent back
        marking           9 links in 6 messages, over 12 rounds
        traffic           421 bytes
          links           13
          modified pages  0
          overhead        408
        fetch everything  704 bytes, for 10 pages
        comparison        marking sent 59.80% as much

      """
  })
}

test "each receiver's batch is counted separately" with scenarios {
  with_tool(() => {
    output = reports_on("{three} --min-batch 2", [
      "new a 2 40; new x 0 56; new p 0 56; new c 2 40; new y 0 56; new q 0 56; new d 0 56",
      "new junk 0 56; new b 2 40; link a 0 x; link a 1 p; link b 0 c; link b 1 d; link c 0 y",
      "link c 1 q; root a; root b; read junk",
    ])
    expect output == """
      pause 1, at the end
        survivors         8 of 9 objects
        modified pages    0 traced here, 0 sent back
        marking           8 links in 8 messages, over 12 rounds
        traffic           560 bytes
          links           16
          modified pages  0
          overhead        544
        fetch everything  576 bytes, for 8 pages
        comparison        marking sent 97.22% as much

      """
  })
}

test "a server holds back its batch for the main computer, which holds nothing back"
    with scenarios {
  with_tool(() => {
    output = reports_on("{three} --min-batch 2 --pages", [
      "new a 1 48; new x 0 56; new b 2 40; new m 1 16; new n 0 24; new junk 0 56",
      "new spare 0 56; new c 1 48; new spare2 0 56; new spare3 0 56; new d 0 56; link a 0 m",
      "link b 0 c; link b 1 d; link c 0 n; link m 0 x; root a; root b; write m 0 16",
      "write n 0 24",
    ])
    expect output == """
      pause 1, at the end
        survivors         7 of 11 objects
        modified pages    1 traced here, 0 sent back
        marking           7 links in 7 messages, over 13 rounds
        traffic           491 bytes
          links           14
          modified pages  1
          overhead        476
        fetch everything  640 bytes, for 9 pages
        comparison        marking sent 76.72% as much
        page  bytes to trace here  bytes to send back  method
           3                    8                  49  trace here

      """
  })
}

// Each of the two links between servers waits for eight rounds, and so does the last credit.
// There are also three briefings, and two servers repay that credit before their link comes.
test "a batch that never fills still leaves, so what it leads to survives" with scenarios {
  min_batch = each(2, 8, Int.max_value())
  with_tool(() => {
    output = reports_on("{three} --min-batch {min_batch} --survivors", [
      "new a 1 48; new b 1 48; new c 0 56; new junk 0 56; link a 0 b; link b 0 c; root a",
      "read junk",
    ])
    expect output == """
      pause 1, at the end
        survivors         3 of 4 objects
        modified pages    0 traced here, 0 sent back
        marking           3 links in 8 messages, over 28 rounds
        traffic           555 bytes
          links           11
          modified pages  0
          overhead        544
        fetch everything  256 bytes, for 3 pages
        comparison        marking sent 216.80% as much
        survivor a
        survivor b
        survivor c

      """
  })
}

test "a server with no links to send waits and repays its credit, whatever --min-batch is"
    with scenarios {
  with_tool(() => {
    output = reports_on(
      "--servers 1 --page-bytes 64 --stripe-pages 1 --cache-pages 1 --min-batch 1000000",
      ["new a 1 48; new b 0 56; new junk 0 56; link a 0 b; root a; read junk"],
    )
    expect output == """
      pause 1, at the end
        survivors         2 of 3 objects
        modified pages    0 traced here, 0 sent back
        marking           1 link in 2 messages, over 10 rounds
        traffic           139 bytes
          links           3
          modified pages  0
          overhead        136
        fetch everything  192 bytes, for 2 pages
        comparison        marking sent 72.40% as much

      """
  })
}

test "a seed gives each message its delay, while batches are held back" with scenarios {
  var steps = List.filled_by(12, n => "new n{n} 3 32")
  steps.push("new junk 0 56")
  for n in 0..12 {
    for slot, to in [n + 1, 3 * n + 2, 5 * n + 7] { steps.push("link n{n} {slot} n{to % 12}") }
  }

  steps.push("root n0; root n6; read junk; pause; unlink n0 0; unroot n6")
  options = "--servers 5 --page-bytes 64 --stripe-pages 1 --cache-pages 1"
  with_tool(() => {
    output = reports_on("{options} --max-delay 9 --seed 7 --min-batch 2", [steps.join("; ")])
    expect output == """
      pause 1, at line 53
        survivors         12 of 13 objects
        modified pages    0 traced here, 0 sent back
        marking           28 links in 28 messages, over 245 rounds
        traffic           1,960 bytes
          links           56
          modified pages  0
          overhead        1,904
        fetch everything  832 bytes, for 12 pages
        comparison        marking sent 235.58% as much
      pause 2, at the end
        survivors         12 of 12 objects
        modified pages    0 traced here, 1 sent back
        marking           26 links in 25 messages, over 253 rounds
        traffic           1,753 bytes
          links           51
          modified pages  2
          overhead        1,700
        fetch everything  768 bytes, for 11 pages
        comparison        marking sent 228.26% as much

      """
  })
}
