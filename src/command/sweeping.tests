// What `--sweep` frees, who takes part, and that nothing of a freed page comes back.
import server/scenarios { run_command }
import ../main { as_lines, reports_on, tiny, with_tool }

test "a link that was replaced on the main computer doesn't keep its old target's page"
    with scenarios {
  with_tool(() => {
    output = reports_on("--sweep --survivors --cache-pages 1 {tiny}", [
      "new tag 1 48; new first 0 56; new second 0 56; link tag 0 first; root tag; read second",
      "link tag 0 second; write tag 0 48; pause",
      "new third 0 56; link tag 0 third; pause",
    ])
    expect output == """
      pause 1, at line 9
        survivors         2 of 3 objects
        modified pages    1 traced here, 0 sent back
        marking           1 link in 4 messages, over 10 rounds
        sweep             1 page freed, 2 of 3 in use, 128 bytes alive
        traffic           539 bytes
          links           5
          modified pages  1
          overhead        272
          sweep           261
        fetch everything  192 bytes, for 2 pages
        comparison        marking and sweeping sent 280.73% as much
        survivor tag on page 0
        survivor second on page 2
      pause 2, at line 12
        survivors         2 of 3 objects
        modified pages    0 traced here, 1 sent back
        marking           2 links in 4 messages, over 11 rounds
        sweep             1 page freed, 2 of 3 in use, 128 bytes alive
        traffic           540 bytes
          links           6
          modified pages  2
          overhead        272
          sweep           260
        fetch everything  192 bytes, for 2 pages
        comparison        marking and sweeping sent 281.25% as much
        survivor tag on page 0
        survivor third on page 1

      """
  })
}

test "the links on a freed page don't come back from its server" with scenarios {
  with_tool(() => {
    output = reports_on("--sweep --survivors --pages --cache-pages 1 {tiny}", [
      "new old 6 8; new bait 0 56; root old; link old 0 bait; link old 5 bait; read bait",
      "root bait; pause",
      "write old 0 8; unroot old; pause",
      "new fresh 7 0; root fresh; unroot bait; pause",
    ])
    expect output == """
      pause 1, at line 8
        survivors         2 of 2 objects
        modified pages    0 traced here, 0 sent back
        marking           3 links in 4 messages, over 11 rounds
        sweep             0 pages freed, 2 of 2 in use, 128 bytes alive
        traffic           539 bytes
          links           7
          modified pages  0
          overhead        272
          sweep           260
        fetch everything  128 bytes, for 1 page
        comparison        marking and sweeping sent 421.09% as much
        page  bytes to trace here  bytes to send back  method
        survivor old on page 0
        survivor bait on page 1
      pause 2, at line 11
        survivors         1 of 2 objects
        modified pages    1 traced here, 0 sent back
        marking           1 link in 4 messages, over 10 rounds
        sweep             1 page freed, 1 of 2 in use, 64 bytes alive
        traffic           539 bytes
          links           5
          modified pages  1
          overhead        272
          sweep           261
        fetch everything  128 bytes, for 1 page
        comparison        marking and sweeping sent 421.09% as much
        page  bytes to trace here  bytes to send back  method
           0                    6                  13  trace here
        survivor bait on page 1
      pause 3, at line 15
        survivors         1 of 2 objects
        modified pages    0 traced here, 1 sent back
        marking           1 link in 4 messages, over 10 rounds
        sweep             1 page freed, 1 of 2 in use, 64 bytes alive
        traffic           539 bytes
          links           5
          modified pages  2
          overhead        272
          sweep           260
        fetch everything  128 bytes, for 1 page
        comparison        marking and sweeping sent 421.09% as much
        page  bytes to trace here  bytes to send back  method
           0                    4                   4  send back
        survivor fresh on page 0

      """
  })
}

test "a large page that's reused has no link left, even at its far end" with scenarios {
  options = "--servers 1 --page-bytes 8192 --cache-pages 1 --sweep --pages --survivors"
  steps = as_lines([
    "new old 1000 8; new bait 0 8184; link old 999 bait; root old; root bait; read bait",
    "link old 0 bait; pause",
    "unroot old; pause",
    "new fresh 1023 0; root fresh; unroot bait; pause",
    "link fresh 1023 fresh; pause",
  ])

  with_tool(() => {
    run = run_command("run {options}", input: steps)
    expect run.exit_code == 1
    expect run.stderr == "marker: line 15: the object has no such link slot\n"
    expect run.stdout == """
      pause 1, at line 8
        survivors         2 of 2 objects
        modified pages    0 traced here, 1 sent back
        marking           2 links in 2 messages, over 10 rounds
        sweep             0 pages freed, 2 of 2 in use, 16,208 bytes alive
        traffic           275 bytes
          links           5
          modified pages  4
          overhead        136
          sweep           130
        fetch everything  8,320 bytes, for 1 page
        comparison        marking and sweeping sent 3.31% as much
        page  bytes to trace here  bytes to send back  method
           0                    6                   5  send back
        survivor old on page 0
        survivor bait on page 1
      pause 2, at line 10
        survivors         1 of 2 objects
        modified pages    0 traced here, 0 sent back
        marking           1 link in 2 messages, over 10 rounds
        sweep             1 page freed, 1 of 2 in use, 8,192 bytes alive
        traffic           270 bytes
          links           4
          modified pages  0
          overhead        136
          sweep           130
        fetch everything  8,320 bytes, for 1 page
        comparison        marking and sweeping sent 3.25% as much
        page  bytes to trace here  bytes to send back  method
        survivor bait on page 1
      pause 3, at line 14
        survivors         1 of 2 objects
        modified pages    1 traced here, 0 sent back
        marking           0 links in 2 messages, over 10 rounds
        sweep             1 page freed, 1 of 2 in use, 8,192 bytes alive
        traffic           270 bytes
          links           2
          modified pages  1
          overhead        136
          sweep           131
        fetch everything  8,320 bytes, for 1 page
        comparison        marking and sweeping sent 3.25% as much
        page  bytes to trace here  bytes to send back  method
           0                    4                   6  trace here
        survivor fresh on page 0

      """
  })
}

test "an empty heap is swept with no messages" with scenarios {
  with_tool(() => {
    output = reports_on("--sweep", [])
    expect output == """
      pause 1, at the end
        survivors         0 of 0 objects
        modified pages    0 traced here, 0 sent back
        marking           0 links in 0 messages, over 0 rounds
        sweep             0 pages freed, 0 of 0 in use, 0 bytes alive
        traffic           0 bytes
          links           0
          modified pages  0
          overhead        0
          sweep           0
        fetch everything  0 bytes, for 0 pages
        comparison        there was nothing to fetch

      """
  })
}

test "a server whose pages are all free still takes part, and a freed object can't be used"
    with scenarios {
  with_tool(() => {
    steps = as_lines(["new a 0 200; pause", "pause", "new b 0 8; root b; pause", "read a"])
    run = run_command("run --sweep --survivors {tiny}", input: steps)
    expect run.exit_code == 1
    expect run.stderr == "marker: line 7: 'a' was never made, or didn't survive a pause\n"
    expect run.stdout == """
      pause 1, at line 2
        survivors         0 of 1 object
        modified pages    4 traced here, 0 sent back
        marking           0 links in 4 messages, over 10 rounds
        sweep             4 pages freed, 0 of 4 in use, 0 bytes alive
        traffic           540 bytes
          links           4
          modified pages  2
          overhead        272
          sweep           262
        fetch everything  0 bytes, for 0 pages
        comparison        there was nothing to fetch
      pause 2, at line 3
        survivors         0 of 0 objects
        modified pages    0 traced here, 0 sent back
        marking           0 links in 4 messages, over 10 rounds
        sweep             0 pages freed, 0 of 4 in use, 0 bytes alive
        traffic           536 bytes
          links           4
          modified pages  0
          overhead        272
          sweep           260
        fetch everything  0 bytes, for 0 pages
        comparison        there was nothing to fetch
      pause 3, at line 6
        survivors         1 of 1 object
        modified pages    1 traced here, 0 sent back
        marking           0 links in 4 messages, over 10 rounds
        sweep             0 pages freed, 1 of 4 in use, 16 bytes alive
        traffic           538 bytes
          links           4
          modified pages  1
          overhead        272
          sweep           261
        fetch everything  0 bytes, for 0 pages
        comparison        there was nothing to fetch
        survivor b on page 0

      """
  })
}
