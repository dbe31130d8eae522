// These tests run the real main on a simulated machine.
import server/scenarios { CommandResult, run_command }

const pump: [u8] = embed "../examples/pump.txt"

fn with_tool(scene: fn()) {
  scenarios.run(main, autostart: false, files: [("pump.txt", pump.utf8_lossy())], scene)
}

// Returns what a command prints. It has to succeed, and complain of nothing.
fn output_of(arguments: Str, input: Str = "") -> Text {
  run = run_command(arguments, input: input)
  expect run.exit_code == 0 and run.stderr == ""
  run.stdout
}

// Returns the reports on a workload whose steps are separated by semicolons.
fn reports_on(options: Str, steps: [Str]) -> Text { output_of("run {options}", as_lines(steps)) }

fn as_lines(steps: [Str]) -> Text { steps.join("\n").replace("; ", "\n") }

test "the example's last pause, in full" with scenarios {
  with_tool(() => {
    output = output_of("run pump.txt --cache-pages 4 --pages --survivors")
    expect output.count("pause ") == 2
    expect output.ends_with("""
      pause 2, at line 14
        survivors         3 of 4 objects
        modified pages    2 traced here, 1 sent back
        marking           25 links in 18 messages, over 22 rounds
        traffic           1,310 bytes
          links           82
          modified pages  7
          overhead        1,221
        fetch everything  2,134,080 bytes, for 513 pages
        comparison        marking sent 0.06% as much
        page  bytes to trace here  bytes to send back  method
           0                    6                   8  trace here
         173                    6                   4  send back
         516                    4               1,021  trace here
        survivor pump
        survivor tuesday
        survivor wednesday

      """)
  })
}

test "the machines' sizes and delays don't change the survivors" with scenarios {
  options = each(
    "--servers 1 --cache-pages 1",
    "--servers 65535 --stripe-pages 1 --max-delay 9 --seed -3",
    "--page-bytes 2097152 --stripe-pages 16384",
    "--page-bytes 512 --max-delay 255 --cache-pages 9223372036854775807",
  )

  with_tool(() => {
    output = run_command("run pump.txt --survivors {options}").stdout
    expect output.ends_with("\n  survivor pump\n  survivor tuesday\n  survivor wednesday\n")
    expect output.contains("3 of 4 objects")
  })
}

// The object fills eight pages of 512 bytes, and the cache ends up with a clean copy of the last.
const eight_pages = "new a 0 4032\nroot a\nread a"

test "the sizes of a page and a stripe decide what's fetched, and which links cross"
    with scenarios {
  // There's the root, and a link from each stripe to the next.
  (stripe_pages, links) = each((1, "8 links"), (2, "4 links"), (8, "1 link"))
  with_tool(() => {
    options = "--page-bytes 512 --stripe-pages {stripe_pages} --cache-pages 1"
    output = run_command("run {options}", input: eight_pages).stdout
    expect output.contains("marking           {links} in ")
    expect output.contains("fetch everything  3,648 bytes, for 7 pages")
  })
}

// Returns the rounds that a pause takes on a single server.
fn rounds_with(options: Str) -> Int {
  output = run_command("run --servers 1 {options}", input: eight_pages).stdout
  words = output.words().list()
  over = words.find("over") else panic("the report gives the rounds")
  words[over + 1].to_int() else panic("there are under a thousand")
}

// There's a message each way, and between them the server waits for eight of the longest delays.
test "the longest delay and the seed decide how many rounds a pause takes" with scenarios {
  with_tool(() => {
    expect rounds_with("") == 10
    rounds = [0, 1, 2].map(seed => rounds_with("--max-delay 50 --seed {seed}"))
    expect rounds.all(count => 402 <= count <= 500) and Set.of(rounds).size > 1
    expect rounds_with("--max-delay 50 --seed 1") == rounds[1]
  })
}

test "a historian runs for the hours that are asked for, and its seed changes it" with scenarios {
  with_tool(() => {
    steps = run_command("historian --tags 10 --hours 30").stdout
    expect steps.count("new block") == 300 and steps.count("pause") == 1
    expect steps != run_command("historian --tags 10 --hours 30 --seed 1").stdout
  })
}

test "a workload is paused at its end, unless its last step was a pause" with scenarios {
  with_tool(() => {
    for (input, headings) in [
      ("", ["pause 1, at the end"]),
      ("pause\n\n# Done.", ["pause 1, at line 1"]),
      ("pause\r\nnew a 0 0", ["pause 1, at line 1", "pause 2, at the end"]),
    ] {
      expect run_command("run -", input: input).stdout.lines().filter(line => line[0] != ' ')
        == headings
    }
  })
}

test "a mistake in the workload stops the run, after the reports that came before it"
    with scenarios {
  (line, complaint) = each(
    ("read b", "'b' was never made, or didn't survive a pause"),
    ("new a 0 0", "there's already an object called 'a'"),
    ("link a 1 a", "the object has no such link slot"),
    ("write a 8 1", "the write goes past the end of the object's data"),
    ("new c 0 40000000000", "the heap has no room for this object in its 32 GiB of addresses"),
    ("root", "expected 'root NAME'"),
    ("sweep", "there's no step called 'sweep'"),
    ("unlink a x", "'x' isn't a whole number from 0 to 2^56"),
  )

  with_tool(() => {
    run = run_command("run", input: "new a 1 8\nnew b 0 0\nroot a\npause\n{line}\npause\n")
    expect run.exit_code == 1 and run.stderr == "marker: line 5: {complaint}\n"
    expect run.stdout.count("pause ") == 1
  })
}

test "a wrong option or a missing file exits with 2" with scenarios {
  with_tool(() => {
    expect run_command("run x")
      == CommandResult { exit_code: 2, stderr: "marker: \"x\": no such file or folder\n" }
    for option in ["--servers 0", "--page-bytes 100", "--page-bytes 8", "--stripe-pages 3"] {
      expect run_command("run pump.txt {option}").exit_code == 2
    }
  })
}

test "a name can't send control characters to the terminal" with scenarios {
  with_tool(() => {
    run = run_command("run --survivors", input: "new \u{1b}c 0 0\nroot \u{1b}c\npause\n\u{1b}c")
    expect run.stdout.contains("survivor ") and not (run.stdout + run.stderr).contains("\u{1b}")
  })
}

// Two servers, which take pages of eight words in turn.
const tiny = "--servers 2 --page-bytes 64 --stripe-pages 1"

test "a sweep frees an expired day's pages, and a later day takes them" with scenarios {
  with_tool(() => {
    output = reports_on("--sweep --survivors", [
      "new pump 1 0; root pump; new monday 1 700000; new tuesday 1 700000",
      "link tuesday 0 monday; link pump 0 tuesday; pause",
      "unlink tuesday 0; pause",
      "new wednesday 1 300000; link wednesday 0 tuesday; link pump 0 wednesday",
    ])
    expect output == """
      pause 1, at line 7
        survivors         3 of 3 objects
        modified pages    256 traced here, 0 sent back
        marking           7 links in 10 messages, over 7 rounds
        sweep             0 pages freed, 345 of 345 in use, 1,402,784 bytes alive
        traffic           1,340 bytes
          links           22
          modified pages  45
          overhead        680
          sweep           593
        fetch everything  370,240 bytes, for 89 pages
        comparison        marking and sweeping sent 0.36% as much
        survivor pump on page 0
        survivor monday on page 1
        survivor tuesday on page 173
      pause 2, at line 9
        survivors         2 of 3 objects
        modified pages    256 traced here, 0 sent back
        marking           0 links in 8 messages, over 10 rounds
        sweep             172 pages freed, 173 of 345 in use, 701,400 bytes alive
        traffic           1,189 bytes
          links           8
          modified pages  44
          overhead        544
          sweep           593
        fetch everything  370,240 bytes, for 89 pages
        comparison        marking and sweeping sent 0.32% as much
        survivor pump on page 0
        survivor tuesday on page 173
      pause 3, at the end
        survivors         3 of 3 objects
        modified pages    247 traced here, 0 sent back
        marking           0 links in 8 messages, over 10 rounds
        sweep             0 pages freed, 247 of 345 in use, 1,002,000 bytes alive
        traffic           1,188 bytes
          links           8
          modified pages  43
          overhead        544
          sweep           593
        fetch everything  0 bytes, for 0 pages
        comparison        there was nothing to fetch
        survivor pump on page 0
        survivor tuesday on page 173
        survivor wednesday on page 1

      """
  })
}

// On tiny pages, the first pause leaves gaps of one page, two pages and one at the heap's end.
const gaps_to_fill: [Str] = [
  "new a 0 56; new b 0 56; new c 0 56; new d 0 112; new e 0 56; new f 0 56; root a; root c",
  "root e; pause",
  "new two 0 112; new three 0 120; new tail 0 8; new one 0 56; root two; root three",
  "root tail; root one; pause",
]

test "an object takes the lowest run of free pages that's long enough" with scenarios {
  with_tool(() => {
    output = reports_on("--sweep --survivors {tiny}", gaps_to_fill)
    expect output == """
      pause 1, at line 10
        survivors         3 of 6 objects
        modified pages    7 traced here, 0 sent back
        marking           0 links in 4 messages, over 10 rounds
        sweep             4 pages freed, 3 of 7 in use, 192 bytes alive
        traffic           541 bytes
          links           4
          modified pages  3
          overhead        272
          sweep           262
        fetch everything  0 bytes, for 0 pages
        comparison        there was nothing to fetch
        survivor a on page 0
        survivor c on page 2
        survivor e on page 5
      pause 2, at line 19
        survivors         7 of 7 objects
        modified pages    9 traced here, 0 sent back
        marking           0 links in 4 messages, over 10 rounds
        sweep             0 pages freed, 9 of 9 in use, 544 bytes alive
        traffic           542 bytes
          links           4
          modified pages  4
          overhead        272
          sweep           262
        fetch everything  0 bytes, for 0 pages
        comparison        there was nothing to fetch
        survivor a on page 0
        survivor c on page 2
        survivor e on page 5
        survivor two on page 3
        survivor three on page 6
        survivor tail on page 8
        survivor one on page 1

      """
  })
}

test "without --sweep, no page is reused, and the report says nothing of pages freed"
    with scenarios {
  with_tool(() => {
    output = reports_on("--survivors {tiny}", gaps_to_fill)
    expect output == """
      pause 1, at line 10
        survivors         3 of 6 objects
        modified pages    7 traced here, 0 sent back
        marking           0 links in 4 messages, over 10 rounds
        traffic           279 bytes
          links           4
          modified pages  3
          overhead        272
        fetch everything  0 bytes, for 0 pages
        comparison        there was nothing to fetch
        survivor a
        survivor c
        survivor e
      pause 2, at line 19
        survivors         7 of 7 objects
        modified pages    13 traced here, 0 sent back
        marking           0 links in 4 messages, over 10 rounds
        traffic           280 bytes
          links           4
          modified pages  4
          overhead        272
        fetch everything  0 bytes, for 0 pages
        comparison        there was nothing to fetch
        survivor a
        survivor c
        survivor e
        survivor two
        survivor three
        survivor tail
        survivor one

      """
  })
}

test "one survivor keeps a whole page, and a new object follows a dead one there" with scenarios {
  with_tool(() => {
    output = reports_on("--sweep --survivors --pages {tiny}", [
      "new keep 0 8; new dead 0 8; root keep; pause",
      "new fits 0 16; new over 0 8; root fits; pause",
      "new whole 0 56; root whole; unroot keep; unroot fits; pause",
      "new low 0 0; root low; pause",
    ])
    expect output == """
      pause 1, at line 4
        survivors         1 of 2 objects
        modified pages    1 traced here, 0 sent back
        marking           0 links in 2 messages, over 10 rounds
        sweep             0 pages freed, 1 of 1 in use, 16 bytes alive
        traffic           270 bytes
          links           2
          modified pages  1
          overhead        136
          sweep           131
        fetch everything  0 bytes, for 0 pages
        comparison        there was nothing to fetch
        page  bytes to trace here  bytes to send back  method
           0                    6                  22  trace here
        survivor keep on page 0
      pause 2, at line 8
        survivors         2 of 3 objects
        modified pages    2 traced here, 0 sent back
        marking           0 links in 4 messages, over 10 rounds
        sweep             1 page freed, 1 of 2 in use, 40 bytes alive
        traffic           540 bytes
          links           4
          modified pages  2
          overhead        272
          sweep           262
        fetch everything  0 bytes, for 0 pages
        comparison        there was nothing to fetch
        page  bytes to trace here  bytes to send back  method
           0                    8                  41  trace here
           1                    4                  12  trace here
        survivor keep on page 0
        survivor fits on page 0
      pause 3, at line 13
        survivors         1 of 3 objects
        modified pages    2 traced here, 0 sent back
        marking           0 links in 4 messages, over 10 rounds
        sweep             1 page freed, 1 of 2 in use, 64 bytes alive
        traffic           540 bytes
          links           4
          modified pages  2
          overhead        272
          sweep           262
        fetch everything  0 bytes, for 0 pages
        comparison        there was nothing to fetch
        page  bytes to trace here  bytes to send back  method
           0                    8                  41  trace here
           1                    4                  63  trace here
        survivor whole on page 1
      pause 4, at line 16
        survivors         2 of 2 objects
        modified pages    1 traced here, 1 sent back
        marking           1 link in 4 messages, over 10 rounds
        sweep             0 pages freed, 2 of 2 in use, 72 bytes alive
        traffic           541 bytes
          links           5
          modified pages  3
          overhead        272
          sweep           261
        fetch everything  0 bytes, for 0 pages
        comparison        there was nothing to fetch
        page  bytes to trace here  bytes to send back  method
           0                    4                   4  send back
           1                    4                  63  trace here
        survivor whole on page 1
        survivor low on page 0

      """
  })
}

test "the links on a freed page don't come back from its server" with scenarios {
  with_tool(() => {
    output = reports_on("--sweep --survivors --pages --cache-pages 1 {tiny}", [
      "new old 6 8; new bait 0 56; root old; link old 0 bait; link old 5 bait; read bait",
      "root bait; pause",
      "write old 0 8; unroot old; pause",
      "new fresh 7 0; root fresh; unroot bait; pause",
    ])
    expect output == """
      pause 1, at line 8
        survivors         2 of 2 objects
        modified pages    0 traced here, 0 sent back
        marking           3 links in 4 messages, over 11 rounds
        sweep             0 pages freed, 2 of 2 in use, 128 bytes alive
        traffic           539 bytes
          links           7
          modified pages  0
          overhead        272
          sweep           260
        fetch everything  128 bytes, for 1 page
        comparison        marking and sweeping sent 421.09% as much
        page  bytes to trace here  bytes to send back  method
        survivor old on page 0
        survivor bait on page 1
      pause 2, at line 11
        survivors         1 of 2 objects
        modified pages    1 traced here, 0 sent back
        marking           1 link in 4 messages, over 10 rounds
        sweep             1 page freed, 1 of 2 in use, 64 bytes alive
        traffic           539 bytes
          links           5
          modified pages  1
          overhead        272
          sweep           261
        fetch everything  128 bytes, for 1 page
        comparison        marking and sweeping sent 421.09% as much
        page  bytes to trace here  bytes to send back  method
           0                    6                  13  trace here
        survivor bait on page 1
      pause 3, at line 15
        survivors         1 of 2 objects
        modified pages    0 traced here, 1 sent back
        marking           1 link in 4 messages, over 10 rounds
        sweep             1 page freed, 1 of 2 in use, 64 bytes alive
        traffic           539 bytes
          links           5
          modified pages  2
          overhead        272
          sweep           260
        fetch everything  128 bytes, for 1 page
        comparison        marking and sweeping sent 421.09% as much
        page  bytes to trace here  bytes to send back  method
           0                    4                   4  send back
        survivor fresh on page 0

      """
  })
}

test "a link that was replaced on the main computer doesn't keep its old target's page"
    with scenarios {
  with_tool(() => {
    output = reports_on("--sweep --survivors --cache-pages 1 {tiny}", [
      "new tag 1 48; new first 0 56; new second 0 56; link tag 0 first; root tag; read second",
      "link tag 0 second; write tag 0 48; pause",
      "new third 0 56; link tag 0 third; pause",
    ])
    expect output == """
      pause 1, at line 9
        survivors         2 of 3 objects
        modified pages    1 traced here, 0 sent back
        marking           1 link in 4 messages, over 10 rounds
        sweep             1 page freed, 2 of 3 in use, 128 bytes alive
        traffic           539 bytes
          links           5
          modified pages  1
          overhead        272
          sweep           261
        fetch everything  192 bytes, for 2 pages
        comparison        marking and sweeping sent 280.73% as much
        survivor tag on page 0
        survivor second on page 2
      pause 2, at line 12
        survivors         2 of 3 objects
        modified pages    0 traced here, 1 sent back
        marking           2 links in 4 messages, over 11 rounds
        sweep             1 page freed, 2 of 3 in use, 128 bytes alive
        traffic           540 bytes
          links           6
          modified pages  2
          overhead        272
          sweep           260
        fetch everything  192 bytes, for 2 pages
        comparison        marking and sweeping sent 281.25% as much
        survivor tag on page 0
        survivor third on page 1

      """
  })
}

test "an empty heap is swept with no messages" with scenarios {
  with_tool(() => {
    output = reports_on("--sweep", [])
    expect output == """
      pause 1, at the end
        survivors         0 of 0 objects
        modified pages    0 traced here, 0 sent back
        marking           0 links in 0 messages, over 0 rounds
        sweep             0 pages freed, 0 of 0 in use, 0 bytes alive
        traffic           0 bytes
          links           0
          modified pages  0
          overhead        0
          sweep           0
        fetch everything  0 bytes, for 0 pages
        comparison        there was nothing to fetch

      """
  })
}

test "a server whose pages are all free still takes part, and a freed object can't be used"
    with scenarios {
  with_tool(() => {
    steps = as_lines(["new a 0 200; pause", "pause", "new b 0 8; root b; pause", "read a"])
    run = run_command("run --sweep --survivors {tiny}", input: steps)
    expect run.exit_code == 1
    expect run.stderr == "marker: line 7: 'a' was never made, or didn't survive a pause\n"
    expect run.stdout == """
      pause 1, at line 2
        survivors         0 of 1 object
        modified pages    4 traced here, 0 sent back
        marking           0 links in 4 messages, over 10 rounds
        sweep             4 pages freed, 0 of 4 in use, 0 bytes alive
        traffic           540 bytes
          links           4
          modified pages  2
          overhead        272
          sweep           262
        fetch everything  0 bytes, for 0 pages
        comparison        there was nothing to fetch
      pause 2, at line 3
        survivors         0 of 0 objects
        modified pages    0 traced here, 0 sent back
        marking           0 links in 4 messages, over 10 rounds
        sweep             0 pages freed, 0 of 4 in use, 0 bytes alive
        traffic           536 bytes
          links           4
          modified pages  0
          overhead        272
          sweep           260
        fetch everything  0 bytes, for 0 pages
        comparison        there was nothing to fetch
      pause 3, at line 6
        survivors         1 of 1 object
        modified pages    1 traced here, 0 sent back
        marking           0 links in 4 messages, over 10 rounds
        sweep             0 pages freed, 1 of 4 in use, 16 bytes alive
        traffic           538 bytes
          links           4
          modified pages  1
          overhead        272
          sweep           261
        fetch everything  0 bytes, for 0 pages
        comparison        there was nothing to fetch
        survivor b on page 0

      """
  })
}

// Three servers, which take pages of eight words in turn.
const three = "--servers 3 --page-bytes 64 --stripe-pages 1 --cache-pages 1"

// On three servers, the first finds its link to x at once, and one to y, which has the same home,
// only after it hears from b's server.
const late_link = """
  new a 1 48; new x 0 56; new b 2 40; new c 1 48; new y 0 56; new junk 0 56; new d 0 56
  link a 0 x; link b 0 c; link b 1 d; link c 0 y; root a; root b; read junk
  """

test "a batch that's held back takes the links that are found later, and saves a message"
    with scenarios {
  with_tool(() => {
    output = reports_on("{three} --min-batch 2 --survivors", [late_link])
    expect output == """
      pause 1, at the end
        survivors         6 of 7 objects
        modified pages    0 traced here, 0 sent back
        marking           6 links in 6 messages, over 12 rounds
        traffic           420 bytes
          links           12
          modified pages  0
          overhead        408
        fetch everything  448 bytes, for 6 pages
        comparison        marking sent 93.75% as much
        survivor a
        survivor x
        survivor b
        survivor c
        survivor y
        survivor d

      """
  })
}

test "with a --min-batch of 1, each batch leaves at once" with scenarios {
  with_tool(() => {
    output = reports_on("{three} --min-batch 1", [late_link])
    expect output == """
      pause 1, at the end
        survivors         6 of 7 objects
        modified pages    0 traced here, 0 sent back
        marking           6 links in 7 messages, over 12 rounds
        traffic           489 bytes
          links           13
          modified pages  0
          overhead        476
        fetch everything  448 bytes, for 6 pages
        comparison        marking sent 109.15% as much

      """
  })
}

test "a link that's found twice counts once toward a full batch" with scenarios {
  with_tool(() => {
    output = reports_on("{three} --min-batch 3", [
      "new a 3 32; new x 0 56; new b 3 32; new c 3 32; new y 0 56; new junk 0 56; new d 0 56",
      "new z 0 56; new spare 0 56; new e 0 56; new w 0 56; link a 0 x; link a 1 x; link a 2 y",
      "link b 0 c; link b 1 d; link b 2 e; link c 0 x; link c 1 z; link c 2 w; root a; root b",
      "read junk",
    ])
    expect output == """
      pause 1, at the end
        survivors         9 of 11 objects
        modified pages    0 traced here, 0 sent back
        marking           9 links in 6 messages, over 12 rounds
        traffic           421 bytes
          links           13
          modified pages  0
          overhead        408
        fetch everything  704 bytes, for 10 pages
        comparison        marking sent 59.80% as much

      """
  })
}

test "each receiver's batch is counted separately" with scenarios {
  with_tool(() => {
    output = reports_on("{three} --min-batch 2", [
      "new a 2 40; new x 0 56; new p 0 56; new c 2 40; new y 0 56; new q 0 56; new d 0 56",
      "new junk 0 56; new b 2 40; link a 0 x; link a 1 p; link b 0 c; link b 1 d; link c 0 y",
      "link c 1 q; root a; root b; read junk",
    ])
    expect output == """
      pause 1, at the end
        survivors         8 of 9 objects
        modified pages    0 traced here, 0 sent back
        marking           8 links in 8 messages, over 12 rounds
        traffic           560 bytes
          links           16
          modified pages  0
          overhead        544
        fetch everything  576 bytes, for 8 pages
        comparison        marking sent 97.22% as much

      """
  })
}

test "a server holds back its batch for the main computer, which holds nothing back"
    with scenarios {
  with_tool(() => {
    output = reports_on("{three} --min-batch 2 --pages", [
      "new a 1 48; new x 0 56; new b 2 40; new m 1 16; new n 0 24; new junk 0 56",
      "new spare 0 56; new c 1 48; new spare2 0 56; new spare3 0 56; new d 0 56; link a 0 m",
      "link b 0 c; link b 1 d; link c 0 n; link m 0 x; root a; root b; write m 0 16",
      "write n 0 24",
    ])
    expect output == """
      pause 1, at the end
        survivors         7 of 11 objects
        modified pages    1 traced here, 0 sent back
        marking           7 links in 7 messages, over 13 rounds
        traffic           491 bytes
          links           14
          modified pages  1
          overhead        476
        fetch everything  640 bytes, for 9 pages
        comparison        marking sent 76.72% as much
        page  bytes to trace here  bytes to send back  method
           3                    8                  49  trace here

      """
  })
}

test "--min-batch leaves the sweep's messages as they are" with scenarios {
  with_tool(() => {
    output =
      reports_on("{three} --min-batch 2 --sweep", [late_link, "pause; unroot a; unroot b; pause"])
    expect output == """
      pause 1, at line 15
        survivors         6 of 7 objects
        modified pages    0 traced here, 0 sent back
        marking           6 links in 6 messages, over 12 rounds
        sweep             1 page freed, 6 of 7 in use, 384 bytes alive
        traffic           810 bytes
          links           12
          modified pages  0
          overhead        408
          sweep           390
        fetch everything  448 bytes, for 6 pages
        comparison        marking and sweeping sent 180.80% as much
      pause 2, at line 18
        survivors         0 of 6 objects
        modified pages    0 traced here, 0 sent back
        marking           0 links in 6 messages, over 10 rounds
        sweep             6 pages freed, 0 of 7 in use, 0 bytes alive
        traffic           804 bytes
          links           6
          modified pages  0
          overhead        408
          sweep           390
        fetch everything  448 bytes, for 6 pages
        comparison        marking and sweeping sent 179.46% as much

      """
  })
}

test "a server with no links to send waits and repays its credit, whatever --min-batch is"
    with scenarios {
  with_tool(() => {
    output = reports_on(
      "--servers 1 --page-bytes 64 --stripe-pages 1 --cache-pages 1 --min-batch 1000000",
      ["new a 1 48; new b 0 56; new junk 0 56; link a 0 b; root a; read junk"],
    )
    expect output == """
      pause 1, at the end
        survivors         2 of 3 objects
        modified pages    0 traced here, 0 sent back
        marking           1 link in 2 messages, over 10 rounds
        traffic           139 bytes
          links           3
          modified pages  0
          overhead        136
        fetch everything  192 bytes, for 2 pages
        comparison        marking sent 72.40% as much

      """
  })
}

test "--min-batch is in the help, and has to be a whole number that's at least 1" with scenarios {
  with_tool(() => {
    expect run_command("run --help").stdout.contains("--min-batch N")
    for value in ["0", "-1", "1.5", "many", ""] {
      run = run_command("run --min-batch {value}", input: "new a 0 0\n")
      expect run.exit_code == 2 and run.stdout == "" and run.stderr.contains("--min-batch")
    }
  })
}

test "huge pages keep their changes through a cache of one page, and are swept" with scenarios {
  set_time_limit(120s)
  options = "--servers 2 --page-bytes 2097152 --stripe-pages 1 --cache-pages 1"
  with_tool(() => {
    output = reports_on("{options} --sweep --pages --survivors", [
      "new a 2 2097120; new b 1 2097136; new c 0 2097144",
      "link a 0 b; link b 0 c; root a; read c; link a 0 b; pause",
      "unlink a 0; read b; link a 1 c; pause",
      "new d 1 2097136; read c; link a 0 d; read d; link d 0 a; unlink d 0; read a; unlink a 1",
    ])
    expect output == """
      pause 1, at line 9
        survivors         3 of 3 objects
        modified pages    0 traced here, 0 sent back
        marking           3 links in 5 messages, over 12 rounds
        sweep             0 pages freed, 3 of 3 in use, 6,291,448 bytes alive
        traffic           610 bytes
          links           10
          modified pages  0
          overhead        340
          sweep           260
        fetch everything  4,259,840 bytes, for 2 pages
        comparison        marking and sweeping sent 0.01% as much
        page  bytes to trace here  bytes to send back  method
        survivor a on page 0
        survivor b on page 1
        survivor c on page 2
      pause 2, at line 13
        survivors         2 of 3 objects
        modified pages    0 traced here, 1 sent back
        marking           1 link in 4 messages, over 10 rounds
        sweep             1 page freed, 2 of 3 in use, 4,194,296 bytes alive
        traffic           541 bytes
          links           5
          modified pages  4
          overhead        272
          sweep           260
        fetch everything  4,259,840 bytes, for 2 pages
        comparison        marking and sweeping sent 0.01% as much
        page  bytes to trace here  bytes to send back  method
           0                    6                   6  send back
        survivor a on page 0
        survivor c on page 2
      pause 3, at the end
        survivors         2 of 3 objects
        modified pages    0 traced here, 1 sent back
        marking           2 links in 4 messages, over 11 rounds
        sweep             1 page freed, 2 of 3 in use, 4,194,296 bytes alive
        traffic           540 bytes
          links           6
          modified pages  2
          overhead        272
          sweep           260
        fetch everything  4,259,840 bytes, for 2 pages
        comparison        marking and sweeping sent 0.01% as much
        page  bytes to trace here  bytes to send back  method
           0                    6                   6  send back
        survivor a on page 0
        survivor d on page 1

      """
  })
}

test "a seed gives each message its delay, while batches are held back" with scenarios {
  var steps = List.filled_by(12, n => "new n{n} 3 32")
  steps.push("new junk 0 56")
  for n in 0..12 {
    for slot, to in [n + 1, 3 * n + 2, 5 * n + 7] { steps.push("link n{n} {slot} n{to % 12}") }
  }

  steps.push("root n0; root n6; read junk; pause; unlink n0 0; unroot n6")
  options = "--servers 5 --page-bytes 64 --stripe-pages 1 --cache-pages 1"
  with_tool(() => {
    output = reports_on("{options} --max-delay 9 --seed 7 --min-batch 2", [steps.join("; ")])
    expect output == """
      pause 1, at line 53
        survivors         12 of 13 objects
        modified pages    0 traced here, 0 sent back
        marking           28 links in 28 messages, over 245 rounds
        traffic           1,960 bytes
          links           56
          modified pages  0
          overhead        1,904
        fetch everything  832 bytes, for 12 pages
        comparison        marking sent 235.58% as much
      pause 2, at the end
        survivors         12 of 12 objects
        modified pages    0 traced here, 1 sent back
        marking           26 links in 25 messages, over 253 rounds
        traffic           1,753 bytes
          links           51
          modified pages  2
          overhead        1,700
        fetch everything  768 bytes, for 11 pages
        comparison        marking sent 228.26% as much

      """
  })
}

// Each of the two links between servers waits for eight rounds, and so does the last credit.
// There are also three briefings, and two servers repay that credit before their link comes.
test "a batch that never fills still leaves, so what it leads to survives" with scenarios {
  min_batch = each(2, 8, Int.max_value())
  with_tool(() => {
    output = reports_on("{three} --min-batch {min_batch} --survivors", [
      "new a 1 48; new b 1 48; new c 0 56; new junk 0 56; link a 0 b; link b 0 c; root a",
      "read junk",
    ])
    expect output == """
      pause 1, at the end
        survivors         3 of 4 objects
        modified pages    0 traced here, 0 sent back
        marking           3 links in 8 messages, over 28 rounds
        traffic           555 bytes
          links           11
          modified pages  0
          overhead        544
        fetch everything  256 bytes, for 3 pages
        comparison        marking sent 216.80% as much
        survivor a
        survivor b
        survivor c

      """
  })
}
