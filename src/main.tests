// These tests run the real main on a simulated machine.
import server/scenarios { CommandResult, run_command }

const pump: [u8] = embed "../examples/pump.txt"

fn with_tool(scene: fn()) {
  scenarios.run(main, autostart: false, files: [("pump.txt", pump.utf8_lossy())], scene)
}

test "the example's last pause, in full" with scenarios {
  with_tool(() => {
    run = run_command("run pump.txt --cache-pages 4 --pages --survivors")
    expect run.exit_code == 0 and run.stderr == "" and run.stdout.count("pause ") == 2
    expect run.stdout.ends_with("""
      pause 2, at line 14
        survivors         3 of 4 objects
        modified pages    2 traced here, 1 sent back
        marking           25 links in 18 messages, over 22 rounds
        traffic           1,310 bytes
          links           82
          modified pages  7
          overhead        1,221
        fetch everything  2,134,080 bytes, for 513 pages
        comparison        marking sent 0.06% as much
        page  bytes to trace here  bytes to send back  method
           0                    6                   8  trace here
         173                    6                   4  send back
         516                    4               1,021  trace here
        survivor pump
        survivor tuesday
        survivor wednesday

      """)
  })
}

test "the machines' sizes and delays don't change the survivors" with scenarios {
  options = each(
    "--servers 1 --cache-pages 1",
    "--servers 65535 --stripe-pages 1 --max-delay 9 --seed -3",
    "--page-bytes 2097152 --stripe-pages 16384",
    "--page-bytes 512 --max-delay 255 --cache-pages 9223372036854775807",
  )

  with_tool(() => {
    output = run_command("run pump.txt --survivors {options}").stdout
    expect output.ends_with("\n  survivor pump\n  survivor tuesday\n  survivor wednesday\n")
    expect output.contains("3 of 4 objects")
  })
}

// The object fills eight pages of 512 bytes, and the cache ends up with a clean copy of the last.
const eight_pages = "new a 0 4032\nroot a\nread a"

test "the sizes of a page and a stripe decide what's fetched, and which links cross"
    with scenarios {
  // There's the root, and a link from each stripe to the next.
  (stripe_pages, links) = each((1, "8 links"), (2, "4 links"), (8, "1 link"))
  with_tool(() => {
    options = "--page-bytes 512 --stripe-pages {stripe_pages} --cache-pages 1"
    output = run_command("run {options}", input: eight_pages).stdout
    expect output.contains("marking           {links} in ")
    expect output.contains("fetch everything  3,648 bytes, for 7 pages")
  })
}

// Returns the rounds that a pause takes on a single server.
fn rounds_with(options: Str) -> Int {
  output = run_command("run --servers 1 {options}", input: eight_pages).stdout
  words = output.words().list()
  over = words.find("over") else panic("the report gives the rounds")
  words[over + 1].to_int() else panic("there are under a thousand")
}

// There's a message each way, and between them the server waits for eight of the longest delays.
test "the longest delay and the seed decide how many rounds a pause takes" with scenarios {
  with_tool(() => {
    expect rounds_with("") == 10
    rounds = [0, 1, 2].map(seed => rounds_with("--max-delay 50 --seed {seed}"))
    expect rounds.all(count => 402 <= count <= 500) and Set.of(rounds).size > 1
    expect rounds_with("--max-delay 50 --seed 1") == rounds[1]
  })
}

test "a historian runs for the hours that are asked for, and its seed changes it" with scenarios {
  with_tool(() => {
    steps = run_command("historian --tags 10 --hours 30").stdout
    expect steps.count("new block") == 300 and steps.count("pause") == 1
    expect steps != run_command("historian --tags 10 --hours 30 --seed 1").stdout
  })
}

test "a workload is paused at its end, unless its last step was a pause" with scenarios {
  with_tool(() => {
    for (input, headings) in [
      ("", ["pause 1, at the end"]),
      ("pause\n\n# Done.", ["pause 1, at line 1"]),
      ("pause\r\nnew a 0 0", ["pause 1, at line 1", "pause 2, at the end"]),
    ] {
      expect run_command("run -", input: input).stdout.lines().filter(line => line[0] != ' ')
        == headings
    }
  })
}

test "a mistake in the workload stops the run, after the reports that came before it"
    with scenarios {
  (line, complaint) = each(
    ("read b", "'b' was never made, or didn't survive a pause"),
    ("new a 0 0", "there's already an object called 'a'"),
    ("link a 1 a", "the object has no such link slot"),
    ("write a 8 1", "the write goes past the end of the object's data"),
    ("new c 0 40000000000", "the heap has no room for this object in its 32 GiB of addresses"),
    ("root", "expected 'root NAME'"),
    ("sweep", "there's no step called 'sweep'"),
    ("unlink a x", "'x' isn't a whole number from 0 to 2^56"),
  )

  with_tool(() => {
    run = run_command("run", input: "new a 1 8\nnew b 0 0\nroot a\npause\n{line}\npause\n")
    expect run.exit_code == 1 and run.stderr == "marker: line 5: {complaint}\n"
    expect run.stdout.count("pause ") == 1
  })
}

test "a wrong option or a missing file exits with 2" with scenarios {
  with_tool(() => {
    expect run_command("run x")
      == CommandResult { exit_code: 2, stderr: "marker: \"x\": no such file or folder\n" }
    for option in ["--servers 0", "--page-bytes 100", "--page-bytes 8", "--stripe-pages 3"] {
      expect run_command("run pump.txt {option}").exit_code == 2
    }
  })
}

test "a name can't send control characters to the terminal" with scenarios {
  with_tool(() => {
    run = run_command("run --survivors", input: "new \u{1b}c 0 0\nroot \u{1b}c\npause\n\u{1b}c")
    expect run.stdout.contains("survivor ") and not (run.stdout + run.stderr).contains("\u{1b}")
  })
}
