// Reading the options and the workload, and refusing mistakes in them.
import server/scenarios { CommandResult, run_command, write_file }
import ../main { output_of, with_tool }

test "a named file may have comments, blank lines and CR LF, and may repeat a root" with scenarios {
  lines = [
    "# The sump.",
    "new pump 1 0",
    "",
    "new valve 0 8  # It is never linked.",
    "root pump",
    "root pump",
    "unroot valve",
    "pause",
    "new valve 0 16",
    "root valve",
    "unroot pump",
  ]

  with_tool(() => {
    write_file("plant/sump.txt", lines.join("\r\n") + "\r\n")
    expect output_of("run plant/sump.txt --survivors") == """
      pause 1, at line 8
        survivors         1 of 2 objects
        modified pages    1 traced here, 0 sent back
        marking           0 links in 2 messages, over 10 rounds
        traffic           139 bytes
          links           2
          modified pages  1
          overhead        136
        fetch everything  0 bytes, for 0 pages
        comparison        there was nothing to fetch
        survivor pump
      pause 2, at the end
        survivors         1 of 2 objects
        modified pages    1 traced here, 0 sent back
        marking           0 links in 2 messages, over 10 rounds
        traffic           139 bytes
          links           2
          modified pages  1
          overhead        136
        fetch everything  0 bytes, for 0 pages
        comparison        there was nothing to fetch
        survivor valve

      """
  })
}

test "a workload is paused at its end, unless its last step was a pause" with scenarios {
  with_tool(() => {
    for (input, headings) in [
      ("", ["pause 1, at the end"]),
      ("pause\n\n# Done.", ["pause 1, at line 1"]),
      ("pause\r\nnew a 0 0", ["pause 1, at line 1", "pause 2, at the end"]),
    ] {
      expect run_command("run -", input: input).stdout.lines().filter(line => line[0] != ' ')
        == headings
    }
  })
}

test "a mistake in the workload stops the run, after the reports that came before it"
    with scenarios {
  (line, complaint) = each(
    ("read b", "'b' was never made, or didn't survive a pause"),
    ("new a 0 0", "there's already an object called 'a'"),
    ("link a 1 a", "the object has no such link slot"),
    ("write a 8 1", "the write goes past the end of the object's data"),
    ("new c 0 40000000000", "the heap has no room for this object in its 32 GiB of addresses"),
    ("root", "expected 'root NAME'"),
    ("sweep", "there's no step called 'sweep'"),
    ("unlink a x", "'x' isn't a whole number from 0 to 2^56"),
  )

  with_tool(() => {
    run = run_command("run", input: "new a 1 8\nnew b 0 0\nroot a\npause\n{line}\npause\n")
    expect run.exit_code == 1 and run.stderr == "marker: line 5: {complaint}\n"
    expect run.stdout.count("pause ") == 1
  })
}

test "a name can't send control characters to the terminal" with scenarios {
  with_tool(() => {
    run = run_command("run --survivors", input: "new \u{1b}c 0 0\nroot \u{1b}c\npause\n\u{1b}c")
    expect run.stdout.contains("survivor ") and not (run.stdout + run.stderr).contains("\u{1b}")
  })
}

test "a wrong option or a missing file exits with 2" with scenarios {
  with_tool(() => {
    expect run_command("run x")
      == CommandResult { exit_code: 2, stderr: "marker: \"x\": no such file or folder\n" }
    for option in ["--servers 0", "--page-bytes 100", "--page-bytes 8", "--stripe-pages 3"] {
      expect run_command("run examples/pump.txt {option}").exit_code == 2
    }
  })
}

test "--min-batch is in the help, and has to be a whole number that's at least 1" with scenarios {
  with_tool(() => {
    expect run_command("run --help").stdout.contains("--min-batch N")
    for value in ["0", "-1", "1.5", "many", ""] {
      run = run_command("run --min-batch {value}", input: "new a 0 0\n")
      expect run.exit_code == 2 and run.stdout == "" and run.stderr.contains("--min-batch")
    }
  })
}
