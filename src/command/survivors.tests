// Which objects survive a pause, whatever the machines are like.
import server/scenarios { run_command }
import ../main { output_of, pump, reports_on, with_tool }

test "the example's last pause, in full" with scenarios {
  with_tool(() => {
    output = output_of("run examples/pump.txt --cache-pages 4 --pages --survivors")
    expect output.count("pause ") == 2
    expect output.ends_with("""
      pause 2, at line 14
        survivors         3 of 4 objects
        modified pages    2 traced here, 1 sent back
        marking           25 links in 18 messages, over 22 rounds
        traffic           1,310 bytes
          links           82
          modified pages  7
          overhead        1,221
        fetch everything  2,134,080 bytes, for 513 pages
        comparison        marking sent 0.06% as much
        page  bytes to trace here  bytes to send back  method
           0                    6                   8  trace here
         173                    6                   4  send back
         516                    4               1,021  trace here
        survivor pump
        survivor tuesday
        survivor wednesday

      """)
  })
}

const readme: [u8] = embed "../../README.md"

fn as_code_block(text: Str) -> Text {
  text.lines().map(line => if line.is_empty() { "\n" } else { "    {line}\n" }).join("")
}

test "README.md shows the example's workload, its command and all that it prints" with scenarios {
  arguments = "run examples/pump.txt --cache-pages 4 --pages --survivors"
  with_tool(() => {
    for shown in [pump.utf8_lossy(), output_of(arguments)] {
      expect readme.contains("\n\n{as_code_block(shown)}\n")
    }

    expect readme.contains(as_code_block("./marker {arguments}"))
  })
}

test "the machines' sizes and delays don't change the survivors" with scenarios {
  options = each(
    "--servers 1 --cache-pages 1",
    "--servers 65535 --stripe-pages 1 --max-delay 9 --seed -3",
    "--page-bytes 2097152 --stripe-pages 16384",
    "--page-bytes 512 --max-delay 255 --cache-pages 9223372036854775807",
  )

  with_tool(() => {
    output = run_command("run examples/pump.txt --survivors {options}").stdout
    expect output.ends_with("\n  survivor pump\n  survivor tuesday\n  survivor wednesday\n")
    expect output.contains("3 of 4 objects")
  })
}

test "huge pages keep their changes through a cache of one page, and are swept" with scenarios {
  set_time_limit(120s)
  options = "--servers 2 --page-bytes 2097152 --stripe-pages 1 --cache-pages 1"
  with_tool(() => {
    output = reports_on("{options} --sweep --pages --survivors", [
      "new a 2 2097120; new b 1 2097136; new c 0 2097144",
      "link a 0 b; link b 0 c; root a; read c; link a 0 b; pause",
      "unlink a 0; read b; link a 1 c; pause",
      "new d 1 2097136; read c; link a 0 d; read d; link d 0 a; unlink d 0; read a; unlink a 1",
    ])
    expect output == """
      pause 1, at line 9
        survivors         3 of 3 objects
        modified pages    0 traced here, 0 sent back
        marking           3 links in 5 messages, over 12 rounds
        sweep             0 pages freed, 3 of 3 in use, 6,291,448 bytes alive
        traffic           610 bytes
          links           10
          modified pages  0
          overhead        340
          sweep           260
        fetch everything  4,259,840 bytes, for 2 pages
        comparison        marking and sweeping sent 0.01% as much
        page  bytes to trace here  bytes to send back  method
        survivor a on page 0
        survivor b on page 1
        survivor c on page 2
      pause 2, at line 13
        survivors         2 of 3 objects
        modified pages    0 traced here, 1 sent back
        marking           1 link in 4 messages, over 10 rounds
        sweep             1 page freed, 2 of 3 in use, 4,194,296 bytes alive
        traffic           541 bytes
          links           5
          modified pages  4
          overhead        272
          sweep           260
        fetch everything  4,259,840 bytes, for 2 pages
        comparison        marking and sweeping sent 0.01% as much
        page  bytes to trace here  bytes to send back  method
           0                    6                   6  send back
        survivor a on page 0
        survivor c on page 2
      pause 3, at the end
        survivors         2 of 3 objects
        modified pages    0 traced here, 1 sent back
        marking           2 links in 4 messages, over 11 rounds
        sweep             1 page freed, 2 of 3 in use, 4,194,296 bytes alive
        traffic           540 bytes
          links           6
          modified pages  2
          overhead        272
          sweep           260
        fetch everything  4,259,840 bytes, for 2 pages
        comparison        marking and sweeping sent 0.01% as much
        page  bytes to trace here  bytes to send back  method
           0                    6                   6  send back
        survivor a on page 0
        survivor d on page 1

      """
  })
}
