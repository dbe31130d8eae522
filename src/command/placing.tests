// Where a new object goes, with `--sweep` and without.
import server/scenarios
import ../main { reports_on, tiny, with_tool }

test "a sweep frees an expired day's pages, and a later day takes them" with scenarios {
  with_tool(() => {
    output = reports_on("--sweep --survivors", [
      "new pump 1 0; root pump; new monday 1 700000; new tuesday 1 700000",
      "link tuesday 0 monday; link pump 0 tuesday; pause",
      "unlink tuesday 0; pause",
      "new wednesday 1 300000; link wednesday 0 tuesday; link pump 0 wednesday",
    ])
    expect output == """
      pause 1, at line 7
        survivors         3 of 3 objects
        modified pages    256 traced here, 0 sent back
        marking           7 links in 10 messages, over 7 rounds
        sweep             0 pages freed, 345 of 345 in use, 1,402,784 bytes alive
        traffic           1,340 bytes
          links           22
          modified pages  45
          overhead        680
          sweep           593
        fetch everything  370,240 bytes, for 89 pages
        comparison        marking and sweeping sent 0.36% as much
        survivor pump on page 0
        survivor monday on page 1
        survivor tuesday on page 173
      pause 2, at line 9
        survivors         2 of 3 objects
        modified pages    256 traced here, 0 sent back
        marking           0 links in 8 messages, over 10 rounds
        sweep             172 pages freed, 173 of 345 in use, 701,400 bytes alive
        traffic           1,189 bytes
          links           8
          modified pages  44
          overhead        544
          sweep           593
        fetch everything  370,240 bytes, for 89 pages
        comparison        marking and sweeping sent 0.32% as much
        survivor pump on page 0
        survivor tuesday on page 173
      pause 3, at the end
        survivors         3 of 3 objects
        modified pages    247 traced here, 0 sent back
        marking           0 links in 8 messages, over 10 rounds
        sweep             0 pages freed, 247 of 345 in use, 1,002,000 bytes alive
        traffic           1,188 bytes
          links           8
          modified pages  43
          overhead        544
          sweep           593
        fetch everything  0 bytes, for 0 pages
        comparison        there was nothing to fetch
        survivor pump on page 0
        survivor tuesday on page 173
        survivor wednesday on page 1

      """
  })
}

// On tiny pages, the first pause leaves gaps of one page, two pages and one at the heap's end.
const gaps_to_fill: [Str] = [
  "new a 0 56; new b 0 56; new c 0 56; new d 0 112; new e 0 56; new f 0 56; root a; root c",
  "root e; pause",
  "new two 0 112; new three 0 120; new tail 0 8; new one 0 56; root two; root three",
  "root tail; root one; pause",
]

test "an object takes the lowest run of free pages that's long enough" with scenarios {
  with_tool(() => {
    output = reports_on("--sweep --survivors {tiny}", gaps_to_fill)
    expect output == """
      pause 1, at line 10
        survivors         3 of 6 objects
        modified pages    7 traced here, 0 sent back
        marking           0 links in 4 messages, over 10 rounds
        sweep             4 pages freed, 3 of 7 in use, 192 bytes alive
        traffic           541 bytes
          links           4
          modified pages  3
          overhead        272
          sweep           262
        fetch everything  0 bytes, for 0 pages
        comparison        there was nothing to fetch
        survivor a on page 0
        survivor c on page 2
        survivor e on page 5
      pause 2, at line 19
        survivors         7 of 7 objects
        modified pages    9 traced here, 0 sent back
        marking           0 links in 4 messages, over 10 rounds
        sweep             0 pages freed, 9 of 9 in use, 544 bytes alive
        traffic           542 bytes
          links           4
          modified pages  4
          overhead        272
          sweep           262
        fetch everything  0 bytes, for 0 pages
        comparison        there was nothing to fetch
        survivor a on page 0
        survivor c on page 2
        survivor e on page 5
        survivor two on page 3
        survivor three on page 6
        survivor tail on page 8
        survivor one on page 1

      """
  })
}

test "without --sweep, no page is reused, and the report says nothing of pages freed"
    with scenarios {
  with_tool(() => {
    output = reports_on("--survivors {tiny}", gaps_to_fill)
    expect output == """
      pause 1, at line 10
        survivors         3 of 6 objects
        modified pages    7 traced here, 0 sent back
        marking           0 links in 4 messages, over 10 rounds
        traffic           279 bytes
          links           4
          modified pages  3
          overhead        272
        fetch everything  0 bytes, for 0 pages
        comparison        there was nothing to fetch
        survivor a
        survivor c
        survivor e
      pause 2, at line 19
        survivors         7 of 7 objects
        modified pages    13 traced here, 0 sent back
        marking           0 links in 4 messages, over 10 rounds
        traffic           280 bytes
          links           4
          modified pages  4
          overhead        272
        fetch everything  0 bytes, for 0 pages
        comparison        there was nothing to fetch
        survivor a
        survivor c
        survivor e
        survivor two
        survivor three
        survivor tail
        survivor one

      """
  })
}

test "one survivor keeps a whole page, and a new object follows a dead one there" with scenarios {
  with_tool(() => {
    output = reports_on("--sweep --survivors --pages {tiny}", [
      "new keep 0 8; new dead 0 8; root keep; pause",
      "new fits 0 16; new over 0 8; root fits; pause",
      "new whole 0 56; root whole; unroot keep; unroot fits; pause",
      "new low 0 0; root low; pause",
    ])
    expect output == """
      pause 1, at line 4
        survivors         1 of 2 objects
        modified pages    1 traced here, 0 sent back
        marking           0 links in 2 messages, over 10 rounds
        sweep             0 pages freed, 1 of 1 in use, 16 bytes alive
        traffic           270 bytes
          links           2
          modified pages  1
          overhead        136
          sweep           131
        fetch everything  0 bytes, for 0 pages
        comparison        there was nothing to fetch
        page  bytes to trace here  bytes to send back  method
           0                    6                  22  trace here
        survivor keep on page 0
      pause 2, at line 8
        survivors         2 of 3 objects
        modified pages    2 traced here, 0 sent back
        marking           0 links in 4 messages, over 10 rounds
        sweep             1 page freed, 1 of 2 in use, 40 bytes alive
        traffic           540 bytes
          links           4
          modified pages  2
          overhead        272
          sweep           262
        fetch everything  0 bytes, for 0 pages
        comparison        there was nothing to fetch
        page  bytes to trace here  bytes to send back  method
           0                    8                  41  trace here
           1                    4                  12  trace here
        survivor keep on page 0
        survivor fits on page 0
      pause 3, at line 13
        survivors         1 of 3 objects
        modified pages    2 traced here, 0 sent back
        marking           0 links in 4 messages, over 10 rounds
        sweep             1 page freed, 1 of 2 in use, 64 bytes alive
        traffic           540 bytes
          links           4
          modified pages  2
          overhead        272
          sweep           262
        fetch everything  0 bytes, for 0 pages
        comparison        there was nothing to fetch
        page  bytes to trace here  bytes to send back  method
           0                    8                  41  trace here
           1                    4                  63  trace here
        survivor whole on page 1
      pause 4, at line 16
        survivors         2 of 2 objects
        modified pages    1 traced here, 1 sent back
        marking           1 link in 4 messages, over 10 rounds
        sweep             0 pages freed, 2 of 2 in use, 72 bytes alive
        traffic           541 bytes
          links           5
          modified pages  3
          overhead        272
          sweep           261
        fetch everything  0 bytes, for 0 pages
        comparison        there was nothing to fetch
        page  bytes to trace here  bytes to send back  method
           0                    4                   4  send back
           1                    4                  63  trace here
        survivor whole on page 1
        survivor low on page 0

      """
  })
}
