// Which pages are modified at a pause, and the estimates that choose a method for each.
import server/scenarios
import ../main { reports_on, tiny, with_tool }

// Page 1 is used again after page 0 is evicted, so page 2 goes next. Later, emptying a slot that's
// empty and setting a link that's already there modify nothing.
test "a page that was used since the last eviction stays, and the next one goes" with scenarios {
  with_tool(() => {
    output = reports_on("{tiny} --cache-pages 3 --pages", [
      "new a 1 48; new b 1 48; new c 1 48; new d 1 48; link b 0 d; new e 1 48",
      "root a; root b; root c; root e; pause",
      "read a; unlink a 0; read c; link c 0 a; read b; link b 0 d; pause",
    ])
    expect output == """
      pause 1, at line 11
        survivors         5 of 5 objects
        modified pages    3 traced here, 0 sent back
        marking           2 links in 4 messages, over 10 rounds
        traffic           280 bytes
          links           6
          modified pages  2
          overhead        272
        fetch everything  192 bytes, for 2 pages
        comparison        marking sent 145.83% as much
        page  bytes to trace here  bytes to send back  method
           1                    6                  58  trace here
           3                    4                  55  trace here
           4                    4                  55  trace here
      pause 2, at line 18
        survivors         5 of 5 objects
        modified pages    0 traced here, 1 sent back
        marking           4 links in 4 messages, over 10 rounds
        traffic           282 bytes
          links           7
          modified pages  3
          overhead        272
        fetch everything  192 bytes, for 2 pages
        comparison        marking sent 146.88% as much
        page  bytes to trace here  bytes to send back  method
           2                    6                   4  send back

      """
  })
}

fn for_each_row(steps: fn(Size) -> Text) -> Text { List.filled_by(20, steps).join("; ") }

// An index's links to twenty rows change before each of four pauses. `all` keeps the rows alive.
fn reports_on_relinked_rows(options: Str) -> Text {
  reports_on("--servers 2 --stripe-pages 2 --pages {options}", [
    "new index 20 24; root index",
    for_each_row(n => "new row{n} 1 400; link index {n} row{n}"),
    "new all 20 0; root all",
    for_each_row(n => "link all {n} row{n}"),
    "new far 0 20000; link row0 0 far; read far",
    "write index 16 8; link index 9 row0; link row1 0 row9; pause",
    "link index 19 row18; link row18 0 row19; link index 3 row0; link row2 0 row3",
    "unlink index 0; write index 0 24; pause",
    for_each_row(n => "link index {n} row{(3 + 7 * n) % 20}"),
    "pause",
    "unlink index 1; unlink index 2; unlink index 12; write index 8 1",
  ])
}

test "a tiny page's estimates follow its links from pause to pause" with scenarios {
  with_tool(() => {
    expect reports_on_relinked_rows("--page-bytes 512 --cache-pages 3") == """
      pause 1, at line 71
        survivors         23 of 23 objects
        modified pages    0 traced here, 2 sent back
        marking           32 links in 23 messages, over 30 rounds
        traffic           1,655 bytes
          links           75
          modified pages  16
          overhead        1,564
        fetch everything  30,720 bytes, for 59 pages
        comparison        marking sent 5.39% as much
        page  bytes to trace here  bytes to send back  method
           0                   42                  31  send back
           2                    6                   5  send back
      pause 2, at line 78
        survivors         23 of 23 objects
        modified pages    3 traced here, 0 sent back
        marking           50 links in 24 messages, over 30 rounds
        traffic           1,726 bytes
          links           94
          modified pages  3
          overhead        1,629
        fetch everything  30,720 bytes, for 59 pages
        comparison        marking sent 5.62% as much
        page  bytes to trace here  bytes to send back  method
           0                   38                  49  trace here
           3                    6                   7  trace here
          19                    6                   7  trace here
      pause 3, at line 99
        survivors         23 of 23 objects
        modified pages    3 traced here, 0 sent back
        marking           51 links in 24 messages, over 30 rounds
        traffic           1,727 bytes
          links           95
          modified pages  3
          overhead        1,629
        fetch everything  30,720 bytes, for 59 pages
        comparison        marking sent 5.62% as much
        page  bytes to trace here  bytes to send back  method
           0                   44                  95  trace here
           3                    6                   7  trace here
          19                    6                   7  trace here
      pause 4, at the end
        survivors         23 of 23 objects
        modified pages    3 traced here, 0 sent back
        marking           48 links in 24 messages, over 30 rounds
        traffic           1,725 bytes
          links           92
          modified pages  4
          overhead        1,629
        fetch everything  30,720 bytes, for 59 pages
        comparison        marking sent 5.62% as much
        page  bytes to trace here  bytes to send back  method
           0                   38                  88  trace here
           3                    6                   7  trace here
          19                    6                   7  trace here

      """
  })
}

test "a small page's estimates follow its links from pause to pause" with scenarios {
  with_tool(() => {
    expect reports_on_relinked_rows("--page-bytes 4096 --cache-pages 3") == """
      pause 1, at line 71
        survivors         23 of 23 objects
        modified pages    0 traced here, 1 sent back
        marking           25 links in 7 messages, over 13 rounds
        traffic           526 bytes
          links           34
          modified pages  16
          overhead        476
        fetch everything  20,800 bytes, for 5 pages
        comparison        marking sent 2.53% as much
        page  bytes to trace here  bytes to send back  method
           0                   28                  23  send back
      pause 2, at line 78
        survivors         23 of 23 objects
        modified pages    2 traced here, 0 sent back
        marking           12 links in 5 messages, over 12 rounds
        traffic           363 bytes
          links           21
          modified pages  2
          overhead        340
        fetch everything  20,800 bytes, for 5 pages
        comparison        marking sent 1.75% as much
        page  bytes to trace here  bytes to send back  method
           0                   26                  42  trace here
           2                   40                  41  trace here
      pause 3, at line 99
        survivors         23 of 23 objects
        modified pages    2 traced here, 0 sent back
        marking           12 links in 5 messages, over 12 rounds
        traffic           363 bytes
          links           21
          modified pages  2
          overhead        340
        fetch everything  20,800 bytes, for 5 pages
        comparison        marking sent 1.75% as much
        page  bytes to trace here  bytes to send back  method
           0                   28                  82  trace here
           2                   40                  41  trace here
      pause 4, at the end
        survivors         23 of 23 objects
        modified pages    2 traced here, 0 sent back
        marking           12 links in 5 messages, over 12 rounds
        traffic           363 bytes
          links           21
          modified pages  2
          overhead        340
        fetch everything  20,800 bytes, for 5 pages
        comparison        marking sent 1.75% as much
        page  bytes to trace here  bytes to send back  method
           0                   26                  79  trace here
           2                   40                  41  trace here

      """
  })
}

test "a large page's estimates follow its links from pause to pause" with scenarios {
  with_tool(() => {
    expect reports_on_relinked_rows("--page-bytes 8192 --cache-pages 2") == """
      pause 1, at line 71
        survivors         23 of 23 objects
        modified pages    1 traced here, 0 sent back
        marking           23 links in 5 messages, over 11 rounds
        traffic           371 bytes
          links           30
          modified pages  1
          overhead        340
        fetch everything  24,960 bytes, for 3 pages
        comparison        marking sent 1.49% as much
        page  bytes to trace here  bytes to send back  method
           0                    8                  19  trace here
      pause 2, at line 78
        survivors         23 of 23 objects
        modified pages    1 traced here, 0 sent back
        marking           23 links in 5 messages, over 11 rounds
        traffic           371 bytes
          links           30
          modified pages  1
          overhead        340
        fetch everything  24,960 bytes, for 3 pages
        comparison        marking sent 1.49% as much
        page  bytes to trace here  bytes to send back  method
           0                    8                  50  trace here
      pause 3, at line 99
        survivors         23 of 23 objects
        modified pages    1 traced here, 0 sent back
        marking           23 links in 5 messages, over 11 rounds
        traffic           371 bytes
          links           30
          modified pages  1
          overhead        340
        fetch everything  24,960 bytes, for 3 pages
        comparison        marking sent 1.49% as much
        page  bytes to trace here  bytes to send back  method
           0                    8                  87  trace here
      pause 4, at the end
        survivors         23 of 23 objects
        modified pages    1 traced here, 0 sent back
        marking           23 links in 5 messages, over 11 rounds
        traffic           371 bytes
          links           30
          modified pages  1
          overhead        340
        fetch everything  24,960 bytes, for 3 pages
        comparison        marking sent 1.49% as much
        page  bytes to trace here  bytes to send back  method
           0                   14                  84  trace here

      """
  })
}
