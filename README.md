# Send the Marker to the Memory

`marker` is a simulator that shows how little network traffic it takes to find the garbage in a heap
that lives on other machines.

A mine's *process historian* is the program that records the readings of the plant's instruments,
and keeps the recent ones for operators to look at. Its heap is too large for its own machine, the
*main computer*, so most of the heap's pages live on remote *memory servers*. An ordinary garbage
collector pauses the program and follows every link to mark what's still in use. That drags nearly
every page across the network while the program waits, though most of each page is readings that
the collector has no use for.

`marker` sends the marking to the memory instead. It replays a workload and pauses it. Each server
then marks its own pages, and sends the others only the links that cross to theirs. The report says
which objects survived, and compares the traffic with that of fetching everything.

## The simulated machines
- The heap is cut into **pages**, of 4,096 bytes by default. A **stripe** is a run of pages that go
  to the same server, 16 by default. The stripes are dealt out to the servers in turn.
- The main computer holds a few pages in its **cache**. A page that it has changed there is
  **modified**, and its server's copy is out of date.
- An object **survives** a pause if a chain of links leads to it from a **root**. To **trace** a
  page is to follow the links on it, and mark the objects that they reach.
- Time in a pause goes in **rounds**. In each round, the machines read the messages that have
  arrived, mark what they can, and send their own. A message takes one round, or as many as
  `--max-delay` allows.
- **Credit** is how the main computer knows that marking is over. It lends some with each message
  that it sends, and a server has to put some in each of its own. When all of it has been repaid, no
  message is in transit, and no server can send another.

## An example
[examples/pump.txt](examples/pump.txt) is this workload. It makes four objects and pauses, and then
drops the only link to one of them and pauses again.

    # A pump's readings, a day to an object. Each day links to the one before.
    new pump 1 0
    root pump
    new monday 1 700000
    new tuesday 1 700000
    link tuesday 0 monday
    new wednesday 1 700000
    link wednesday 0 tuesday
    link pump 0 wednesday
    pause

    # Monday expires. Tuesday's server still has the link to it, on a page that's now stale.
    unlink tuesday 0
    pause

These commands build the program, and run that workload with a cache of four pages:

    stet build -o marker
    ./marker run examples/pump.txt --cache-pages 4 --pages --survivors

It prints a report for each pause:

    pause 1, at line 10
      survivors         4 of 4 objects
      modified pages    3 traced here, 1 sent back
      marking           36 links in 30 messages, over 22 rounds
      traffic           2,159 bytes
        links           113
        modified pages  9
        overhead        2,037
      fetch everything  2,134,080 bytes, for 513 pages
      comparison        marking sent 0.10% as much
      page  bytes to trace here  bytes to send back  method
         0                    6                   8  trace here
       345                    8                   8  send back
       515                    6               4,347  trace here
       516                    4               1,021  trace here
      survivor pump
      survivor monday
      survivor tuesday
      survivor wednesday
    pause 2, at line 14
      survivors         3 of 4 objects
      modified pages    2 traced here, 1 sent back
      marking           25 links in 18 messages, over 22 rounds
      traffic           1,310 bytes
        links           82
        modified pages  7
        overhead        1,221
      fetch everything  2,134,080 bytes, for 513 pages
      comparison        marking sent 0.06% as much
      page  bytes to trace here  bytes to send back  method
         0                    6                   8  trace here
       173                    6                   4  send back
       516                    4               1,021  trace here
      survivor pump
      survivor tuesday
      survivor wednesday

This is what each line of the second report means:

| Line | What it means |
|-|-|
| `pause` | This is the second pause, and it's on line 14 of the workload. |
| `survivors` | Three of the four objects can still be reached from a root. Monday was collected. |
| `modified pages` | The main computer traced two of its modified pages itself, and sent the changes to the third back to its server. |
| `marking` | The machines sent each other 25 links in 18 messages, and marking took 22 rounds. |
| `traffic` | This is all that the machines sent in the pause, and the next three lines add up to it. Paging between pauses isn't counted. |
| `links`, under it | These are the bytes that carried the links. |
| `modified pages`, under it | These bytes told the servers which pages not to scan, and carried the changes that were sent back. |
| `overhead`, under it | This is the credit, and a 64-byte header for each packet of up to 4,096 bytes. |
| `fetch everything` | An ordinary collector would have fetched each of the 513 pages that aren't in the cache, once, with no charge for asking. That leaves out pages on which an earlier pause left no object. |
| `comparison` | This is the traffic as a share of fetching everything. |
| `page`, and its table | `--pages` lists each modified page, with the estimated cost of each method and the one that was chosen. |
| `survivor` | `--survivors` names each survivor. |

`./marker run --help` lists the options for the servers, pages, cache, delays and batches. The exit
code is 1 for a mistake in the workload, and 2 for a wrong option, or input or output that fails.

## A historian's workload
`./marker historian` prints a made-up workload, with three days of a mine's readings and a pause at
each midnight. It has 2,000 instruments, which a historian calls *tags*. With no file, `run` reads
the workload from standard input:

    ./marker historian | ./marker run

This is the last of its three reports:

    pause 3, at line 490792
      survivors         99,287 of 147,250 objects
      modified pages    224 traced here, 32 sent back
      marking           18,513 links in 87 messages, over 11 rounds
      traffic           25,182 bytes
        links           18,950
        modified pages  403
        overhead        5,829
      fetch everything  36,895,040 bytes, for 8,869 pages
      comparison        marking sent 0.07% as much

## Workloads
A workload has one step on each line, and `#` starts a comment. Slots and offsets count from 0.

| Step | What it does |
|-|-|
| `new NAME LINKS BYTES` | Makes an object with that many empty link slots and bytes of data. It may span pages. |
| `link NAME SLOT TARGET`, `unlink NAME SLOT` | Sets or empties a slot. |
| `write NAME OFFSET BYTES` | Changes some of the object's data. |
| `read NAME` | Brings the object into the main computer's cache. |
| `root NAME`, `unroot NAME` | Adds or removes a root. |
| `pause` | Collects and reports. Objects that don't survive can't be used again. |

## How a pause works
1. For each modified page, the main computer estimates the bytes to **trace it here** (the links in
   and out of it) and to **send it back** (the words that changed), and takes the lower.
2. Each server gets a briefing, with the changes and a list of its *stale* pages, which are those
   that the main computer traces. It scans nothing before that, and passes links into stale pages on
   to the main computer.
3. Each machine marks all that it can, and then sends one batch to each machine that it has links
   for. A batch is a sorted set of coded gaps, about a byte a link, and no link is sent twice by the
   same machine. With `--min-batch`, a server holds short batches back.
4. A server that has heard nothing for eight times `--max-delay` rounds repays any credit that it
   still has. Marking ends when it's all repaid, so the report's rounds include that wait.

## Sweeping
Without `--sweep`, space is never reused. With it, each pause then frees the pages that hold no part
of a survivor, and new objects take the lowest free pages that they fit on. Each machine judges the
pages that it traced, so none is fetched, and there's one message to each server and one back.
[NOTES.md](NOTES.md) has the exact rules. This runs the historian for ninety days:

    ./marker historian --hours 2160 | ./marker run --sweep

This is the last of its reports:

    pause 90, at line 17446729
      survivors         101,234 of 149,752 objects
      modified pages    234 traced here, 22 sent back
      marking           78,618 links in 678 messages, over 47 rounds
      sweep             3,039 pages freed, 7,364 of 10,436 in use, 25,163,680 bytes alive
      traffic           160,894 bytes
        links           113,051
        modified pages  364
        overhead        45,627
        sweep           1,852
      fetch everything  42,211,520 bytes, for 10,147 pages
      comparison        marking and sweeping sent 0.38% as much

The `sweep` line has the pages that this pause freed, those still in use, and all those up to the
heap's end. Its bytes alive are 8 for each of the survivors' slots, words of data and headers, and
an object has a header on each of its pages. The `sweep` line under `traffic` has the sweep's
messages with their packet headers, and the three above it count only marking, as the `marking` line
does. With `--survivors`, each survivor's line also gives its first page.

**Once its heap has settled, the historian sends about 160,000 bytes a pause,** or 0.38% of what
fetching everything would. Settling takes about a month, and the rest of the year stays between
0.36% and 0.41%. That's over five times the 0.07% of a heap that's never swept, since on reused
pages far more links cross between servers.

**One survivor keeps a whole page.** Objects never move, and a dead object's space is reused only
once its whole page is freed. Above, 25 MB of survivors keep 30 MB of pages.

## What it sends
The overhead dominates when links cross one at a time, as in a scattered list, whose neighbors are
on different servers. **Marking can then cost more than fetching.**

The share that marking sends depends on how many links cross between servers, and so on how the
objects happen to fall on the stripes. It varies a lot from one historian to the next, and nothing
bounds it. These are its first three pauses, with no sweeping and the other options left alone:

| `--tags` | `--servers` | Pause 1 | Pause 2 | Pause 3 |
|-:|-:|-:|-:|-:|
| 2000 | 4 | 0.11% | 0.09% | 0.07% |
| 2000 | 1 | 0.04% | 0.02% | 0.02% |
| 2000 | 16 | 0.83% | 0.88% | 0.64% |
| 2000 | 64 | 1.55% | 1.74% | 1.26% |
| 2000 | 1000 | 2.17% | 3.41% | 2.46% |
| 1500 | 4 | 0.55% | 0.58% | 0.45% |
| 200 | 4 | 0.81% | 1.08% | 0.63% |
| 100 | 4 | nothing to fetch | 0.71% | 0.71% |

The estimates leave out the overhead, guess how many links lead into a page, and charge two bytes
for a link that may take as little as a bit. So the method that's chosen isn't always the cheaper
one, and nothing bounds the loss. With one server:
- A list of 40,000 objects that alternates between modified and unmodified pages sends 2,867,192
  bytes, which is 4.4 times what fetching everything would. Sending the pages back takes 177,762.
- 20,000 chained rows that an index also links to send 7,708 bytes. Sending back takes 1,653.

On a historian with 100,000 tags, marking sent under 0.5% of what fetching would.

## Fuller batches
With many servers, most of the traffic is packet headers. `--min-batch N` has each server hold back
its batch for a machine until it has N links. The main computer holds nothing back. **A batch that
doesn't fill still leaves,** when its server has heard nothing for eight times `--max-delay` and
gives up its credit, since otherwise live objects would be collected. [NOTES.md](NOTES.md) has the
exact rules. This is the historian's third pause, with the other options left alone:

| `--servers` | `--min-batch` | Bytes | Rounds |
|-:|-:|-:|-:|
| 4 | 1 | 25,182 | 11 |
| 4 | 8 | 25,040 | 28 |
| 4 | 32 | 24,425 | 28 |
| 16 | 1 | 236,596 | 58 |
| 16 | 8 | 184,300 | 94 |
| 16 | 32 | 165,389 | 181 |
| 64 | 1 | 464,244 | 58 |
| 64 | 8 | 204,704 | 482 |
| 64 | 32 | 206,759 | 498 |

On 64 servers, an N of 8 saves 56% of the bytes, and takes eight times the rounds. A larger N isn't
always better, and can even send more than 1 does: with 100,000 tags, 64 servers and `--sweep`, an N
of 32 sent 7% more. With `--servers 65535 --stripe-pages 1`, the historian's third pause sends
3,271,134 bytes with an N of 1, and 4,001,313 with 8, which is 22% more. **That isn't a bound,** and
other settings may lose more. Where links cross one at a time, as in a scattered list, a minimum
saves nothing, and each link waits in full.

## Time and memory
A run's time goes by its steps, its messages and what's alive at each pause. Long delays and large
pages add little. Rounds in which nothing happens are counted without being run, a cache miss copies
nothing, and a pause keeps running totals for its estimates. Tiny pages do take longer, since a
large object then has many cells and links. These were measured by hand, and vary from run to run:

| Workload | Options | Seconds | Memory |
|-|-|-:|-:|
| The historian | `--cache-pages 1` | 0.3 | 58 MB |
| | and `--page-bytes 2097152` | 0.3 | 60 MB |
| Ninety days of it | | 6 | 1.1 GB |
| | `--page-bytes 2097152` | 8 | 1.7 GB |
| | `--servers 65535 --stripe-pages 1` | 10 | 1.3 GB |
| | and `--max-delay 255`, for 28% more messages | 17 | 1.3 GB |
| A year of it | `--sweep` | 40 | 73 MB |
| 100,000 tags, in 25 million steps | | 15 | 2.6 GB |
| A scattered list of 1 GB | | 3 | 1.1 GB |
| | `--page-bytes 2097152` | 4 | 1.7 GB |
| A scattered list of two million | `--min-batch 8` | 4 | 235 MB |
| | and `--max-delay 255`, for 3.8 billion rounds | 4 | 235 MB |

The simulator holds the whole heap in memory, and room for the cache's pages. For each page above
4,096 bytes that has been modified at a pause, it also keeps 4 to 12 bytes for each link.

## What's proved
The proofs cover every layout, cache size, delay, minimum batch and loan of credit. They say what's
true when a step finishes, and not that it finishes or that it never panics. Each says only what's
written here, and the next section has the jobs around it that are only tested.

- **The survivors are exactly those of an ordinary trace of the newest words in memory**
  (`Replay.pause` and `marking.mark`). The proof goes from those words, through the bytes of each
  message, to the list of survivors. [src/spec/graph.stet](src/spec/graph.stet) defines that trace.
- **No machine scans old data** (`marker.scan`). Each modified page is either on its server's list
  of stale pages, or has all of its changes in the briefing (`briefings.prepare`). A server scans
  nothing before its briefing, and no page on that list.
- **Each modified page is handled once, by a method whose estimate is no higher than the other's**
  (`Replay.pause`). That holds whatever the estimates are.
- **Marking ends only when it's done** (`marking.mark`). No message is in transit, no server has
  credit to send one, every server has had its briefing, and no machine has a link left to trace
  or is holding one back.
- **A server holds credit whenever it has a turn to work** (`Marking.work_on_servers`).
- **Holding back loses no link** (`Server.work`). The outbox in which a server holds its links
  releases a batch, whole, as soon as it reaches the minimum (`Outbox.add`).
- **A machine picks each link for sending only once in a pause** (`Marker.trace`), and its outbox
  repeats none (`Outbox.add` and `Outbox.take_all`).
- **Paging never loses a write** (`Memory.load` and `Memory.store`). A load gives the newest value,
  and a store changes just its own words, whatever is evicted. A page is in the cache once it has
  been brought in for either (`Memory.bring_in`). A pause changes no root, and no word outside the
  pages that it frees.
- **No object that's still there has any part on a free page, or overlaps another** (`Replay`).
  That's so after every step, and covers all of its headers, slots and data.
- **A sweep frees no survivor's page, and frees each page in use that the trace doesn't reach**
  (`Replay.pause`). The proof goes from each machine's marks through the bytes of both messages.
- **A freed page is zeros on its server, and isn't in the cache** (`Replay.pause`).
- **A search for free pages finds the lowest run with room, if there is one** (`Space.take_run`).
- **A message that's decoded says what was encoded** (`Message.encode` and `message.decode`).

[src/spec/scene.stet](src/spec/scene.stet) has the argument that ties the machines together.

Indexes and arithmetic that aren't proved safe are checked at run time. The program also checks as
it runs that a message can be decoded, that its links are ascending, and that a page is clean before
it's evicted.

## What's only tested
- **The workload's steps store the right words and roots,** so that the survivors are also those of
  a trace of the workload's own objects and links. **Marking does end.** Both are tried on random
  heaps with poisoned stale pages, reordered messages and scarce credit, and on a historian with 1.5
  million objects.
- **A link that's picked for sending goes into just one of that machine's messages,** even when
  it's short of credit, and the report counts all of their bytes. That's tried on random heaps.
- **With `--min-batch`, a server sends a full batch at once, as one message, and doesn't send a
  short one too early.** The messages of each round are compared with a slow model's, on random
  heaps with plenty of credit. What a server does when it's short of credit is tried on examples.
- **A sweep keeps no page needlessly, and leaves the survivors and their data as they'd be without
  it.** A new object on a reused page has only empty slots. The report's pages, bytes alive and
  bytes sent in sweeping are those of a slow model. That's tried on random workloads and layouts.
- **A new object goes in the right place,** which is either right after the last one or in the run
  that the search found. That's compared with the same model. Examples show that an object is
  refused only if 32 GiB has no place for it, and that a freed page's room in the cache is taken
  before any page is evicted.
- **The simulator's shortcuts change nothing.** Leaving out idle rounds and turns is tried on random
  heaps, against a model that runs them all. The estimates' running totals are tried against
  counting afresh.
- **Long delays and large pages cost little time.** For the same number of messages, a run may take
  at most three times as long with them, and half a second more. That's tried on 48 drawn workloads,
  and on a few large ones. Another test shows that placing is quick among 500,000 gaps that are too
  short.
- **The estimates are compared with the bytes that a page really adds to a pause,** without the
  overhead.
  - For one modified page, sending it back costs within two bytes of its estimate. Tracing it here
    costs from half to all of its estimate if its links are a page apart, and a twelfth of it for 60
    neighboring objects.
  - On a historian with 200 tags, a 48-page cache and 4-page stripes, the other method would save
    at most 20 bytes on any page.
- **Choosing for each page sends less than either method would alone,** on a historian with 500
  tags, on one server and on four. On the list and the rows under "What it sends", it sends far more
  than sending back.
- **The workload and the options are read correctly, and the report is right,** in its wording and
  in the cost of fetching everything. That's tried on examples. Tests also check this page's first
  example, its ninetieth day, its two tables of traffic and its figures for 65,535 servers' traffic.

## What was only measured
No test checks the table of times and memory, the traffic with 100,000 tags, or the traffic of a
swept historian on days other than the ninetieth. Those figures were measured by hand.
