# Reviews

## 2027-01-09, a second look
This looked where the review below didn't: at the traffic's figures, the `historian` command, the
other options and a very large heap. No wrong answer or panic was found. There's a second case of
needless slowness.

### Bug: many servers and a long `--max-delay` take minutes, even without `--min-batch`
This is README.md's ninety days, on the most servers that are allowed:

    ./marker historian --hours 2160 > days.txt
    ./marker run days.txt --servers 65535 --stripe-pages 1 --max-delay 255

**It should take seconds.** Without `--max-delay 255`, it takes 10 to 13 seconds for 13.0 million
messages. With it there are 16.6 million, which is only 28% more, and just 900,465 rounds in all.

**It took 316 seconds** on an idle machine, with the same counts of survivors. It takes 28 seconds
with `--max-delay 16`, and thirty days take 50 seconds against 2.6. README.md doesn't warn of it.
Whoever fixes the slow list below should time this too: that run has billions of rounds on four
servers, and this one has few rounds on tens of thousands.

### For the owner to decide
README.md names both of these, so they aren't counted as bugs.
- **Huge pages are slow with the default cache too,** and README.md warns only of a tiny one. Take
  the list below with `n = 1000000`, and 1000 bytes of data in place of 16, which is a 1 GB heap.
  With `--page-bytes 2097152` the cache holds half of it, and the run takes 176 seconds. It takes 4
  if `--cache-pages 512` is added, and 5 with the default pages.
- **Marking can send more than fetching everything,** though SPEC.md asks for few bytes. README.md's
  alternating list does send 4.4 times as much, because of its estimates. The two million objects
  below send 2.2 times as much with `--servers 64`. The report shows it plainly in both cases.

### What was tried
- Every line of the report, with `--pages` and `--survivors`, against a separate model of the cache,
  the estimates, the coded bytes, the credit, the rounds, the sweep and fetching everything. All
  agreed, in 12,000 random workloads (48,474 pauses), four historians, and 1,000 branching chains in
  which a server was short of credit 14,136 times. The model has only the default delay. It follows
  the code for what no document gives, such as the estimates, the codes and the choice of a victim.
- A 17.2 GB heap, with a historian lying across the 16 GiB mark, where an address first needs all 32
  bits. Its survivors were those of the same historian alone. A sweep then freed 4,195,206 pages at
  once, and the next object went on page 0. A heap near 32 GiB still wasn't tried.
- 120 small historians of 1 to 2,000 hours, around the day's end and a block's expiry. All replay.
- The edges of the other options, a folder or a pipe as the file, closed input and output, objects
  just too large for 32 GiB, and a slow pipe, whose reports come as each pause is read.
- README.md's unswept ninety days (1.1 GB, and 0.07%), and its 7% for `--min-batch 32` with 100,000
  tags. Both match. The 7% is the third pause, and the first sends 17% more.
- For time: two million roots added and removed, 16-byte pages all in the cache with `--pages`, and
  a list over 25,000 to 65,535 servers.

## 2027-01-09, after `--min-batch`
No wrong answer or panic was found. There's one case of needless slowness.

### Bug: a long list takes minutes with `--min-batch` and a long `--max-delay`
This is a list of two million objects, a 64 MB heap, scattered over the default four servers:

    awk 'BEGIN { n = 2000000; for (i = 0; i < n; i++) print "new o" i " 1 16"
      for (i = 1; i < n; i++) print "link o" (i - 1) * 10007 % n " 0 o" i * 10007 % n
      print "root o0" }' > list.txt
    ./marker run list.txt --max-delay 255 --min-batch 8

**It should take seconds.** It sends the same 1,766,839 messages and 127,190,383 bytes as the run
with just `--min-batch 8`, which takes 8 seconds. The ticket accepts more simulated rounds, but
a message is sent or received in only about one in 1,000 of them.

**It took 119 seconds** on an idle machine, and reported 3,830,500,393 rounds. With just
`--max-delay 255` it takes 15 seconds. A shuffled list of that size took 134 seconds, and one of
200,000 objects took 12. README.md warns of the extra rounds, but not of the running time.

### For the owner to decide
README.md or NOTES.md names each of these, so they aren't counted as bugs.
- **A short batch leaves when its server's wait is over,** though the ticket has a batch leave only
  once it's full. Without that, live objects would be collected. It's NOTES.md's open question, and
  the rounds in README.md's table depend on the answer.
- **A server that's short of credit ignores `--min-batch`.** It sends its full and short batches
  together to the main computer to pass on, and the report doesn't say so. A small workload can
  get there. In a chain over 40 servers, where each step has two links to the next server and one
  to another, `--min-batch 2` reports 121 links sent for the 118 that cross. So does 1.
- **A larger minimum can cost more than README.md's example of 7%.** The historian's third pause
  with `--servers 65535 --stripe-pages 1` sends 3,271,134 bytes with 1, and 4,001,313 with 8, which
  is 22% more. On 1,000 servers, 32 sends 66% more than 8 does.

### What was tried
- 8,000 random workloads, with 75,760 pauses, against a separate model of the survivors, each
  object's page and the `sweep` line. They had 1 to 65,535 servers, pages of 16 to 4,096 bytes,
  caches from one page up, delays up to 255, and minimums up to 2^63 - 1. All agreed, the traffic's
  parts added up, and each modified page took its lower estimate.
- The 16 given cases, both of README.md's tables, its 100,000-tag traffic, its ninetieth day and
  the rest of that year. All match. A swept year on 64 servers with `--min-batch 8` took 90 MB.
- Wrong values of `--min-batch`, numbers of 2^56, empty input, CRLF, a byte order mark, and odd
  names. A file cut short, doubled, or reached through a link, a report piped back in, a full disk.
- For time: random graphs, a 1 GB object, and 5,000 pauses after a million objects have died.
- Not tried: a heap near 32 GiB, which is more than the machine's memory.
