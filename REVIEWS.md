# Reviews

## 2027-01-09, after `--min-batch`
No wrong answer or panic was found. There's one case of needless slowness.

### Bug: a long list takes minutes with `--min-batch` and a long `--max-delay`
This is a list of two million objects, a 64 MB heap, scattered over the default four servers:

    awk 'BEGIN { n = 2000000; for (i = 0; i < n; i++) print "new o" i " 1 16"
      for (i = 1; i < n; i++) print "link o" (i - 1) * 10007 % n " 0 o" i * 10007 % n
      print "root o0" }' > list.txt
    ./marker run list.txt --max-delay 255 --min-batch 8

**It should take seconds.** It sends the same 1,766,839 messages and 127,190,383 bytes as the run
with just `--min-batch 8`, which takes 8 seconds. The ticket accepts more simulated rounds, but
a message is sent or received in only about one in 1,000 of them.

**It took 119 seconds** on an idle machine, and reported 3,830,500,393 rounds. With just
`--max-delay 255` it takes 15 seconds. A shuffled list of that size took 134 seconds, and one of
200,000 objects took 12. README.md warns of the extra rounds, but not of the running time.

### For the owner to decide
README.md or NOTES.md names each of these, so they aren't counted as bugs.
- **A short batch leaves when its server's wait is over,** though the ticket has a batch leave only
  once it's full. Without that, live objects would be collected. It's NOTES.md's open question, and
  the rounds in README.md's table depend on the answer.
- **A server that's short of credit ignores `--min-batch`.** It sends its full and short batches
  together to the main computer to pass on, and the report doesn't say so. A small workload can
  get there. In a chain over 40 servers, where each step has two links to the next server and one
  to another, `--min-batch 2` reports 121 links sent for the 118 that cross. So does 1.
- **A larger minimum can cost more than README.md's example of 7%.** The historian's third pause
  with `--servers 65535 --stripe-pages 1` sends 3,271,134 bytes with 1, and 4,001,313 with 8, which
  is 22% more. On 1,000 servers, 32 sends 66% more than 8 does.

### What was tried
- 8,000 random workloads, with 75,760 pauses, against a separate model of the survivors, each
  object's page and the `sweep` line. They had 1 to 65,535 servers, pages of 16 to 4,096 bytes,
  caches from one page up, delays up to 255, and minimums up to 2^63 - 1. All agreed, the traffic's
  parts added up, and each modified page took its lower estimate.
- The 16 given cases, both of README.md's tables, its 100,000-tag traffic, its ninetieth day and
  the rest of that year. All match. A swept year on 64 servers with `--min-batch 8` took 90 MB.
- Wrong values of `--min-batch`, numbers of 2^56, empty input, CRLF, a byte order mark, and odd
  names. A file cut short, doubled, or reached through a link, a report piped back in, a full disk.
- For time: random graphs, a 1 GB object, and 5,000 pauses after a million objects have died.
- Not tried: a heap near 32 GiB, which is more than the machine's memory.
