# Notes

## Rules that must always hold
1. At every pause, with `--sweep` or without, the survivors are exactly the objects that an ordinary
   trace of the newest data would reach.
2. A server never scans its copy of a page while the main computer has a newer one.
3. Each modified page is handled by the method with the lower estimated traffic.
4. Marking ends only when no batch is in transit or held back, and it does end.
5. Few bytes are sent: no machine sends the same link twice in a pause, and the report counts
   every byte that the machines exchanged, in marking and in sweeping.
6. Paging never loses a write.
7. A sweep frees no page that holds any part of a survivor, and frees every other page in use.
8. A new object never overlaps one that hasn't been collected.
9. A freed page is like one never used, so nothing of its old contents comes back. It's zeros on
   every machine, isn't modified, and leaves the cache, where its room is taken before any page is
   evicted.
10. For the same steps and messages, a run takes about as long whatever the delays or the size of a
    page.

## Other rules that a user would notice
- A workload whose last step isn't `pause` is also paused at its end.
- The first mistake in a workload stops the run. Earlier reports have been printed by then.
- A name is any word without `#`. It can be used again once its object has been collected.
- Rooting a root, or unrooting an object that isn't one, does nothing.
- A new object goes right after the one made last, dead or alive, if all of it fits in the rest of
  that one's last page, and that page hasn't been freed. Otherwise it starts on the lowest page that
  begins enough free pages in a row. Pages past the heap's end count as free.
- Addresses cover 32 GiB, and an object is refused only if they have no such place for it.
- The heap's end never moves back.
- If the two estimates are equal, the page is sent back.
- A page that's sent back is clean afterward. One that's traced here stays modified, unless it's
  freed.
- A page that's cached but not modified is traced by its server.
- Marks stay on the machine that made them, so listing the survivors costs no traffic.
- A server that holds no page yet takes no part in a pause. One whose pages are all free still does.
- Each message that a server gets starts its wait to repay its credit again.
- `--min-batch N` also holds back a server's batch for the main computer. A batch leaves in the
  round in which it has N different links, or when that wait is over, and goes whole, as one
  message.
- A server that sends some batches and holds others back keeps one batch's share of its credit. If
  it has too little credit for its batches and for any such share, it sends all of its links to the
  main computer to pass on, including any that it held back.
- In a sweep, the main computer sends each server a byte, and then a bit for each of its pages that
  was traced here. The answer has a bit for each of the server's pages up to the heap's end. Each
  message is rounded up to whole bytes, has the usual packet headers, and carries no credit.
- The same workload and options always give the same report.
