# Notes

## Open questions about the spec
- **Does sending a page back mean the whole page?** The spec asks for few bytes, so only the words
  that changed are sent. With whole pages, tracing on the main computer would nearly always win.
- **What is "everything"?** Every page that the main computer doesn't have, once each, with no
  charge for asking. That is the least that fetching everything could cost.
- **Should the estimate for tracing here be cautious?** It charges two bytes a link and no packet
  headers, since the main computer can't see what links to a page, or whether those links will come
  one at a time. So the chosen method can cost many times what the other would. With one server:
  - A list of 40,000 objects that alternates between modified and unmodified pages sends 2,867,192
    bytes, which is 4.4 times what fetching everything would. Sending the pages back takes 177,762.
  - 20,000 chained rows that an index also links to send 7,708 bytes. Sending back takes 1,653.

  The alternative is to charge 70 bytes, a whole message, for each link that tracing here adds. That
  mends both cases, but the default historian then sends 30% to 75% more, which is worse than
  tracing every page here. The spec is about a historian, so the estimate suits that.
- **Should a collection also sweep?** The spec stops at marking, so space is never reused. A year
  of the default historian takes 4.6 GB, though only about 40 MB of its pages are in use.
- **Does a tiny cache of huge pages have to be quick to simulate?** It isn't (README.md has times),
  since each miss really copies the page. Avoiding that means a cache that shares its server's copy,
  and then a stale page would no longer be a separate copy that the tests can poison.

## Rules that must always hold
1. The survivors are exactly the objects that an ordinary trace of the newest data would reach.
2. A server never scans its copy of a page while the main computer has a newer one.
3. Each modified page is handled by the method with the lower estimated traffic.
4. Marking ends only when no batch is in transit, and it does end.
5. Few bytes are sent: no machine sends the same link twice in a pause, and the report counts
   every byte that the machines exchanged.
6. Paging never loses a write.

## Other rules that a user would notice
- A workload whose last step isn't `pause` is also paused at its end.
- The first mistake in a workload stops the run. Earlier reports have been printed by then.
- A name is any word without `#`. It can be used again once its object has been collected.
- Rooting a root, or unrooting an object that isn't one, does nothing.
- Addresses cover 32 GiB, and an object that doesn't fit in what's left is refused.
- If the two estimates are equal, the page is sent back.
- A page that's sent back is clean afterward. One that's traced here stays modified.
- A page that's cached but not modified is traced by its server.
- Only a pause's traffic is counted, and not the paging between pauses.
- Marks stay on the machine that made them, so listing the survivors costs no traffic.
- Fetching everything leaves out pages on which an earlier pause left no object.
- A server that holds no page yet takes no part in a pause.
- An idle server waits for eight times `--max-delay` before it repays its credit, and the report's
  rounds include that wait.
- The same workload and options always give the same report.
