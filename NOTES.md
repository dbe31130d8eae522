# Notes

## Open questions about the spec
- **Does sending a page back mean the whole page?** The spec asks for few bytes, so only the words
  that changed are sent. With whole pages, tracing on the main computer would nearly always win.
- **What is "everything"?** Every page that the main computer doesn't have, once each, with no
  charge for asking. That is the least that fetching everything could cost.
- **Should a collection also sweep?** The spec stops at marking, so space is never reused.

## Rules that must always hold
1. The survivors are exactly the objects that an ordinary trace of the newest data would reach.
2. A server never scans its copy of a page while the main computer has a newer one.
3. Each modified page is handled by the method with the lower estimated traffic.
4. Marking ends only when no batch is in transit, and it does end.
5. Few bytes are sent: no machine sends the same link twice in a pause, and the report counts
   every byte that the machines exchanged.
6. Paging never loses a write.
