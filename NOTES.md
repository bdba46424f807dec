# Notes

## Open questions about the spec
- **When does a lost tile "still matter"?** Here it matters while it's visible, or if it's one of the finest, which saving needs. A lost coarse tile that's out of sight waits until the view comes back to it.
- **Does "sent" mean "received"?** Here it doesn't. Detail follows the coarser tile without waiting for its acknowledgment, so after a loss it can arrive first.

## Rules that must always hold
1. I'm never sent detail before the coarser tile beneath it has been sent.
2. Once I move my view, the tiles that I can see go ahead of all others, including old retries.
3. My view fills in with a rough picture first, and then with detail from its center outward.
4. A lost tile is sent again while it still matters, so if I stay, I get the whole page.
5. The finest tiles fit together into the original scan exactly, ragged edges included.
6. A damaged datagram is never taken for a good one.
7. Nobody else can steer my reading, bring the server down with a datagram, or have it flood me.
