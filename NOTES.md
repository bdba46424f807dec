# Notes

## Open questions about the spec
None.

## Rules that must always hold
1. I'm never sent detail before the coarser tile beneath it has been sent. A tile that's held back doesn't count as sent.
2. Once I move my view, the tiles that I can see go ahead of all others, including old retries.
3. My view fills in with a rough picture first, and then with detail from its center outward. Rules 1 to 3 hold whatever the pace.
4. A lost tile is sent again while it still matters, so if I stay and renew, I get all of each rectangle that I've clipped, and the whole page unless my clip has rest 0, on a slow link too.
5. The finest tiles fit together into the original scan exactly, ragged edges included, and a clipped rectangle's pixels match its checksum.
6. A datagram whose checksum is wrong is never acted on.
7. A stranger can't steer my reading, bring the server down with a datagram, or have it flood me.
8. No tile goes to an address more than 60 seconds after the issue of the newest ticket shown from it. That's judged as each reader's tiles are chosen, and they then go out at once.
9. While my clip has rest 0, I'm sent no tile that's neither visible nor touching one of its rectangles. Rules 1 to 3, 7 and 8 hold whatever I clip.
10. The heading that's listed for a page is the one written on it.
11. Asking for the contents changes no reading, and doesn't count as speaking.
12. The promises about the pace, below, hold whatever I clip, and however often.
13. If the server is up and my link comes back within half a minute, the demo reader saves my page.
14. No neighbor can shut out my clips or my tiles, and no address can starve another.

## Other rules
- A lost tile matters while it's visible, or if it's one of the finest and the clip in force calls for it. A lost coarse tile that's out of sight waits until the view comes back to it.
- "Sent" doesn't mean received. Detail follows the coarser tile without waiting for its acknowledgment, so after a loss it can arrive first.
- Checksums only guard against accidents. Nothing is encrypted or signed, so someone who can see a reader's traffic could forge it.
- A coarser pixel is the rounded mean of the four that it covers. On an odd edge, the last column or row counts twice.
- The pace suits the link. Take a steady one of 64 kbit/s or more, with a queue of 100 datagrams, no other losses, an idle round trip of up to 300 ms, and a reader who acknowledges each tile as it arrives. From 15 seconds into the reading, at most a tenth of the tiles that arrive are repeats. A new view's first missing tile arrives within 2 seconds, and all of them within 1.25 times what the link needs for them, plus 2 seconds. What it *needs* is the longer of the time to carry them, and an idle round trip for every 64 of them, in proportion.
- The pace starts slowly where a clip with rest 0 has left the link idle, even in part. From then on, the room in flight is at most what the link has been seen to carry in a second, or what 64 kbit/s would if that's more. On a fast link, that costs the first large view a round trip or two.
- At most 64 tiles are in flight to a reader, and one that's out of sight is sent only while fewer than 32 are. Where tiles queue, there's only room for about what the link carries in a second, but never for none. If the room is full, a new view waits for an acknowledgment or a loss.
- The rest of the page goes from the top level down, row by row, as each rectangle does.
- A tile is taken for lost after a second, or up to 10 if recent ones have waited long. It's also taken for lost once three later tiles have been acknowledged, not counting retries.
- An acknowledgment of a tile that was never sent is ignored. So is an acknowledgment or a close with an unknown ticket.
- A refused view leaves the previous one in force.
- A reader who has been silent for 5 seconds is sent nothing until it speaks again. After a minute it's forgotten, and has to open the page again from the start, as it does if the server restarts. A refused view, a renewal, a clip that isn't answered with checksums, or an acknowledgment that lists no tiles, doesn't count as speaking.
- A lapsed reading keeps its place among the open pages until it's closed or forgotten. Its acknowledgments still count, and so can keep it from being forgotten.
- A view that arrives after a close, within the ticket's 30 seconds, starts the page afresh.
- At most 256 pages are open at once, and 32 from one source, which is an IPv4 address or an IPv6 /48.
- A source gets a tenth of the server's time for choosing its tiles and working out its clips' checksums. Its readers share that and take turns, so a busy one slows the others. While it's over that, its large jobs wait, and then its reader who has waited longest goes first.
- Small jobs don't wait for large ones to be paid for. They go on meanwhile, in turn, for up to half of the source's share. A turn is *small* unless it has a new view of over 2048 by 2048 pixels in area to plan. A clip is small if its rectangles have at most 2,048 rows and 2,097,152 pixels in all. On a fast link, a rectangle of 1000 by 210 is saved within 20 seconds whatever my neighbors do. My own clips hold up no tiles but a large view's first, and those for about half a second at most.
- Clips may be ignored while their source is near or over its share. But each turn earns its reader one clip, which is answered anyway if it comes at least half a second after the last that was. A turn taken while the source is over its share only earns a small one. With no busy neighbors, a clip that I stop changing and repeat every second is answered within 3 seconds.
