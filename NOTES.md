# Notes

README.md has the protocol, and explains the words that are used here.

## Rules that must always hold
These hold whatever the pace, and whatever I clip.

1. I'm never sent detail before the coarser tile beneath it has been sent. A tile that's held back doesn't count as sent. Nor does "sent" mean received: detail doesn't wait for the coarser tile's acknowledgment, so after a loss it can arrive first.
2. Once I move my view, the tiles that I can see go ahead of all others, including old retries.
3. My view fills in with a rough picture first, and then with detail from its center outward.
4. A lost tile is sent again while it matters, which is while it's visible, or if it's one of the finest and the clip in force calls for it. A lost coarse tile that's out of sight waits until the view comes back to it. So if I stay and renew, I get all of each rectangle that I've clipped, and the whole page unless my clip has rest 0, on a slow link too.
5. The finest tiles fit together into the original scan exactly, ragged edges included, and a clipped rectangle's pixels match its checksum.
6. A datagram whose checksum is wrong is never acted on.
7. A stranger can't steer my reading, bring the server down with a datagram, or have it flood me.
8. No tile goes to an address more than 60 seconds after the issue of the newest ticket shown from it. That's judged as each reader's tiles are chosen, and they then go out at once.
9. While my clip has rest 0, I'm sent no tile that's neither visible nor touching one of its rectangles.
10. The heading that's listed for a page is the one written on it.
11. Asking for the contents changes no reading, and doesn't count as speaking.
12. The pace suits my link, however often I clip. Take a steady link of 64 kbit/s or more, with a queue of 100 datagrams, no other losses and an idle round trip of up to 300 ms, where I acknowledge each tile as it arrives. From 15 seconds into the reading, at most a tenth of the tiles that arrive are repeats. A new view's first missing tile arrives within 2 seconds, and all of them within 1.25 times what the link needs for them, plus 2 seconds. What it *needs* is the longer of the time to carry them, and an idle round trip for every 64 of them, in proportion.
13. If the server is up and my link comes back within half a minute, the demo reader saves my page.
14. No neighbor can shut out my clips or my tiles, and no address can starve another. On a fast link, a rectangle of 1000 by 210 is saved within 20 seconds, whatever my neighbors do. Other rectangles can take longer, even if they count as small.

## Other rules
- At most 64 tiles are in flight to a reader, and one that's out of sight is sent only while fewer than 32 are. Where tiles queue, there's only room for about what the link carries in a second, but never for none. If the room is full, a new view waits for an acknowledgment or a loss.
- The pace starts slowly where a clip with rest 0 has left the link idle, even in part. From then on, the room in flight is at most what the link has been seen to carry in a second, or what 64 kbit/s would if that's more. On a fast link, that costs the first large view a round trip or two.
- A tile is taken for lost after a second, or up to 10 if recent ones have waited long. It's also taken for lost once three later tiles have been acknowledged, not counting retries.
- A source's readers share a tenth of the server's time for their jobs, which are their turns and their clips' checksums, so a busy one slows the others.
  - While the source is over that share, its large turns wait, and then the reader who has waited longest goes first. Its clips may be ignored once it's near its share.
  - Small jobs go on meanwhile, in turn, for up to half of the share. A turn is *small* unless it has a new view of over 2048 by 2048 pixels in area to plan. A clip is small if its rectangles have at most 2,048 rows and 2,097,152 pixels in all.
  - Each turn earns its reader one clip, which is answered anyway if it comes at least half a second after the last that was. A turn taken while the source is over its share only earns a small one.
  - So my own clips hold up no tiles but a large view's first, and those for about half a second at most. With no busy neighbors, a clip that I stop changing and repeat every second is answered within 3 seconds.
