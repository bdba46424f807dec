# Reviews

## 2027-01-07, at d35fd38

Two bugs, both against rule 12, "The promises about the pace hold whatever I clip". Both only make a view late. I saw no wrong pixel, checksum or heading, and no crash.

### Bugs

Both were seen on the built server with one reader, over a steady link with a queue of 100 and no losses. The reader acknowledges each tile as it arrives, repeats its view every second, and renews. It views the top level, 1 by 1, at (0, 0), and right behind that sends a clip with rest 0 and no rectangles. At 16 seconds it moves to the view given below.

The right answer is the one in NOTES.md and the ticket: all of that view within 1.25 times what the link needs, plus 2 seconds.

**1. My own clips make my view late, if I keep changing them.** The view is level 0, 1920 by 1080, at (3000, 3000). From the move on, the reader sends good clips with rest 0, as one that's dragging a selection might. Clip `q` has eight strips of the page's full height, for `i` from 0 to 7. They're (3640i + q mod 50, 0, 64, 32768) on the large page, and (1000i + q mod 50, 0, 322, 6500) on the default one.

| Page | Link | Clips a second | Allowed | Took | Without those clips |
|-|-|-|-|-|-|
| 32768 by 32768 | 10 Mbit/s, 50 ms | 10 | 5.2 s | 8.4 s | 2.6 s |
| 32768 by 32768 | 2 Mbit/s, 300 ms | 10 | 17.8 s | 19.7 and 20.6 s | 14.5 s |
| 9000 by 6500 | 2.3 Mbit/s, 300 ms | 60 | 15.7 s | 16.6 s, twice | 14.4 s |

The times depend on the machine: one such clip took about 23 ms to answer on the large page, and 6 ms on the default one. One clip a second kept the promise, as did 60 a second of a single line or square on the default page. NOTES.md does say that a source's tiles wait while it's over its share, but rule 12 makes no exception for that.

**2. After an early clip, the first view on a fast link can be just too late.** The page is 9000 by 6500, and the link has 100 Mbit/s and 300 ms. The view is level 0, 640 by 320, at (3000, 3000), and lacks 332 tiles. It's allowed 2.04 seconds, and took 2.11, twice. The exception for the limit of 64 doesn't cover it, since a reader who starts with that view and never clips has it in 1.81. NOTES.md mentions the slow start's cost, but the ticket wants the promises kept from 15 seconds on.

### Gaps for the owner to decide

The documents name these, and I tried each.

- **Eight addresses can shut everyone out.** With 32 readings each, they had the demo reader fail with "busy". The contents still came.
- **A few callers can slow the rest.** On the largest page, 32 clips at once from one address held up a reply to another for 0.7 s. Ten addresses that kept clipping made the contents take 3 s. With 31 such neighbors at my own address, a rectangle of 1000 by 210 took 15 s, and not 0.1.
- **Someone who has seen my ticket can end my reading,** by sending a close from my address and port.
- **The limit of 64 slows a long, fast link.** At 100 Mbit/s and 300 ms, a view of 1920 by 1080 took 13.6 s. NOTES.md only warns of links over 2.3 Mbit/s, but a view of tiny tiles is late on slower ones too. On a page of 28673 by 6145, at 1.5 Mbit/s and 300 ms, level 0, 8192 by 1, at (14000, 6144) took 2.44 s of the 2.30 allowed, or 2.74 of 2.35 after an early clip.
- **A request for the contents that isn't padded gets nothing,** and one of 10 to 53 bytes gets an empty list. That's the open question in NOTES.md.

### What else I tried, and found right

- The contents of 1,000 pages, with requests of every size from 8 to 1,200 bytes, against answers that I worked out separately. I also read the heading on the saved pictures of pages 1 and 57.
- Empty and oversized datagrams, 200,000 of nonsense with right checksums, a stranger with my ticket, and a restart.
- The demo reader on pages from 1 by 1 to 32768 by 1 and 1 by 32768, with rectangles at the edges, over IPv6, and nine at once through links that lose, repeat and reorder.
- 400,000 random readings on the simulated link, with views and up to 11 clips. No first tile was late, and the repeats were never over a tenth. Leaving out views of over 2 seconds' worth of round trips on links over 2.3 Mbit/s, seven views were late, by 0.5 s at most. All were on pages whose last row of tiles is 1 pixel high.

I didn't try a server that listens on several addresses, or its memory with 256 readers.

## 2027-01-07, at a22f600

A second look at the same code, where the review above didn't go. I found one bug, in the demo reader, and no new one in the server.

### Bug

**On a slow link, the demo reader gives up after a few losses, and saves nothing.** It runs as `reader.py HOST:PORT 1 FILE`, against the built server, over a link of 64 kbit/s with a round trip of 300 ms and a queue of 100.

| Page | What the link loses | What the reader did |
|-|-|-|
| 200 by 200 | Just two datagrams: the first two copies of the tile at level 0, column 6, row 6 | Failed after 17.9 s, lacking only that tile |
| 200 by 200 | A tenth of the server's datagrams, at random | Failed in 5 runs of 50 |
| 9000 by 6500 | Everything, both ways, from 9 to 12 seconds after the open | Failed after 19.2 s |
| 500 by 360 | Everything, both ways, from 8 to 12 seconds after the open | Failed after 18.2 s, in 3 runs of 3 |

Each time it printed `reader.py: the server doesn't answer` and exited with 1, though the server was up and the link was working. The default page also failed at 80 kbit/s, with everything lost from 6 to 10 seconds.

It should save the page. Rule 4 says that if I stay and renew I get the whole page, "on a slow link too", and README.md says that a reader on a lossy network ends up with the exact page. The server kept its side, within the retry time of up to 10 seconds that NOTES.md allows: a scratch copy of the reader that waits longer saved the first row's page in 21.4 s, and the last row's in 45.9.

I only saw this when the losses began in a reading's first 10 seconds. With a twentieth lost at random, 100 runs of 100 on small pages were saved.

### Gaps for the owner to decide

- **Many middle-sized pages take a minute and a half to start,** and nothing is printed or served meanwhile. 1,000 pages of 1036 by 1036 took 99 s, and 268 of 2000 by 2000 took 89. About as many pixels in 18 default pages took 6. README.md doesn't warn of it.
- **A view that arrives after my close undoes my clip,** since it starts the page afresh, as NOTES.md says. A reader that had declined the rest and then left was sent 160 more tiles, over 4 seconds.
- **Busy neighbors can slow me more than the review above found.** On the largest page, 31 readers at my address each sent the largest view and a clip of eight tall strips, 20 times a second. My rectangle of 1000 by 210 took 101 s, but was saved.

### What else I tried, and found right

- Memory. 256 readers with the largest view of the largest page added 0.54 GB, though none had been sent much of it. No shape of register that I tried took much over the 1.4 GB that README.md gives.
- The pace with 256 readers at once, each on its own link of 64 kbit/s, and with a view that's dragged and zoomed 60 times a second, at 64 to 2,000 kbit/s and up to 8192 by 8192.
- The pace after a clip of only tiny tiles, along an edge 1 pixel wide, with rest 0 and with rest 1, at 64 to 160 kbit/s.
- A lapse, a revival and being forgotten, by the real clock.
- The year on the scans of pages 1 to 50, read by eye, and README.md's two rectangles.
- The demo reader when it's suspended for up to 30 seconds, saves through a link or to a full disk, or is given the same rectangle twice. A bad clip leaves an earlier file as it was.

I didn't try a server that listens on every interface either, since servers here have to stay on the loopback address.
