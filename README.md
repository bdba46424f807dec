# Parish Register Tile Server

A genealogist usually wants one line of an enormous scan. This UDP server sends the pages of a parish register as small tiles, so that the line can be read long before the whole page has arrived. A reader says what it's looking at, which starts a *reading* of that page, and gets a rough picture and then detail from the center outward. When it pans or zooms, the new view goes first. Spare time completes the page for saving, or just the rectangles that the reader has clipped.

The pages are made up. They show handwritten baptisms on stained paper, and come out the same at each start.

## Running it

Build the server and start it. It takes about a second to draw its pages, and then runs until Ctrl-C or SIGTERM.

    $ stet build
    $ tmp/main --listen 127.0.0.1:9000
    listening on 127.0.0.1:9000

In another terminal, have the demo reader save page 1 as a picture. It needs Python 3.10 or later.

    $ python3 demo/reader.py 127.0.0.1:9000 1 tmp/page.png
    page 1 of 4 is 9000 by 6500
    first tiles (level, column, row): (9, 0, 0) (8, 0, 0) (7, 0, 0) (6, 1, 1) (6, 0, 1)
    saved tmp/page.png, which matches the scan's checksum

To find the year that you're after, print each page's number and heading.

    $ python3 demo/reader.py 127.0.0.1:9000 contents
    1 Baptisms in the Parish of Kilcloonagh, 1831
    2 Baptisms in the Parish of Kilcloonagh, 1832
    3 Baptisms in the Parish of Kilcloonagh, 1833
    4 Baptisms in the Parish of Kilcloonagh, 1834

To save just some lines, add up to 8 rectangles, each as `LEFT,TOP,WIDTH,HEIGHT` in the scan's pixels. These two are the heading and one baptism. They're saved as one picture, from top to bottom, flush left and padded with white.

    $ python3 demo/reader.py 127.0.0.1:9000 1 tmp/lines.png 1050,240,7200,470 320,4910,8370,210
    page 1 of 4 is 9000 by 6500
    saved tmp/lines.png, which matches each rectangle's checksum

The register has 4 pages of 9000 by 6500 pixels, unless you give the server `--pages`, `--width` or `--height`.

## How far you can trust it

It's proved that the server chooses its tiles in the right order, and that the finest hold exactly the scan's pixels. It's also proved that a damaged datagram is never acted on, that a request changes no reading but its sender's, and that nothing that arrives can make the server panic. That the whole page gets through a lossy network is only tested, and so are speed, fairness and the demo reader. [What's proved](#whats-proved) and [What's only tested](#whats-only-tested) have the details, and NOTES.md has the rules that must always hold.

## The protocol

A *reader* is a program that calls the server. A *reading* is what the server keeps for one reader's visit to one page: its view, its clip and the tiles that it has been sent. A reading starts with the reader's first view, and is known by its address, its port and a *ticket* that the server issued. A *source* is an IPv4 address or an IPv6 /48, and the readers there share its limits.

Level 0 is the scan, with a byte for each pixel and 0 for black. Each level above has half the width and height, rounded up, and the top level is the first that fits in one tile. A coarser pixel is the rounded mean of the four that it covers, and on an odd edge the last column or row counts twice. Tiles are 32 by 32, and are cut short at the right and bottom edges.

A datagram is one byte for its kind, then its fields, then a CRC-32 (zlib's) of all that, in at most 1,200 bytes. Numbers are big-endian, and their sizes in bytes are in brackets. The server ignores a datagram that's damaged or malformed, or whose sender has no address (`[::]:0`). An acknowledgment is malformed if it lists a level over 10, or a column or row over 1,023, a clip is if it ends with a partial rectangle, and a request for the contents is if its count is 0.

Checksums only guard against accidents. Nothing is encrypted or signed, so someone who can see a reader's traffic could forge it.

| Kind | From the reader | Fields |
|-|-|-|
| 0x01 | open | page, counting from 1 (2), padding (41) |
| 0x02 | view | ticket (18), sequence (4), level (1), x (2), y (2), width (2), height (2) |
| 0x03 | acknowledge | ticket (18), and then for each tile: level (1), column (2), row (2) |
| 0x04 | close | ticket (18) |
| 0x05 | renew | the reading's ticket (18), a fresh ticket (18) |
| 0x06 | clip | ticket (18), sequence (4), rest (1), and then for each of 0 to 8 rectangles: left (2), top (2), width (2), height (2) |
| 0x07 | contents | first page (2), count (1), any padding |

| Kind | From the server | Fields |
|-|-|-|
| 0x81 | opened | ticket (18), number of pages (2), width (2), height (2), CRC-32 of the scan's pixels (4) |
| 0x82 | tile | ticket (18), level (1), column (2), row (2), width (2), height (2), pixels row by row |
| 0x83 | refused | reason (1), and the ticket (18) if it's a view or a clip that was refused |
| 0x84 | clipped | ticket (18), sequence (4), and then for each rectangle: CRC-32 of just its pixels, row by row (4) |
| 0x85 | listed | number of pages (2), first page (2), and then for each page in order: length (1), heading in ASCII |

1. Send **open** until it's answered. The ticket begins with the page's number, and works only from the same address and port.
2. Within 30 seconds, send a **view**. That's a screen of `width` by `height` pixels (1 to 8,192), showing `level`, and centered on the scan's pixel (`x`, `y`). Give each new view a higher `sequence`, and repeat the latest every second, in case it was lost. A tile is *visible* if it's on that screen, at that level or a coarser one.
3. **Acknowledge** each tile as it arrives, even one that you already have. The server sets its pace by when these come, so only put several in a datagram if they arrived together, and keep their order.
4. Every 10 or 20 seconds, **open** the same page again from the same address and port, and send **renew** with the fresh ticket. Keep using the first ticket for everything else, as the server does.
5. Once you have every tile of level 0, put them together, check the scan's CRC-32, and **close**. Or **clip** what you want, as below, and check each rectangle's.

The reasons for a refusal are 1, no such page; 2, a bad or expired ticket, so open the page again; 3, a view whose center, level or size is out of range; 4, too many readings; 5, the reading has lapsed, so renew it; and 6, a bad clip. A refused view leaves the previous one in force. An acknowledgment of a tile that was never sent is ignored, and so is an acknowledgment or a close with an unknown ticket.

### How long a reading lasts

At most 256 readings are open at once, and 32 from one source. Each keeps its place until it's closed or forgotten. A view that arrives after a close, within the ticket's 30 seconds, starts the page afresh.

A reader who has been silent for 5 seconds is sent no tiles until it speaks again. After a minute its reading is forgotten, and it has to open the page again from the start, as it does if the server restarts. Three things count as *speaking*: a view that isn't refused, an acknowledgment that lists a tile, and a clip that's answered with checksums.

A reading *lapses* once the newest ticket shown for it is 60 seconds old, counted from its issue. It's then sent no tiles, and its views are refused with reason 5, unless another applies. Its acknowledgments still count, and so can keep it from being forgotten. Until it's forgotten, a renewal revives it with nothing lost. A renewal gets no reply and never brings the lapse nearer. It's ignored unless the sender has that reading, and the fresh ticket was issued to it for that page under 30 seconds ago.

### Clipping

A **clip** says what spare time is for. Its rectangles are in the scan's pixels, and may overlap. Send it once a view has started the reading, and repeat it until it's answered with **clipped**, since it may be ignored while your source is over its share of the server's time.

- Visible tiles still go first. Spare time then takes the rectangles in the order given. For each, it sends the tiles that touch it, from the top level down, row by row, leaving out those in flight or acknowledged.
- If `rest` is 1, the rest of the page follows in the same way. If it's 0, nothing else is sent. Until its first clip, a reading has rest 1 and no rectangles.
- Out of sight, a lost tile is sent again only if it's one of the finest and the clip in force calls for it. It then goes in its place in that order.
- Clips have their own `sequence`. A reading's first clip, or one with a higher sequence, replaces the whole of the earlier clip. An exact repeat of the clip in force is answered again. Any other is ignored, unless it's refused.
- A clip is refused for the first of these that applies: reason 2 if the sender has no such reading, 6 if it's bad, and 5 if the reading has lapsed. It's bad if rest is over 1, if it has over 8 rectangles, if one is empty or not wholly on the page, or if their areas add up to over 16,777,216. A refused clip changes nothing.
- The clip in force outlasts pauses, lapses and new views.
- Changing a clip as often as you like doesn't make your view late, though many of those clips may be ignored. Busy readers at your address can keep a large clip waiting for 20 seconds or so, but a small one, such as a single line, goes ahead of their large ones. NOTES.md says what's small, and what's promised.

### The contents

**Contents** asks for the headings of `count` pages, beginning with the first. Like an open, it needs no ticket. Send it until it's answered with **listed**, and then ask for any pages that remain.

- **Pad it to 1,200 bytes,** with anything. A sender's address can be forged, so the answer is always shorter than the request. It takes 9 bytes, and 44 more for each heading, so a full request brings up to 27.
- The answer has as many of those pages as fit, and stops at the register's end. A heading is never cut short, so a request of 10 to 53 bytes gets a list with none, and a shorter one gets no list.
- If there's no such first page, it's refused with reason 1 and no ticket, whatever its padding.
- It changes no reading, and doesn't count as speaking.

## The demo reader

demo/reader.py is meant to be copied. It checks what it gets against the server's checksums, and declines the rest of the page if it's given rectangles. If it can't get what it was asked for, or a checksum is wrong, it says why on standard error, saves nothing and exits with 1.

It waits 10 seconds for the page to open, or for each part of the contents, and asks again meanwhile in case a datagram was lost. An error from the network ends that wait at once.

Once the page is open, such an error counts as a lost datagram, and the reader only gives up after 60 seconds with no tile and no answer to its clip. It renews every 10 seconds, and at once if it's told that its reading has lapsed. If its ticket is refused, it opens the page again and keeps the tiles that it has, unless the server has come back with another register.

## The server's limits

There can be up to 1,000 pages of up to 32,768 pixels a side, and 2^30 pixels in all, which take 1.4 GB. With 256 readers, the largest page can take about 1 GB more.

Every page is drawn before the server prints `listening`, and nothing is served until then. Expect 6 seconds for 18 default pages, and up to 15 for 1,000 pages of a million pixels. On any machine, no register should take over five times as long as those 18 pages.

A few sources can fill or slow the server. Eight of them can hold all 256 readings by speaking once a minute, and ten can use all of its time. If 255 readers move the largest view at once, sending their tiles takes over a second, and newer views wait for it. A source's 32 readers can also each have one clip answered at once, and pay for it afterward. On the largest page, eight tall strips take about 25 ms, so that can hold everyone up for most of a second.

## What's proved

The numbers are those of the rules in NOTES.md. In a *round*, each reader has one *turn*, in which its tiles are chosen and sent.

Two things that these rules rely on are only tested. One is that answers and refusals are sent at all: the proofs cover what they say, and who may get them. The other is that each request and round is told the right time.

**The order of tiles (1 to 3).** These hold whatever the pace, and whatever views, clips, acknowledgments and losses a reader meets.
- No tile is chosen before the coarser tile beneath it has been, and every tile that's chosen is handed to the socket in that turn.
- No tile that's out of sight is chosen, even as a retry, while one in the latest view is unsent or known to be lost. Every pixel inside the screen's edges counts as in view.
- Of the visible tiles that are waiting, the coarsest is chosen, and of those the nearest to the center.

**Lost tiles (4).**
- Only the reader's acknowledgment of a tile settles it.
- If a reader was heard from in the last 5 seconds, its turn takes for lost any tile that has been in flight for the retry time, which is from 1 to 10 seconds. That this wait is counted from when the tile was sent is only tested.
- That turn then chooses tiles until the room in flight is full, or no wanted tile is waiting. A tile is *wanted* if it's visible, or is one of the finest and the clip calls for it.
- No more than 64 tiles are in flight. Whatever the pace, there's room for one when none is, even in spare time.
- A reader only misses its turn if it has lapsed, or if its source is judged to be over its share of the time.
- A view that's taken, a clip that's answered with checksums, or an acknowledgment that lists a tile, counts as hearing from the reader. It's sent no tiles after 5 seconds of silence, and is only forgotten after a minute of it, or a close.

**The pixels (5).**
- The finest tiles hold every pixel of the scan in its place, and nothing more, ragged edges included. The CRC-32 in the answer to an open is that scan's.
- Each pixel of a coarser level is the rounded mean of the four that it covers, and a tile of any level is just its part of that level.

**Clips (5 and 9).**
- A tile that isn't visible is only chosen if it touches one of the clip's rectangles, or rest is 1. A tile touches a rectangle just when it covers one of its pixels.
- Such tiles are chosen in the order given under Clipping, and a coarser one only once.
- Each checksum in the answer is the CRC-32 of just that rectangle's pixels in the scan, row by row.
- A clip is refused exactly for the reasons above, in that order. Otherwise it takes effect and is answered, unless it's out of date or its source is judged to be over its share of the time. One that isn't answered with checksums changes nothing.
- No view, acknowledgment, renewal or turn changes the clip in force, and a clip's arrival changes neither the pace nor what's in flight.
- A turn only changes the pace if rest is 0 and no wanted tile is waiting. It then only narrows the room in flight.

**The contents (10 and 11).**
- The answer has the headings of the pages asked for, whole and in order, and as many as leave it shorter than the request. It's refused exactly when there's no such first page.
- The heading that's listed for a page is the one written on it. What's proved is that this text is given to the code that draws the handwriting. That it shows on the scan is only tested.
- Asking changes nothing at all in the server.

**What's sent.** The datagrams that a turn hands to the socket for a reader are just its chosen tiles, once each and in that order, addressed to it. No other tile counts as sent. Each has its ticket, the pixels of the page that the ticket names, and the layout and checksum given above.

**Damage (6).** A datagram is acted on exactly when its checksum is right, it's laid out as a request, and its sender has an address. Its fields are then read as the table above has them.

**Strangers (7).**
- A request changes no reading but its own sender's, with that ticket. An open, or a refused view or clip, changes nothing at all.
- A reading only starts with a ticket that was sealed for that address, port and page in the last 30 seconds, and tiles only go to such readers. The seal's secret is 16 bytes from the system's random numbers.
- Besides tiles, a datagram gets one reply at most, which goes to its sender and is shorter than it was.
- Of the secret, a reply shows only a new ticket's seal, whether the request's ticket is good, and whether its reading has lapsed.
- Of other readers, a reply shows at most how many there are, in all and from each source, and whether they have left time for a clip.
- A view is only refused for the reasons above. Otherwise it takes effect, unless it's out of date.
- No more than 256 readings are open, or 32 from one source.
- Nothing that arrives can make the server panic.

**Lapses (8).**
- Tiles are only chosen for a reading whose newest ticket was sealed for its address and port under 60 seconds ago. That's by a fresh look at the clock in each reader's turn, and the tiles go to the socket before the next reader's turn.
- That ticket is the one it started with, until a renewal replaces it. A renewal does so exactly when its fresh ticket is newer, and was sealed for that sender and page under 30 seconds ago. It changes nothing else about any reading, and gets no reply.
- A turn leaves a lapsed reading just as it was.

The proofs stop at the socket, so they don't say that a datagram arrives, or in what order. They don't show that SipHash can't be forged, and they say nothing of memory or of how long anything takes, including what that could give away.

## What's only tested

Tests check the following, and no proof does.

- Rounds keep coming, and up to 256 waiting datagrams are handled, whole, before the next one.
- A reader on a lossy network ends up with the exact page, or all of each rectangle.
- Tiles off the screen don't count as visible, and distance from the center is measured correctly. Both are compared with a slow model that goes pixel by pixel.
- The retry time and the room in flight suit the link, so that views come in time and few tiles come twice (12). That's tried on simulated links of 64 kbit/s to 1 Gbit/s, with clips and without. Separate tests, with clips of every size and rate, show that a reader's own clips don't cost it its turns.
- An acknowledgment makes room in flight, spare time stops at 32 tiles, and a tile that has been overtaken is sent again early.
- The demo reader renews, outlasts an outage of half a minute (13) or a restart, repeats its clip, checks and saves the right picture, and prints the whole of the contents despite losses.
- Addresses are grouped into sources, and each source is charged for its turns and its checksums. Its readers take turns at its share, so that none is starved of tiles or of answers to its clips, and a rectangle of 1000 by 210 is saved in time (14).
- Each page's number gets the right scan and heading, and a register starts in the time given above.

The options, and the arithmetic that draws the pages, are checked as the program runs, before the server listens.

The scripts in test/ run the built server with 256 readers, greedy neighbors at the same address and at another, a flood of clips, the largest page and the largest clips. They time a view while its reader drags a clip, and the start of registers of every shape. They also run the demo reader with rectangles, through outages and restarts, into refusals, and for the contents of up to 1,000 pages.

The scripts in slow/ take about two minutes each, so they're run by hand. real_links.py has the demo reader renew, and save pages and a line over delayed and slow links. long_waits.py has it outlast losses and outages at 64 kbit/s, and give up on a link that never comes back.
