# Parish Register Tile Server

A UDP server that delivers huge scanned register pages as tiles. A reader says what it's looking at, and gets a rough picture and then detail from the center outward. When it pans or zooms, the new view goes first. Spare time completes the page for saving. The pages are made up: handwritten baptisms on stained paper, which come out the same at each start.

## Running it

    stet build
    tmp/main --listen 127.0.0.1:9000

Then, in another terminal, with Python 3.10 or later:

    python3 demo/reader.py 127.0.0.1:9000 1 tmp/page.png

`--pages`, `--width` and `--height` default to 4 pages of 9000 by 6500. There can be up to 1,000 pages of up to 32,768 pixels a side, and 2^30 pixels in all, which take 1.4 GB. SIGTERM or Ctrl-C stops the server.

## The protocol

Level 0 is the scan, with a byte for each pixel and 0 for black. Each level above has half the width and height, rounded up, and the top level is the first that fits in one tile. Tiles are 32 by 32, and are cut short at the right and bottom edges.

A datagram is one byte for its kind, then its fields, then a CRC-32 (zlib's) of all that, in at most 1,200 bytes. Numbers are big-endian, and their sizes in bytes are in brackets. The server ignores a datagram that's damaged or malformed.

| Kind | From the reader | Fields |
|-|-|-|
| 0x01 | open | page, counting from 1 (2), padding (41) |
| 0x02 | view | ticket (18), sequence (4), level (1), x (2), y (2), width (2), height (2) |
| 0x03 | acknowledge | ticket (18), and then for each tile: level (1), column (2), row (2) |
| 0x04 | close | ticket (18) |

| Kind | From the server | Fields |
|-|-|-|
| 0x81 | opened | ticket (18), number of pages (2), width (2), height (2), CRC-32 of the scan's pixels (4) |
| 0x82 | tile | ticket (18), level (1), column (2), row (2), width (2), height (2), pixels row by row |
| 0x83 | refused | reason (1), and the ticket (18) if it's a view that was refused |

1. Send **open** until it's answered. The ticket begins with the page's number, and works only from the same address and port.
2. Within 30 seconds, send a **view**. That's a screen of `width` by `height` pixels (1 to 8,192), showing `level`, and centered on the scan's pixel (`x`, `y`). Give each new view a higher `sequence`, and repeat the latest every second, in case it was lost. A tile is *visible* if it's on that screen, at that level or a coarser one.
3. **Acknowledge** each tile promptly and in the order of arrival, even one that you already have.
4. Once you have every tile of level 0, put them together, check the scan's CRC-32, and **close**.

The reasons for a refusal are 1, no such page; 2, a bad or expired ticket, so open the page again; 3, a view whose center, level or size is out of range; and 4, too many readers.

## What's proved

For one reader's session, whatever views, acknowledgments and losses it meets:
- No tile is chosen for sending before the coarser tile beneath it has been.
- No tile that's out of sight is chosen, even as a retry, while one in the latest view is unsent or known to be lost. Every pixel inside the screen's edges counts as in view.
- Of the visible tiles that are waiting, the coarsest is chosen, and of those the nearest to the center.
- Each time that tiles are chosen for a reader who was heard from in the last 5 seconds, any that has been in flight for a second is taken for lost. Choosing then goes on until there's no room in flight, or no visible tile and none of the finest is waiting.

And also:
- The finest tiles hold every pixel of the scan in its place, and nothing more, ragged edges included.
- Decoding and handling a request, and choosing and cutting tiles, can't panic, assuming that a UDP sender has an address.

## What's only tested

- That the chosen tiles reach the network in that order, with the right bytes, and that a reader on a lossy network ends up with the exact page.
- That tiles off the screen don't count as visible, and how distance from the center is measured. These are compared with a slow model that goes pixel by pixel.
- The pixels of the coarser levels, the checksums, tickets, early retries, timeouts, and the limits on each address.
- Drawing the pages, whose arithmetic is checked as it runs, before the server listens.

The scripts in test/ run the built server with 256 readers, a greedy neighbor, and the largest page.
