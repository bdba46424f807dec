// What's in each tile (rule 5).
import server/scenarios
import ../caller { Piece }
import ../layout { Tile }
import ../scan/register
import ./scene { small_register, visit, whole_page, with_server }

with scenarios

// A pixel of any level of a page, worked out from the scan's pixels as README.md describes.
fn expected_pixel(scan: [u8], level: Int, x: Int, y: Int) -> Int {
  if level == 0 { return scan[y * 200 + x] }
  (width, height) = (200.ceil_div(1 << (level - 1)), 150.ceil_div(1 << (level - 1)))
  sum = [(0, 0), (1, 0), (0, 1), (1, 1)].sum(((dx, dy)) => {
    expected_pixel(scan, level - 1, min(2 * x + dx, width - 1), min(2 * y + dy, height - 1))
  })

  (sum + 2) / 4
}

fn expected_piece(scan: [u8], tile: Tile) -> Piece {
  (left, top) = (tile.column * 32, tile.row * 32)
  width = min(32, 200.ceil_div(1 << tile.level) - left)
  height = min(32, 150.ceil_div(1 << tile.level) - top)
  pixels = List.filled_by(width * height, i => {
    u8(expected_pixel(scan, tile.level, left + i % width, top + i / width))
  })

  Piece { tile, width, pixels }
}

test "every tile of every level arrives with its own size and pixels" {
  page: u16 = each(1, 2)
  scan = register.scan(page, 200, 150).pixels
  with_server(small_register, () => {
    ann = visit(page)
    ann.send(caller.view(ann.ticket, 1, whole_page))
    pieces = ann.burst()
    expect Set.of(pieces.map(piece => piece.tile)).size == 1 + 2 * 2 + 4 * 3 + 7 * 5
    for piece in pieces { expect piece == expected_piece(scan, piece.tile) }
  })
}
