// Makes up the scans of a register of baptisms.
import random
import shading { vec2 }
import ../image { Image }
import ../layout { Side }
import ./sheet { Pen, Sheet }

const entries_per_page = 26
const first_rule: F32 = 104
const line_height: F32 = 22
const ruling = Pen { radius: 0.3, shade: 140 }
const column_edges: [F32; 7] = [36, 108, 196, 470, 606, 858, 964]

// The same page at the same size always comes out the same.
pub fn scan(page: u16, width: Side, height: Side) -> Image {
  var rng = random.new(page)
  var sheet = Sheet.blank(width, height, edit rng)
  draw_rules(edit sheet)
  take sheet.image
}

fn rule_height(line: Int) -> F32 { first_rule + F32(line) * line_height }

fn draw_rules(edit sheet: Sheet) {
  (left, right) = (column_edges[0], column_edges[6])
  for line in -1..=entries_per_page {
    sheet.line(ruling, vec2(left, rule_height(line)), vec2(right, rule_height(line)))
  }

  for x in column_edges {
    sheet.line(ruling, vec2(x, rule_height(-1)), vec2(x, rule_height(entries_per_page)))
  }
}
