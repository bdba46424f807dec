// Makes up the scans of a register of baptisms.
import random
import shading { vec2 }
import ../image { Image }
import ../layout { Side }
import ./handwriting { Hand, write }
import ./sheet { Pen, Sheet }

const entries_per_page = 26
const first_rule: F32 = 104
const line_height: F32 = 22
const ruling = Pen { radius: 0.3, shade: 140 }
const column_edges: [F32; 7] = [36, 100, 184, 484, 580, 880, 964]
const column_names: List<Text> = ["Date", "Child", "Parents", "Townland", "Sponsors", "Priest"]

const months: List<Text> = [
  "Jan", "Feb", "Mar", "Apr", "May", "June", "July", "Aug", "Sept", "Oct", "Nov", "Dec",
]

const men: List<Text> = [
  "Patrick", "Michael", "John", "Thomas", "James", "Denis", "Owen", "Daniel", "Hugh", "William",
]

const women: List<Text> = [
  "Mary", "Bridget", "Catherine", "Honora", "Ellen", "Margaret", "Anne", "Judith", "Sarah",
]

const surnames: List<Text> = [
  "Murphy", "Kelly", "Walsh", "Sullivan", "Byrne", "Ryan", "Doyle", "Quinn", "Brennan", "Flynn",
  "Gallagher", "Lynch", "Nolan", "Hayes", "Tierney", "Costello",
]

const townlands: List<Text> = [
  "Ballybeg", "Knockroe", "Gortnagree", "Lisheen", "Derrymore", "Cloonagh", "Rathduff", "Tullaroe",
]

const priests: List<Text> = ["J. Moran", "T. Healy", "P. Devane"]

// The same page at the same size always comes out the same.
pub fn scan(page: u16, width: Side, height: Side) -> Image {
  // The heading that's written is the one that the contents list.
  claim write(text: heading(page)) called

  var rng = random.new(page)
  var sheet = Sheet.blank(width, height, edit rng)
  draw_rules(edit sheet)

  hand = Hand { size: 10, slant: F32(rng.between(25, 45)) / 100, shade: 35 }
  write(edit sheet, Hand { ..hand, size: 26 }, vec2(120, 62), heading(page), edit rng)
  write(edit sheet, hand, vec2(935, 44), "{page}", edit rng)
  write_line(edit sheet, hand, 0, column_names, edit rng)
  for line in 1..=entries_per_page {
    faded = Hand { ..hand, shade: hand.shade + F32(rng.below(60)) }
    write_line(edit sheet, faded, line, entry(line, edit rng), edit rng)
  }

  take sheet.image
}

// Each page is a year, and there's a new volume every fifty years.
pub fn heading(page: u16) -> Text { "Baptisms in the Parish of Kilcloonagh, {1830 + page % 50}" }

// Returns a text for each column.
fn entry(line: Int, edit rng: random.Rng) -> List<Text> {
  day = (line - 1) * 12 + rng.below(12)  // Every month has 28 days here.
  [
    "{day % 28 + 1} {months[day / 28]}",
    one_of(men + women, edit rng),
    couple(edit rng),
    one_of(townlands, edit rng),
    couple(edit rng),
    one_of(priests, edit rng),
  ]
}

fn couple(edit rng: random.Rng) -> Text {
  man = "{one_of(men, edit rng)} {one_of(surnames, edit rng)}"
  "{man} & {one_of(women, edit rng)} {one_of(surnames, edit rng)}"
}

fn one_of(names: [Text], edit rng: random.Rng) -> Text { names[rng.below(names.size)] }

fn write_line(edit sheet: Sheet, hand: Hand, line: Int, cells: [Text], edit rng: random.Rng) {
  for column, cell in cells {
    start = vec2(column_edges[column] + F32(rng.between(3, 8)), rule_height(line) - 4)
    write(edit sheet, hand, start, cell, edit rng)
  }
}

fn rule_height(line: Int) -> F32 { first_rule + F32(line) * line_height }

fn draw_rules(edit sheet: Sheet) {
  (left, right) = (column_edges[0], column_edges[6])
  for line in -1..=entries_per_page {
    sheet.line(ruling, vec2(left, rule_height(line)), vec2(right, rule_height(line)))
  }

  for x in column_edges {
    sheet.line(ruling, vec2(x, rule_height(-1)), vec2(x, rule_height(entries_per_page)))
  }
}
