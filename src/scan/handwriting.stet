// Writes text in a slanted, slightly unsteady hand.
import random
import shading { Vec2, vec2 }
import ./sheet { Pen, Sheet }

// `size` is the height of a capital, in the sheet's units.
pub data Hand { size: F32, slant: F32, shade: F32 }

// The strokes of a character, with spaces between them. A stroke is a curve through some points,
// each of two digits: how far to the right it is, and how far up. Letters stand on 3, small ones
// reach 6, and capitals reach 9.
table strokes(character: Char) -> Str {
  'a'  => "3526150413233436 36344354"
  'b'  => "0417292808041323343526 263545"
  'c'  => "26160504132334"
  'd'  => "3526150413233439 39344354"
  'e'  => "041425261605041334"
  'f'  => "04172928181310010314 0535"
  'g'  => "3526150413233436 36312010113344"
  'h'  => "041729281813 14263635334354"
  'i'  => "0416 16142334 1818"
  'k'  => "041729281813 14263624 243344"
  'l'  => "0416282919172334"
  'm'  => "051613 14263533 344655536374"
  'n'  => "051613 142635334354"
  'o'  => "26150413233435264555"
  'p'  => "0416 1610 152636352313 2344"
  'r'  => "0416 1613 14152636"
  's'  => "0416 1625241303 1334"
  't'  => "0416 18142334 0636"
  'u'  => "0416 1614233436 36344354"
  'v'  => "061513 13243645"
  'w'  => "0604132426 2624334446 4655"
  'y'  => "0416 1614233436 36312010113344"
  'A'  => "03142759 5955536374 2565"
  'B'  => "292613 08294958473626 36554423"
  'C'  => "5849281604234354"
  'D'  => "292613 08295866543303"
  'E'  => "48392818173626 2615042344"
  'F'  => "0819395969 39362303 2656"
  'G'  => "5849281604234456 565243 3666"
  'H'  => "0819 191613 595653 0666"
  'J'  => "18294948 49443110113455"
  'K'  => "0819 191613 593716 26344364"
  'L'  => "48392826140304 04234354"
  'M'  => "03141729 2943 4369 69647384"
  'N'  => "03141719 1953 535769"
  'O'  => "3918051333556849384767"
  'P'  => "292613 082949584626"
  'Q'  => "39180513335568493938 244262"
  'R'  => "292613 082949584626 36445364"
  'S'  => "58492928364534231304"
  'T'  => "0819395969 39362313"
  'W'  => "09181613 1338 3843 436779"
  '0'  => "291805132335382919"
  '1'  => "0719 1913"
  '2'  => "081929383603 0333"
  '3'  => "0819293816 163534231304"
  '4'  => "2905 0545 3933"
  '5'  => "3909 0906 06263534231304"
  '6'  => "3918051323342615"
  '7'  => "0939 392613"
  '8'  => "3829181735342313043738"
  '9'  => "3829180716273839 393523"
  '&'  => "53261829383705041323445566"
  ','  => "1302"
  '.'  => "0303"
  else => ""
}

// `start` is the left end of the line that the letters stand on.
pub fn write(edit sheet: Sheet, hand: Hand, start: Vec2, text: Str, edit rng: random.Rng) {
  step = hand.size / 6
  var origin = start
  for character in text.chars {
    pen = Pen { radius: step * (0.26 + 0.04 * wobble(edit rng)), shade: hand.shade }
    var width: F32 = if character == ' ' { 4 } else { 1 }
    for stroke in strokes(character).words() {
      var points = List<Vec2>()
      for digits in stroke.bytes.chunks(2) {
        (across, up) = (F32(digits[0] - '0'), F32(digits[1] - '0') - 3)
        width = max(width, across)
        shake = vec2(wobble(edit rng), wobble(edit rng)).scale(0.12)
        points.push(origin + (vec2(across + hand.slant * up, -up) + shake).scale(step))
      }

      draw_curve(edit sheet, pen, points)
    }

    // A small letter runs on into the next, but anything else stands a little apart.
    gap: F32 = if character is 'a'..='z' { 0.1 } else { 1 }
    origin += vec2(width + gap, 0.1 * wobble(edit rng)).scale(step)
  }
}

// From -1 to 1.
fn wobble(edit rng: random.Rng) -> F32 { F32(rng.between(-100, 100)) / 100 }

// Draws a Catmull-Rom spline. As with a real nib, the line is thicker where it runs downward.
fn draw_curve(edit sheet: Sheet, pen: Pen, points: [Vec2]) {
  pieces = 6
  var from = points[0]
  for i in 1..points.size {
    (a, b) = (points[i - 1], points[i])
    leaving = (b - points[max(i - 2, 0)]).scale(0.5)
    arriving = (points[min(i + 1, points.size - 1)] - a).scale(0.5)
    for piece in 1..=pieces {
      t = F32(piece) / F32(pieces)
      bend = (leaving.scale(1 - t) - arriving.scale(t)).scale(t * (1 - t))
      to = a.mix(b, t * t * (3 - 2 * t)) + bend
      pressure = 0.85 + 0.3 * (to - from).normalize_or_zero().y
      sheet.line(Pen { ..pen, radius: pen.radius * pressure }, from, to)
      from = to
    }
  }
}
