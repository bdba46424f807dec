test "every stroke is two or more points of two digits each" {
  for code in 0..128 {
    for stroke in strokes(Char(u8(code))).words() {
      expect stroke.size >= 4 and stroke.size % 2 == 0 and stroke.bytes.all(b => b.is_digit())
    }
  }
}

pub fn can_write(text: Str) -> Bool { text.char_list().all(c => c == ' ' or strokes(c) != "") }
