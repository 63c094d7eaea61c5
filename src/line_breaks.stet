// Refuses line breaks other than LF and CR LF. An editor may start a new line at one, so what looks
// like a statement could be part of a comment.
import ./lines { Mistake }

type BadBreak =
  | lone_cr  // A CR that no LF directly follows.
  | unicode  // U+0085, U+2028 or U+2029, in UTF-8.

spec fn BadBreak.starts_at(self, source: [u8], at: Int) -> Bool {
  (first, second, third) = (source.get(at), source.get(at + 1), source.get(at + 2))
  match self {
    :lone_cr => first == '\r' and second != '\n'
    :unicode => (first == 0xc2 and second == 0x85)
      or (first == 0xe2 and second == 0x80 and (third == 0xa8 or third == 0xa9))
  }
}

spec fn BadBreak.is_in(self, source: [u8]) -> Bool {
  any at in 0..source.size { @starts_at(source, at) }
}

pub spec fn has_bad_break(source: [u8]) -> Bool {
  BadBreak.lone_cr.is_in(source) or BadBreak.unicode.is_in(source)
}

// The mistake is on the line of the first lone CR, or if there's none, of the first Unicode line
// break. Lines are counted by their LFs.
pub spec fn names_bad_break(mistake: Mistake, source: [u8]) -> Bool {
  kind: BadBreak = if BadBreak.lone_cr.is_in(source) { :lone_cr } else { :unicode }
  any at in 0..source.size {
    kind.starts_at(source, at)
      and mistake.line_number == source[..at].count(byte => byte == '\n') + 1
      and every earlier in 0..at { not kind.starts_at(source, earlier) }
  }
}

fn bad_line_break(source: [u8], at: Size, what: Str) -> Mistake {
  Mistake {
    line_number: source[..at].count(byte => byte == '\n') + 1,
    message: "there's {what}: a line has to end with LF or CR LF",
  }
}

// Returns the name of the Unicode line break that `rest` starts with, if it does.
fn unicode_break_name(rest: [u8]) -> Str? {
  match rest {
    [0xc2, 0x85, ..] => "U+0085"
    [0xe2, 0x80, 0xa8, ..] => "U+2028"
    [0xe2, 0x80, 0xa9, ..] => "U+2029"
    else => none
  }
}

pub fn check_line_breaks(source: [u8]) {
  claim fails == has_bad_break(source)
  claim if fails Mistake(mistake) { names_bad_break(mistake, source) }

  for at, byte in source {
    if byte == '\r' and source.get(at + 1) != '\n' { fail bad_line_break(source, at, "a lone CR") }
  }

  for at in 0..source.size {
    if unicode_break_name(source[at..]) is some(name) {
      fail bad_line_break(source, at, "a Unicode line break, {name}")
    }
  }
}
