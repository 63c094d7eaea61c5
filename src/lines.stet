// Splits a description into lines and words, keeping every byte so that it can be printed again.

// A word, and the spaces before it.
pub data Word { gap: Text, text: Text }

pub data Line {
  number: Int,  // This counts from 1, and is 0 for a line that wasn't read from a file.
  indent: Text,
  words: List<Word>,
  tail: Text,  // All that follows the last word: spaces, a comment and the line break.
}

// Something wrong in a description.
pub data Mistake { line_number: Int, message: Text }

spec fn bytes_of(words: [Word]) -> [u8] { words.flat_map(word => word.gap.bytes + word.text.bytes) }

pub spec fn Line.bytes(self) -> [u8] { @indent.bytes + bytes_of(@words) + @tail.bytes }

spec fn is_lone_cr(source: [u8], at: Int) -> Bool {
  source.get(at) == '\r' and source.get(at + 1) != '\n'
}

pub spec fn has_lone_cr(source: [u8]) -> Bool {
  any at in 0..source.size { is_lone_cr(source, at) }
}

// Lines are counted by their LFs.
pub spec fn Mistake.is_at_first_lone_cr(self, source: [u8]) -> Bool {
  any at in 0..source.size {
    is_lone_cr(source, at)
      and @line_number == source[..at].count(byte => byte == '\n') + 1
      and every earlier in 0..at { not is_lone_cr(source, earlier) }
  }
}

// U+0085, U+2028 or U+2029 starts at `at`, in UTF-8.
spec fn is_unicode_break(source: [u8], at: Int) -> Bool {
  (first, second, third) = (source.get(at), source.get(at + 1), source.get(at + 2))
  (first == 0xc2 and second == 0x85)
    or (first == 0xe2 and second == 0x80 and (third == 0xa8 or third == 0xa9))
}

pub spec fn has_unicode_break(source: [u8]) -> Bool {
  any at in 0..source.size { is_unicode_break(source, at) }
}

pub spec fn Mistake.is_at_first_unicode_break(self, source: [u8]) -> Bool {
  any at in 0..source.size {
    is_unicode_break(source, at)
      and @line_number == source[..at].count(byte => byte == '\n') + 1
      and every earlier in 0..at { not is_unicode_break(source, earlier) }
  }
}

fn bad_line_break(source: [u8], at: Size, what: Str) -> Mistake {
  Mistake {
    line_number: source[..at].count(byte => byte == '\n') + 1,
    message: "there's {what}: a line has to end with LF or CR LF",
  }
}

// Returns the name of the Unicode line break that `rest` starts with, if it does.
fn unicode_break_name(rest: [u8]) -> Str? {
  match rest {
    [0xc2, 0x85, ..] => "U+0085"
    [0xe2, 0x80, 0xa8, ..] => "U+2028"
    [0xe2, 0x80, 0xa9, ..] => "U+2029"
    else => none
  }
}

// An editor may start a new line at a CR with no LF, or at a Unicode line break, so what looks like
// a statement could be part of a comment.
pub fn check_line_breaks(source: [u8]) {
  claim fails == (has_lone_cr(source) or has_unicode_break(source))
  claim if fails Mistake(mistake) {
    if has_lone_cr(source) {
      mistake.is_at_first_lone_cr(source)
    } else {
      mistake.is_at_first_unicode_break(source)
    }
  }

  for at, byte in source {
    if byte == '\r' and source.get(at + 1) != '\n' { fail bad_line_break(source, at, "a lone CR") }
  }

  for at in 0..source.size {
    if unicode_break_name(source[at..]) is some(name) {
      fail bad_line_break(source, at, "a Unicode line break, {name}")
    }
  }
}

const spaces = ascii_set(" \t")
const word_ends = ascii_set(" \t\{}")

// Returns the size of the word that `code` starts with. A brace is a word by itself.
fn word_size(code: Str) -> Size {
  match code.find_in(word_ends) {
    some(0) => 1
    some(end) => end
    none => code.size
  }
}

fn split_words(code: Str) -> List<Word> {
  claim bytes_of(result) == code.bytes

  var words = List<Word>(), at = 0
  while at < code.size {
    start = code.skip(at, spaces)
    end = start + word_size(code[start..])
    words.push(Word { gap: code[at..start], text: code[start..end] })
    at = end
  }

  words
}

pub fn Line.new(raw: Str, number: Int = 0) -> Line {
  claim result.bytes() == raw.bytes

  start = raw.skip(0, spaces)
  rest = raw[start..]
  end = rest[..rest.find_or_end('#')].trim_end().size
  Line { number, indent: raw[..start], words: split_words(rest[..end]), tail: rest[end..] }
}

pub fn Line.text(self) -> Text {
  claim result.bytes == @bytes()

  var text = copy @indent
  for word in @words {
    text.add(word.gap)
    text.add(word.text)
  }

  text + @tail
}

pub fn Line.word(self, at: Int) -> Str? { (try @words.get(at)).text }
pub fn Line.word_texts(self) -> List<Str> { @words.map(word => word.text[..]) }
pub fn Line.comment(self) -> Str? { @tail[try @tail.find('#')..].trim_end() }
pub fn Line.is_blank(self) -> Bool { @words.is_empty() and @comment() is none }
pub fn Line.is_comment(self) -> Bool { @words.is_empty() and @comment() is not none }
pub fn Line.mistake(self, message: Str) -> Mistake { Mistake { line_number: @number, message } }
