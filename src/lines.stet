// Splits a description into lines and words, keeping every byte so that it can be printed again.

// A word, and the spaces before it.
pub data Word { gap: Text, text: Text }

pub data Line {
  number: Int,  // This counts from 1, and is 0 for a line that wasn't read from a file.
  indent: Text,
  words: List<Word>,
  tail: Text,  // All that follows the last word: spaces, a comment and the line break.
}

// Something wrong in a description.
pub data Mistake { line_number: Int, message: Text }

spec fn bytes_of(words: [Word]) -> [u8] { words.flat_map(word => word.gap.bytes + word.text.bytes) }

pub spec fn Line.bytes(self) -> [u8] { @indent.bytes + bytes_of(@words) + @tail.bytes }

const spaces = ascii_set(" \t")
const word_ends = ascii_set(" \t\{}")

// Returns the size of the word that `code` starts with. A brace is a word by itself.
fn word_size(code: Str) -> Size {
  match code.find_in(word_ends) {
    some(0) => 1
    some(end) => end
    none => code.size
  }
}

fn split_words(code: Str) -> List<Word> {
  claim bytes_of(result) == code.bytes

  var words = List<Word>(), at = 0
  while at < code.size {
    start = code.skip(at, spaces)
    end = start + word_size(code[start..])
    words.push(Word { gap: code[at..start], text: code[start..end] })
    at = end
  }

  words
}

pub fn Line.new(raw: Str, number: Int = 0) -> Line {
  claim result.bytes() == raw.bytes

  start = raw.skip(0, spaces)
  rest = raw[start..]
  end = rest[..rest.find_or_end('#')].trim_end().size
  Line { number, indent: raw[..start], words: split_words(rest[..end]), tail: rest[end..] }
}

pub fn Line.text(self) -> Text {
  claim result.bytes == @bytes()

  var text = copy @indent
  for word in @words {
    text.add(word.gap)
    text.add(word.text)
  }

  text + @tail
}

pub fn Line.word(self, at: Int) -> Str? { (try @words.get(at)).text }
pub fn Line.word_texts(self) -> List<Str> { @words.map(word => word.text[..]) }
pub fn Line.comment(self) -> Str? { @tail[try @tail.find('#')..].trim_end() }
pub fn Line.is_blank(self) -> Bool { @words.is_empty() and @comment() is none }
pub fn Line.is_comment(self) -> Bool { @words.is_empty() and @comment() is not none }
pub fn Line.mistake(self, message: Str) -> Mistake { Mistake { line_number: @number, message } }
