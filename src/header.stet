// The line that opens a part's block.
import ./lines { Line }

// The names of a part's ancestors from the top down, and then its own.
pub type PartPath = List<Text>

pub type Header =
  | part(kind: Text, name: Text, origin: PartPath?)  // `origin` is the path after "uses".
  | override(name: Text)

const name_bytes = ascii_set_where(c => c is 'a'..='z' | 'A'..='Z' | '0'..='9' | '_' | '-' | '.')

// A name can't start with a dash, which would make it an option on the command line.
pub fn is_name(word: Str) -> Bool {
  not word.is_empty() and word.skip(0, name_bytes) == word.size and not word.starts_with("-")
}

pub fn read_name(line: Line, word: Str) -> Text {
  if not is_name(word) {
    fail line.mistake("\"{word}\" isn't a name: use ASCII letters, digits, _, . and inner dashes")
  }

  word
}

pub fn split_path(text: Str) -> PartPath { text.split('/').map(name => copy name) }

// Returns whether `path` is that of `ancestor` itself, or of anything that's mounted on it.
pub fn is_within(path: [Text], ancestor: [Text]) -> Bool {
  path.size >= ancestor.size and path[..ancestor.size] == ancestor
}

fn read_kind(line: Line, word: Str) -> Text {
  if word is "vehicle" | "assembly" | "tolerance" | "position" | "rotation" | "omit" | "uses" {
    fail line.mistake("\"{word}\" can't open a block here")
  }

  read_name(line, word)
}

pub fn Header.read(line: Line) -> Header {
  match line.word_texts() {
    ["override", name, _] => :override(read_name(line, name))
    ["override", ..] => fail line.mistake(`expected "override NAME {"`)
    [kind, name, _] => :part(read_kind(line, kind), read_name(line, name), none)
    [kind, name, "uses", origin, _] =>
      :part(read_kind(line, kind), read_name(line, name), split_path(origin))
    else => fail line.mistake(`expected "KIND NAME {" or "KIND NAME uses ASSEMBLY {"`)
  }
}
