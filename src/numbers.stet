// Reads the numbers on a line, with their units.
import math { pi }
import ./lines { Line }

pub type Dimension = length | angle

// `scale` is the unit's size in meters or radians.
pub table Unit | symbol: Str | dimension: Dimension | scale: F64 {
  meter        | "m"         | :length              | 1.0
  centimeter   | "cm"        | :length              | 0.01
  millimeter   | "mm"        | :length              | 0.001
  micrometer   | "um"        | :length              | 0.000001
  inch         | "in"        | :length              | 0.0254
  foot         | "ft"        | :length              | 0.3048
  degree       | "deg"       | :angle               | pi / 180.0
  radian       | "rad"       | :angle               | 1.0
  milliradian  | "mrad"      | :angle               | 0.001
}

pub data UnknownUnit { message: Text }

pub fn Dimension.unit(self, symbol: Str) -> Unit {
  units = Unit.all.filter(unit => unit.dimension == self)
  units.first_where(unit => unit.symbol == symbol) else {
    choices = units.map(unit => unit.symbol).join(", ")
    fail UnknownUnit { message: "\"{symbol}\" isn't a unit of {@name} ({choices})" }
  }
}

// Up to this many meters or radians, a float's rounding is well under the finest tolerance. Far
// beyond it, a part could move by a visible amount and still compare as equal.
const max_value = 1_000_000.0

pub data Number {
  word: Size,  // Its position among the line's words.
  value: F64,  // In meters or radians, if it has a unit.
  scale: F64,  // The size of the unit that it's written in, or 1.
}

// Returns whether rounding `exact` to some count of places, in this number's unit, gives it.
pub fn Number.is_rounded_from(self, exact: F64) -> Bool {
  any places in 0..=15 { (exact / @scale).round_to(places) * @scale == @value }
}

const letters = ascii_set_where(c => c is 'a'..='z' | 'A'..='Z')

// Splits a word such as "1.5mm" into its number and its unit, which may be empty.
fn split_unit(word: Str) -> (Str, Str) {
  var end = word.size
  while end > 0 and letters.has(word[end - 1]) { end -= 1 }
  (word[..end], word[end..])
}

// A position among a line's words.
pub type Reader { line: read Line, at: Size }

pub fn Reader.after_keyword(line: Line) -> Reader { Reader { line, at: 1 } }

fn Reader.expected(self, what: Str) -> lines.Mistake {
  found = if @line.word(@at) is some(word) { "\"{word}\"" } else { "the end of the line" }
  @line.mistake("expected {what}, but found {found}")
}

// Reads a word that `find` knows. `what` names such words, for the message if it's another.
pub fn Reader.choice<T>(edit self, what: Str, find: fn(Str) -> T?) -> T {
  word = @line.word(@at) else fail @expected(what)
  choice = find(word) else fail @expected(what)
  @at += 1
  choice
}

pub fn Reader.end(self) {
  if @at < @line.words.size { fail @expected("the end of the line") }
}

// A number whose unit hasn't been applied yet.
data Written { word: Size, amount: F64, symbol: Text? }

fn Reader.written(edit self) -> Written {
  word = @at
  (digits, joined_symbol) = split_unit(@line.word(word) else fail @expected("a number"))
  amount = digits.to_float() else fail @expected("a number")
  @at += 1
  if not joined_symbol.is_empty() { return Written { word, amount, symbol: joined_symbol } }
  if @line.word(@at) is some(symbol) and split_unit(symbol).0.is_empty() {
    @at += 1
    return Written { word, amount, symbol }
  }

  Written { word, amount, symbol: none }
}

fn Reader.scaled(self, written: Written, scale: F64) -> Number {
  value = written.amount * scale
  if not (value.abs() <= max_value) {
    fail @line.mistake("{@line.words[written.word].text} is too large")
  }

  Number { word: written.word, value, scale }
}

// Reads numbers that have no unit.
pub fn Reader.plain(edit self, count: Size) -> List<Number> {
  var numbers = List<Number>()
  for _ in 0..count {
    written = @written()
    if written.symbol is some(symbol) {
      fail @line.mistake("expected a number with no unit, but found \"{symbol}\"")
    }

    numbers.push(@scaled(written, 1.0))
  }

  numbers
}

// Reads numbers that each have a unit, or that share one at the end.
pub fn Reader.measures(edit self, count: Size, dimension: Dimension) -> List<Number> {
  require count > 0

  var all = List<Written>()
  for _ in 0..count { all.push(@written()) }

  shares_unit = all[..count - 1].all(written => written.symbol is none)
  var numbers = List<Number>()
  for at, written in all {
    symbol = all[if shares_unit { count - 1 } else { at }].symbol else fail @line.mistake(
      "a unit is missing: write one after each number, or one after them all"
    )

    unit = dimension.unit(symbol) catch e { fail @line.mistake(e.message) }
    numbers.push(@scaled(written, unit.scale))
  }

  numbers
}

// Returns a short spelling that's within `slack` of the amount. Only a spelling that the amount
// very nearly equals may use all of the slack, and any other gets a quarter of it. That leaves room
// for a later edit to recognize a round number through this one's rounding, as when a part is moved
// back.
fn spell(amount: F64, slack: F64) -> Text {
  for places in 0..=17 {
    text = amount.to_fixed(places)
    rounded = text.to_float() else panic("to_fixed writes a number")
    error = (rounded - amount).abs()
    is_nearly_round = error <= F64(0.1).powi(places + 2)
    if error <= slack / 4.0 or (error <= slack and is_nearly_round) {
      return if rounded == 0.0 { "0" } else { text }
    }
  }

  amount.without_exponent()
}

// Replaces a number's digits, and keeps any unit that's joined to them.
fn set_digits(edit line: Line, number: Number, digits: Str) {
  edit word = line.words[number.word]
  word.text = "{digits}{split_unit(word.text).1}"
}

// Gives the line's numbers new values, each in the unit that it had. A number that's already within
// `slack` of its new value is left as it's spelled.
pub fn rewrite(take line: Line, numbers: [Number], values: [F64], slack: F64) -> Line {
  require values.size == numbers.size

  claim result.indent == (old line).indent and result.tail == (old line).tail
  claim result.words.size == (old line).words.size
  claim every position, word in (old line).words {
    is_still_right = every at, number in numbers {
      if number.word == position { (values[at] - number.value).abs() <= slack }
    }

    if is_still_right { result.words[position] == word }
  }

  for at, number in numbers {
    if (values[at] - number.value).abs() <= slack { continue }
    set_digits(edit line, number, spell(values[at] / number.scale, slack / number.scale))
  }

  line
}

// Gives the line's numbers the exact digits of another line's, except where they're already equal.
// Returns none if the two don't use the same units.
pub fn transcribe(take line: Line, numbers: [Number], other: Line, others: [Number]) -> Line? {
  require others.size == numbers.size

  claim if result is some(copied) {
    copied.words.size == (old line).words.size and every position, word in (old line).words {
      is_equal = every at, number in numbers {
        if number.word == position { others[at].value == number.value }
      }

      if is_equal { copied.words[position] == word }
    }
  }

  // Digits are never copied from one unit to another.
  claim (result is not none) == every at, number in numbers { others[at].scale == number.scale }

  for at, number in numbers {
    if others[at].scale != number.scale { return none }
    if others[at].value == number.value { continue }
    set_digits(edit line, number, split_unit(other.words[others[at].word].text).0)
  }

  line
}
