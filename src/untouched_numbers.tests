// Checks that the lines which an edit does rewrite keep their units, their notation and the
// spelling of each number that didn't have to change.
import random
import ./drawn_edits { each_edit, parent_of, pose_of }
import ./drawn_poses { draw_three_angles }
import ./drawn_rigs { ModelPart }
import ./lines { Line, Word }
import ./matrix { Matrix }
import ./rotation { Rotation }

const letters = ascii_set_where(c => c is 'a'..='z')

fn digits(word: Word) -> Str { word.text.trim_end_chars(letters) }

fn numbers(line: Line) -> List<Word> {
  line.words.filter(word => digits(word).to_float() is not none)
}

// Returns whether the lines differ only in digits, and only where those stand for another number.
fn differs_only_in_values(was: Line, now: Line) -> Bool {
  was.words.size == now.words.size and every at, word in was.words {
    other = now.words[at]
    word == other
      or (word.gap == other.gap
        and word.text[digits(word).size..] == other.text[digits(other).size..]
        and digits(word).to_float() is some(a)
        and digits(other).to_float() is some(b)
        and a != b)
  }
}

fn local_pose(parts: [ModelPart], path: [Text]) -> Matrix {
  pose_of(parts, parent_of(path)).inverse().times(pose_of(parts, path))
}

test "a rewritten line changes only the numbers that have to change" (seed: u64) {
  each_edit(seed, (model, before, made, after) => {
    (was, now) = (before.get(made.from).part, after.get(made.to).part)
    (had, needs) = (local_pose(model.parts, made.from), local_pose(made.expected, made.to))

    // A move lets a tenth of the tolerance pass, but a measurement may be copied digit for digit.
    is_move = made.measurement is none
    limit = if is_move { 0.099 * model.tolerance.distance } else { 1e-13 }
    is_still_right = [0, 1, 2].map(axis => (had.at(axis, 3) - needs.at(axis, 3)).abs() <= limit)
    if was.position is some(position) {
      line = (now.position else panic("no line is removed")).line
      expect differs_only_in_values(position.line, line)
      for axis, word in numbers(position.line) {
        if is_still_right[axis] { expect numbers(line)[axis] == word }
      }
    } else if is_move and not is_still_right.has(false) {
      expect now.position is none
    }

    if was.rotation is some(rotation) {
      expect differs_only_in_values(
        rotation.line,
        (now.rotation else panic("no line is removed")).line,
      )
    }

    if is_move and had.angle_to(needs) <= 1e-14 {
      expect now.rotation?.line.words == was.rotation?.line.words
    }
  })
}

test "if a change to one of three angles will do, the other two stay" (seed: u64) {
  var rng = random.new(seed)
  was = Line(draw_three_angles(edit rng).text)
  changed = numbers(was)[rng.below(3)]
  var wanted = copy was
  edit word = wanted.words.first_where(word => word == changed) else panic("it's one of the words")
  word.text = "{rng.normal() * 100.0}{changed.text[digits(changed).size..]}"

  now = Rotation.read(was).rewritten(Rotation.read(wanted).turn, F64(0.1).powi(rng.between(4, 10)))
  expect [0, 1, 2].count(at => numbers(now)[at] != numbers(was)[at]) <= 1
}
