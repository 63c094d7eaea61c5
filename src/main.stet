// The `mounts` command. It reads one description and prints its answer, and never changes a file.
import cli
import io
import system
import ./applying { apply_run, report_run }
import ./calibrating { calibrate }
import ./calibration { Measurement }
import ./header { PartPath, is_name }
import ./line_breaks { check_line_breaks }
import ./lines { Line, Mistake }
import ./numbers { Dimension, UnknownUnit }
import ./ordering { Conflicts }
import ./position { Position }
import ./refusal { Refusal, RefusedLine, Unreadable }
import ./reparenting { move_part }
import ./report
import ./resetting { reset }
import ./rig { LookupError, Rig }
import ./rotation { Form, Rotation }
import ./runs { Run }

// Reads and edits a description of a vehicle's sensor mounts. FILE may be - for standard input.
// Name a part by its path, such as van/roof/laser, or by any end of it that's unique.
type Command =
  | list(file: cli.FileOrDash)                               // print every part's path
  | locate(file: cli.FileOrDash, part: Text, Locate)         // print a part's position and rotation
  | move(file: cli.FileOrDash, part: Text, Move)             // print the file with a new parent
  | calibrate(file: cli.FileOrDash, part: Text, Calibrate)   // print the file with a measured pose
  | apply(file: cli.FileOrDash, run: cli.FileOrDash, Apply)  // print the file with a run's poses
  | reset(file: cli.FileOrDash, part: Text)                  // print the file with a part as drawn

data Locate {
  relative_to: Text?,     // measure from this part, and not from the vehicle
  length: Text = "m",     // m, cm, mm, um, in or ft
  angle: Text = "deg",    // deg, rad or mrad
  notation: Form = :rpy,  // how to write the rotation
}

type Name = Text where is_name(it), "can only have ASCII letters, digits, _, . and inner dashes"

data Move {
  under: Text,      // the new parent
  new_name: Name?,  // what to call the part there
}

data Calibrate {
  position: Text?,     // such as "1.2 0 38.4 mm"
  rotation: Text?,     // such as "rpy 0 0.3 180 deg"
  relative_to: Text?,  // what it was measured from, if not its parent
} where position is not none or rotation is not none, "give --position, --rotation or both"

data Apply {
  report: Bool,  // print how far each part would move, and not the file
}

Command is cli.Cli
Apply is cli.Cli
Move is cli.Cli { under as "--under PARENT", new_name as "--as NAME" }
Calibrate is cli.Cli { relative_to as "--relative-to PART" }

Locate is cli.Cli {
  relative_to as "--relative-to PART",
  length as "--length UNIT",
  angle as "--angle UNIT",
  notation as "--notation"
}

type BadOption { name: Text, message: Text }
type BadFile { file: cli.FileOrDash, mistake: Mistake }
type TwoDashes {}

const refused = 1
const bad_input = 2
const lost_output = 3

fn as_text(bytes: [u8]) -> Str {
  bytes.utf8() else {
    check_line_breaks(bytes)  // A bad line break is reported ahead of any other mistake.
    at = bytes.split('\n').list().find_where(line => line.utf8() is none)
      else panic("a line break never splits a character")
    fail Mistake { line_number: at + 1, message: "the text isn't UTF-8" }
  }
}

fn read_file<T: Owned>(file: cli.FileOrDash, read: fn(Str) -> T fails Mistake) -> T {
  bytes = io.reader_or_stdin(file.path()).read_all()
  read(as_text(bytes)) catch mistake { fail BadFile { file, mistake } }
}

fn read_rig(file: cli.FileOrDash) -> Rig { read_file(file, Rig.read) }

fn answer_locate(rig: Rig, part: Str, options: Locate) -> Text {
  style = report.Style {
    length: Dimension.length.unit(options.length),
    angle: Dimension.angle.unit(options.angle),
    form: options.notation,
  }

  reference = if options.relative_to is some(name) { rig.find(name) } else { rig.vehicle_path() }
  report.locate(rig, rig.find(part), reference, style)
}

fn answer_move(rig: Rig, part: Str, options: Move) -> Text {
  path = rig.find(part)
  move_part(rig, path, rig.find(options.under), options.new_name else path[path.size - 1])
}

// Reads an option's value as the rest of the statement that has the same name.
fn read_option<T: Owned>(name: Str, value: Text?, read: fn(Line) -> T fails Mistake) -> T? {
  line = Line("{name} {try value}")
  read(line) catch mistake { fail BadOption { name, message: mistake.message } }
}

fn answer_calibrate(rig: Rig, part: Str, options: Calibrate) -> Text {
  measurement = Measurement {
    position: read_option("position", options.position, Position.read),
    rotation: read_option("rotation", options.rotation, Rotation.read),
  }

  reference: PartPath? = if options.relative_to is some(name) { rig.find(name) } else { none }
  calibrate(rig, rig.find(part), reference, measurement)
}

fn answer_apply(file: cli.FileOrDash, run_file: cli.FileOrDash, options: Apply) -> Text {
  if file.path() is none and run_file.path() is none { fail TwoDashes {} }
  rig = read_rig(file)
  run = read_file(run_file, Run.read)
  if options.report { report_run(rig, run) } else { apply_run(rig, run) }
}

fn answer_reset(rig: Rig, part: Str) -> Text { reset(rig, rig.find(part)) }

// Returns what to print on standard output.
fn answer(command: Command) -> Text {
  match command {
    :list(file) => report.list_parts(read_rig(file))
    :locate(file, part, options) => answer_locate(read_rig(file), part, options)
    :move(file, part, options) => answer_move(read_rig(file), part, options)
    :calibrate(file, part, options) => answer_calibrate(read_rig(file), part, options)
    :apply(file, run_file, options) => answer_apply(file, run_file, options)
    :reset(file, part) => answer_reset(read_rig(file), part)
  }
}

// Prints the message on standard error, with any control characters escaped, and returns the code.
fn stop(exit_code: u8, message: Str) -> u8 {
  io.report(exit_code, "mounts: {system.unquoted_line(message)}")
}

fn at_line(line_number: Int, message: Str) -> Text { "line {line_number}: {message}" }

fn name_of(file: cli.FileOrDash) -> Str {
  if file.path() is none { "standard input" } else { file.text() }
}

// `apply` reads two files, so its messages say which one they're about.
fn stop_at_mistake(command: Command, bad: BadFile) -> u8 {
  message = at_line(bad.mistake.line_number, bad.mistake.message)
  stop(
    bad_input,
    if command is :apply(_, _, _) { "{name_of(bad.file)}: {message}" } else { message },
  )
}

// What `apply` refuses is always its run.
fn refuse(command: Command, message: Str) -> u8 {
  :apply(_, run_file, _) = command else return stop(refused, message)
  stop(refused, "{name_of(run_file)}: {message}")
}

fn main() -> u8 {
  command = cli.read<Command>("mounts", reject_repeats: true) catch e { return cli.report(e) }
  output = answer(command) catch failure {
    return match failure {
      io.Error(error) => stop(bad_input, "{error}")
      TwoDashes(_) => stop(bad_input, "FILE and RUN can't both be standard input")
      UnknownUnit(unknown) => stop(bad_input, unknown.message)
      BadOption(option) => stop(bad_input, "--{option.name}: {option.message}")
      BadFile(bad) => stop_at_mistake(command, bad)
      LookupError(error) => refuse(command, error.message())
      Refusal(refusal) => refuse(command, refusal.message)
      RefusedLine(refusal) => refuse(command, at_line(refusal.line_number, refusal.message))
      Conflicts(conflicts) => refuse(command, conflicts.message())
      Unreadable(result) => refuse(command, result.message())
    }
  }

  io.with_stdout(print => print(output)) catch e {
    return stop(lost_output, "the output is incomplete: {e}")
  }

  0
}
