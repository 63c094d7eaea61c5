// Makes each kind of edit to a vehicle's text alone, whose numbers and assemblies needn't be real.
import ../description { Description }
import ../header { split_path }
import ../lines { Line }
import ../outline { Block }
import ./clippings { move_block }
import ./layout { Layout }
import ./overrides { change_at }
import ./statements { clear_pose, set_statement }

pub fn edited(source: Str, path: Str, change: fn(Layout, edit Block)) -> Text {
  var vehicle = copy Description.read(source).vehicle.block
  layout = Layout.of(vehicle)
  change_at(
    layout,
    edit vehicle,
    path.words().map(name => copy name),
    (edit block) => change(layout, edit block),
  )
  vehicle.text()
}

pub fn with_statement(source: Str, path: Str, statement: Str) -> Text {
  edited(source, path, (layout, edit block) => set_statement(layout, edit block, Line(statement)))
}

pub fn moved(source: Str, from: Str, to: Str) -> Text {
  edited(source, "", (layout, edit vehicle) => {
    parent = split_path(to).filter(name => name != "")
    move_block(layout, edit vehicle, split_path(from), parent, _ => {})
  })
}

// Clears the pose of a/b, in an instance that has just these lines. Here [ and ] stand for braces,
// and each | is a line break, so that blank lines and indents are as they're written.
pub fn cleared(lines: Str) -> Text {
  (start, end) = ("vehicle v \{\n m a uses p \{\n", " }\n}")
  source = start + lines.replace("[", "\{").replace("]", "}").replace("|", "\n") + end
  text = edited(source, "", (layout, edit vehicle) => clear_pose(layout, edit vehicle, ["a", "b"]))
  text.trim_prefix(start).trim_suffix(end).replace("\{", "[").replace("}", "]").replace("\n", "|")
}

// Returns a vehicle with these lines, which are written as for `cleared`.
pub fn vehicle_with(lines: Str) -> Text {
  "vehicle v [|{lines}|]".replace("[", "\{").replace("]", "}").replace("|", "\n")
}
