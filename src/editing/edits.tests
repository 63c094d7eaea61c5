// Makes each kind of edit to a vehicle's text alone, whose numbers and assemblies needn't be real.
import ../description { Description }
import ../header { split_path }
import ../helpers { source_of }
import ../lines { Line }
import ../outline { Block }
import ./clippings { move_block }
import ./layout { Layout }
import ./overrides { change_at }
import ./statements { clear_pose, set_statement }

pub fn edited(source: Str, path: Str, change: fn(Layout, edit Block)) -> Text {
  var vehicle = copy Description.read(source).vehicle.block
  layout = Layout.of(vehicle)
  change_at(
    layout,
    edit vehicle,
    path.words().map(name => copy name),
    (edit block) => change(layout, edit block),
  )
  vehicle.text()
}

pub fn with_statement(source: Str, path: Str, statement: Str) -> Text {
  edited(source, path, (layout, edit block) => set_statement(layout, edit block, Line(statement)))
}

pub fn moved(source: Str, from: Str, to: Str) -> Text {
  edited(source, "", (layout, edit vehicle) => {
    parent = split_path(to).filter(name => name != "")
    move_block(layout, edit vehicle, split_path(from), parent, _ => {})
  })
}

// Moves a part of a vehicle that has just the lines `before`, which are written as for `source_of`.
pub fn expect_moved(before: Str, from: Str, to: Str, after: Str) {
  expect moved(source_of("vehicle v [|{before}|]"), from, to) == source_of("vehicle v [|{after}|]")
}

// Clears the pose of b, in an instance that has just the lines `before`. Each of them ends with
// a |.
pub fn expect_cleared(before: Str, after: Str) {
  source = source_of("vehicle v [| m a uses p [|{before} ]|]")
  text = edited(source, "", (layout, edit vehicle) => clear_pose(layout, edit vehicle, ["a", "b"]))
  expect text == source_of("vehicle v [| m a uses p [|{after} ]|]")
}
