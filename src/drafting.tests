import ./helpers { source_of }

fn rig_with_left(body: Str) -> Rig {
  Rig.read(source_of("""
    assembly pod [ m plate [ position 0 0 1 m; s laser [ position 1 0 0 m ] ] ]
    vehicle v [ m left uses pod [ rotation rpy 1 2 3 deg; {body} ]; m right uses pod [] ]
    """))
}

test "a draft has the very poses that its lines would give a description" {
  statement = each("position 1 2 3 mm", "rotation rpy 10 20 30 deg")
  var draft = Draft.of(rig_with_left(""))
  draft.set_statement(["v", "left", "plate"], Line(statement))
  for path, placed in rig_with_left("override plate [ {statement} ]").parts {
    expect draft.get(path).on_vehicle == placed.on_vehicle
  }
}

test "a draft refuses a line that a description couldn't have" {
  var draft = Draft.of(rig_with_left(""))
  expect draft.set_statement(["v", "left"], Line("position 2e6 0 0 m")) fails Unreadable { .. }
}
