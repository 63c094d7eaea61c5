import ./helpers { source_of }

const assemblies = """
  assembly pod [ m plate [ position 0 0 12 mm; s laser [ position 0 0 1.50 in ] ] ]
  assembly mast [ m head uses pod [ override plate [ position 0 0 15 mm ] ] ]
  """

fn van_with(parts: Str) -> Text { source_of("{assemblies} vehicle v [ {parts} ]") }

fn after_reset(source: Str, name: Str) -> Text {
  rig = Rig.read(source)
  reset(rig, rig.find(name))
}

fn height_on_parent(source: Str, name: Str) -> F64 {
  rig = Rig.read(source)
  rig.get(rig.find(name)).part.local_pose().at.z
}

test "a part follows a later change to its assembly, even if it was calibrated to the same" {
  calibrated =
    van_with("m a uses pod [ override plate [ override laser [ position 0 0 1.5 in ] ] ]")
  redrawn = after_reset(calibrated, "laser").replace("1.50 in", "1.75 in")
  expect height_on_parent(redrawn, "laser") == 1.75 * 0.0254
}

test "a part goes back to an override that's inside its assembly" {
  source = van_with("m a uses mast [ override head [ override plate [ position 0 0 9 mm ] ] ]")
  expect after_reset(source, "plate") == van_with("m a uses mast []")
  expect height_on_parent(after_reset(source, "plate"), "plate") == 0.015
}

test "a part that its assembly gives no pose goes back to having none" {
  source = van_with("m a uses mast [ override head [ position 0 0 9 mm ] ]")
  expect after_reset(source, "head") == van_with("m a uses mast []")
}

test "with no line to take out, even an empty override stays" {
  source =
    van_with(each("m a uses pod []", "m a uses pod [ override plate [ override laser [] ] ]"))
  expect after_reset(source, each("plate", "laser")) == source
}

test "the vehicle and each part that it declares are refused, with or without a pose" {
  source = van_with("""
    m a uses pod [ omit plate; m plate [ position 0 0 1 m ] ]
    m b uses pod [ override plate [ m tag uses pod [] ] ]
    m moved uses pod/plate [ position 0 0 1 m ]
    """)

  expect after_reset(source, "v") fails Refusal(:reset_of_vehicle)
  expect after_reset(source, each("a", "a/plate", "tag", "moved")) fails Refusal(:reset_of_declared)
}

test "a declared part stays when the last override in it goes" {
  tag = "m tag uses pod/plate [ override laser [ position 0 0 1 m ] ]"
  expect after_reset(van_with("m a uses pod [ override plate [ {tag} ] ]"), "tag/laser")
    == van_with("m a uses pod [ override plate [ m tag uses pod/plate [] ] ]")
}
