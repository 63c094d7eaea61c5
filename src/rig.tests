import ./geometry { Vector }
import ./helpers { source_of }
import ./lines { Mistake }

fn rig_of(short: Str) -> Rig { Rig.read(source_of(short)) }

fn Rig.is_at(self, part: Str, reference: Str, x: F64, y: F64, z: F64) -> Bool {
  (@relative_pose(@find(part), @find(reference)).at - Vector { x, y, z }).length() < 1e-12
}

const van = """
  vehicle van [
    mount roof [ position 1 0 2 m; rotation rpy 0 0 90 deg; scanner laser [ position 50 0 0 cm ] ]
    mount bumper [ position 3 0 0 m; scanner laser []; camera van [] ]
  ]
  """

test "a part's place follows from those of its ancestors" {
  rig = rig_of(van)
  expect rig.is_at("roof/laser", "van", 1.0, 0.5, 2.0)
  expect rig.is_at("roof/laser", "bumper/laser", -2.0, 0.5, 2.0)
  expect rig.is_at("bumper/laser", "roof/laser", -0.5, -2.0, -2.0)
}

test "a part is found by a unique end of its path" {
  rig = rig_of(van)
  expect rig.find("roof") == ["van", "roof"]
  expect rig.find("van") == ["van"]
  expect rig.find("bumper/van") == ["van", "bumper", "van"]
  expect rig.find("laser") fails :ambiguous(_, [_, _])
  expect rig.find(each("", "oof", "van/laser", "roof/")) fails :unknown(_)
}

test "mistakes in a vehicle" {
  (body, line_number, message) = each(
    ("mount a []; scanner a []", 4, "there's already a part named a here"),
    ("position 0 0 0 m", 2, "only a part can have a position"),
    ("mount a [ position 0 0 0 m; position 0 0 0 m ]", 4, "the position is given twice"),
    ("assembly a []", 2, `"assembly" can't open a block here`),
    ("mount a/b []", 2, `"a/b" isn't a name: use ASCII letters, digits, _, . and inner dashes`),
    ("mount a", 2, `expected a position, a rotation or a part's block, but found "mount"`),
  )

  expect rig_of("vehicle van [ {body} ]") fails Mistake { line_number, message }
}
