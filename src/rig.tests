import ./geometry { Tolerance, Vector }
import ./helpers { source_of }
import ./lines { Mistake }

fn rig_of(short: Str) -> Rig { Rig.read(source_of(short)) }

fn Rig.is_at(self, part: Str, reference: Str, x: F64, y: F64, z: F64) -> Bool {
  (@relative_pose(@find(part), @find(reference)).at - Vector { x, y, z }).length() < 1e-12
}

const van = """
  vehicle van [
    mount roof [ position 1 0 2 m; rotation rpy 0 0 90 deg; scanner laser [ position 50 0 0 cm ] ]
    mount bumper [ position 3 0 0 m; scanner laser []; camera van [] ]
  ]
  """

test "a part's place follows from those of its ancestors" {
  rig = rig_of(van)
  expect rig.is_at("roof/laser", "van", 1.0, 0.5, 2.0)
  expect rig.is_at("roof/laser", "bumper/laser", -2.0, 0.5, 2.0)
  expect rig.is_at("bumper/laser", "roof/laser", -0.5, -2.0, -2.0)
}

test "a part is found by a unique end of its path" {
  rig = rig_of(van)
  expect rig.find("roof") == ["van", "roof"]
  expect rig.find("van") == ["van"]
  expect rig.find("bumper/van") == ["van", "bumper", "van"]
  expect rig.find("laser") fails :ambiguous(_, [_, _])
  expect rig.find(each("", "oof", "van/laser", "roof/")) fails :unknown(_)
}

test "a number's slack is a tenth of the tolerance, and an angle's is less only for its own arm" {
  rig = rig_of(
    "vehicle van [ m near [ position 0 5 0 m; m tip [ position 100 0 0 m ] ]; m far [ position 0 0 900 m ] ]"
  )
  (part, angle) = each(("near", 1e-6), ("tip", 1e-3), ("far", 1e-3))
  slack = rig.get(rig.find(part)).slack(Tolerance { distance: 0.001, angle: 0.01 })
  expect (slack.distance - 1e-4).abs() < 1e-18 and (slack.angle - angle).abs() < 1e-18
}

test "mistakes in a vehicle" {
  (body, line_number, message) = each(
    ("mount a []; scanner a []", 4, "there's already a part named a here"),
    ("position 0 0 0 m", 2, "only a part can have a position"),
    ("mount a [ position 0 0 0 m; position 0 0 0 m ]", 4, "the position is given twice"),
    ("assembly a []", 2, `"assembly" can't open a block here`),
    ("mount a/b []", 2, `"a/b" isn't a name: use ASCII letters, digits, _, . and inner dashes`),
    ("mount -a []", 2, `"-a" isn't a name: use ASCII letters, digits, _, . and inner dashes`),
    ("mount a b []", 2, `expected "KIND NAME {" or "KIND NAME uses ASSEMBLY {"`),
    ("omit a b", 2, `expected "omit NAME"`),
    ("mount a", 2, `expected position, rotation, omit or a block, but found "mount"`),
  )

  expect rig_of("vehicle van [ {body} ]") fails Mistake { line_number, message }
}

const pod = """
  assembly pod [
    bracket plate [
      position 0 0 1 m; rotation rpy 0 0 90 deg
      scanner laser [ position 2 0 0 m ]
    ]
  ]
  """

test "an override changes only what it names, and only in its own instance" {
  rig = rig_of(
    "{pod} vehicle van [ mount a uses pod [ override plate [ position 0 0 5 m ] ]; mount b uses pod [] ]"
  )
  expect rig.is_at("a/plate/laser", "van", 0.0, 2.0, 5.0)
  expect rig.is_at("b/plate/laser", "van", 0.0, 2.0, 1.0)
}

test "an assembly can use a later one, and the outermost override wins" {
  rig = rig_of("""
    vehicle van [
      mount top uses mast [ override head [ override plate [ position 0 0 7 m ] ] ]
    ]
    assembly mast [
      mount head uses pod [ override plate [ position 0 0 5 m; rotation rpy 0 0 180 deg ] ]
    ]
    {pod}
    """)

  expect rig.is_at("laser", "van", -2.0, 0.0, 7.0)
}

test "an instance can omit a part, add one, or use just what's on one part of an assembly" {
  rig = rig_of("""
    {pod}
    vehicle van [
      mount a uses pod [ override plate [ camera eye []; omit laser ] ]
      bracket spare uses pod/plate []
    ]
    """)

  expect rig.parts.keys().map(path => path.join("/")).join(" ")
    == "van van/a van/a/plate van/a/plate/eye van/spare van/spare/laser"
  expect rig.is_at("laser", "van", 2.0, 0.0, 0.0)
}

test "mistakes with assemblies" {
  (text, message) = each(
    ("assembly x [ mount a uses nothing [] ]", "there's no assembly named nothing"),
    ("assembly x [ mount a uses pod/laser [] ]", "there's no part pod/laser"),
    ("assembly x [ mount a uses x [] ]", "the assembly x contains itself"),
    ("assembly x [ m a uses y [] ] assembly y [ m b uses x [] ]", "the assembly x contains itself"),
    ("assembly pod []", "there's already an assembly named pod"),
    ("assembly x [ uses pod [] ]", `"uses" can't open a block here`),
    ("assembly x [ rotation rpy 0 0 0 deg ]", "only a part can have a rotation"),
    ("assembly x [ override a [] ]", "no assembly puts a part named a here"),
    ("assembly x [ mount a []; omit a ]", "no assembly puts a part named a here"),
    ("assembly x [ mount a []; override a [] ]", "a already has a block here"),
    ("assembly x [ m a uses pod [ m plate [] ] ]", "there's already a part named plate here"),
    ("assembly x [ override a uses pod [] ]", `expected "override NAME {"`),
  )

  expect rig_of("{pod} {text} vehicle van []") fails Mistake { message, .. }
}

test "assemblies count toward the limit on nesting, in whichever order they're defined" {
  var links = List.filled_by(1000, n => "assembly a{n} [ mount m uses a{n + 1} [] ]")
  if each(false, true) { links.reverse() }
  expect rig_of("{links.join(" ")} assembly a1000 [] vehicle van []") fails Mistake {
    message: "parts are nested more than 1000 deep",
    ..,
  }
}

test "the limit on nesting counts the vehicle, and is the same through an assembly" {
  kit = "assembly kit [ {"m a [ ".repeat(998)}{"]".repeat(998)} ]"
  expect rig_of("{kit} vehicle van [ m b uses kit [] ]").parts.size == 1000
  expect rig_of("{kit} vehicle van [ m c [ m b uses kit [] ] ]") fails Mistake {
    message: "parts are nested more than 1000 deep",
    ..,
  }
}
