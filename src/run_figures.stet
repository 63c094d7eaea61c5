// A run's report and its limit. Both go by how far it shifts and turns each part on the vehicle.
import ./geometry { Pose, angle_between }
import ./refusal { RefusedLine }
import ./rig { Rig }
import ./runs { Limit }

// A part's figures, rounded as they're printed.
data Figures { millimeters: F64, degrees: F64 }

// The first rounding drops a float's error, which would otherwise decide which way a half goes.
fn to_three_places(amount: F64) -> F64 { (amount * 1000.0).round_to(6).round() / 1000.0 }

fn Figures.between(was: Pose, now: Pose) -> Figures {
  Figures {
    millimeters: to_three_places((now.at - was.at).length() * 1000.0),
    degrees: to_three_places(angle_between(was.turn, now.turn).to_degrees()),
  }
}

fn Figures.text(self) -> Text { "{@millimeters.to_fixed(3)} mm {@degrees.to_fixed(3)} deg" }

// The factor lets a figure equal a limit that's written in any unit, however that rounds.
fn exceeds(figure: F64, most: F64) -> Bool { figure > most * (1.0 + 1e-14) }

fn Figures.is_over(self, limit: Limit) -> Bool {
  exceeds(@millimeters, limit.most.distance * 1000.0)
    or exceeds(@degrees, limit.most.angle.to_degrees())
}

pub fn report(before: Rig, after: Rig, limit: Limit?) -> Text {
  var text = ""
  for path, was in before.parts {
    figures = Figures.between(was.on_vehicle, after.get(path).on_vehicle)
    if figures.millimeters == 0.0 and figures.degrees == 0.0 { continue }
    mark = if limit is some(given) and figures.is_over(given) { " over the limit" } else { "" }
    text.add("{path.join("/")} {figures.text()}{mark}\n")
  }

  if text.is_empty() { "nothing moves\n" } else { text }
}

pub spec fn keeps_limit(before: Rig, after: Rig, limit: Limit) -> Bool {
  every path, was in before.parts {
    after.parts.get(path) is some(now)
      and not Figures.between(was.on_vehicle, now.on_vehicle).is_over(limit)
  }
}

// Refuses the run by the first part that's over the limit.
pub fn check_limit(before: Rig, after: Rig, limit: Limit) {
  claim succeeds == keeps_limit(before, after, limit)

  for path, was in before.parts {
    figures = Figures.between(was.on_vehicle, after.get(path).on_vehicle)
    if figures.is_over(limit) {
      message = "a part would be over the limit: {path.join("/")} {figures.text()}"
      fail RefusedLine { line_number: limit.line_number, message }
    }
  }
}
