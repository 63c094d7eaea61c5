// Writes all of a run's measurements into a description, or none of them.
import ./calibration { Measurement, rounding_tolerance }
import ./carriers
import ./checks
import ./drafting { Draft }
import ./editing { Layout }
import ./geometry { Pose, Tolerance }
import ./lines { Line }
import ./ordering { in_order }
import ./outline { Block }
import ./refusal { Refusal }
import ./rig { Rig }
import ./steps { Step }

// The lines for a step's adjusted part, and the pose that they should give its measured part, along
// the reference's axes.
data Change { statements: List<Line>, expected: Pose }

fn statements_for(draft: Draft, step: Step, slack: Tolerance) -> List<Line> {
  if step.adjusted != step.part { return carriers.statements(draft, step, slack) }
  Step { position, rotation, reference, .. } = step
  calibration.statements(draft, step.part, Measurement { position, rotation, reference }, slack)
}

fn take_step(edit draft: Draft, step: Step, slack: Tolerance) -> Change {
  was = draft.relative_pose(step.part, step.reference)
  expected = Pose {
    at: step.position?.offset() else was.at,
    turn: step.rotation?.turn else was.turn,
  }

  statements = statements_for(draft, step, slack)
  for statement in statements {
    draft.set_statement(step.adjusted, statement) catch e { fail e.at(step.line_number) }
  }

  Change { statements, expected }
}

// Each try settles nearly all that the one before left, so only floats that are too coarse for the
// tolerance can use these up.
const max_tries = 50

// Returns each step's change, worked out from the rounded numbers of those before it.
//
// A later step can lengthen an earlier one's arm, or tip a number that was just on the edge of its
// slack. Applying the run again would then change that step's lines, so this starts over and gives
// it less slack.
fn plan(rig: Rig, steps: [Step]) -> List<Change> {
  tolerance = rounding_tolerance(rig.description.tolerance)
  var most_slack = steps.map(_ => tolerance), tries = 0
  loop {
    var draft = Draft.of(rig), changes = List<Change>()
    for at, step in steps {
      slack = draft.get(step.adjusted).slack(tolerance).finer(most_slack[at])
      changes.push(take_step(edit draft, step, slack))
    }

    tries += 1
    var is_settled = true
    for at, step in steps {
      placed = draft.get(step.adjusted)
      slack = placed.slack(tolerance)
      if statements_for(draft, step, slack).all(line => placed.part.has_pose_line(line)) {
        continue
      }

      if tries == max_tries { fail Refusal.out_of_tolerance.at(step.line_number) }
      most_slack[at] = slack.finer(most_slack[at]).scaled(0.99)
      is_settled = false
    }

    if is_settled { return changes }
  }
}

fn changed_vehicle(rig: Rig, steps: [Step], changes: [Change]) -> Block {
  var vehicle = copy rig.description.vehicle.block
  layout = Layout.of(vehicle)
  for at, step in steps {
    layout.change_at(edit vehicle, step.adjusted[1..], (edit block) => {
      for statement in changes[at].statements { layout.set_statement(edit block, statement) }
    })
  }

  vehicle
}

// Returns the rig that's read back from the description's new text.
pub fn apply(rig: Rig, steps: [Step]) -> Rig {
  ordered = in_order(rig, steps)
  changes = plan(rig, ordered)
  text = rig.description.with_vehicle(changed_vehicle(rig, ordered, changes))
  after = checks.read_back(text, rig)
  if not checks.changes_only(rig, after, steps.map(step => step.adjusted)) {
    panic("a run changed another part")
  }

  for at, step in ordered {
    now = after.relative_pose(step.part, step.reference)
    if not checks.is_close(now, changes[at].expected, rig.description.tolerance) {
      fail Refusal.out_of_tolerance.at(step.line_number)
    }
  }

  after
}
