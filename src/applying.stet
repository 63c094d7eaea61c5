// Writes all of a run's measurements into a description, or none of them.
import ./calibration { Measurement, rounding_tolerance }
import ./carriers
import ./checks
import ./drafting { Draft }
import ./editing/layout { Layout }
import ./editing/overrides { change_at }
import ./editing/statements { set_statement }
import ./geometry { Pose, Tolerance }
import ./header { PartPath }
import ./lines { Line }
import ./ordering { in_order }
import ./outline { Block }
import ./refusal { Refusal }
import ./rig { Rig }
import ./rules
import ./steps { Step }

// The lines for a step's adjusted part, and where the steps before it left its measured part, along
// the reference's axes.
data Change { statements: List<Line>, was: Pose }

fn statements_for(draft: Draft, step: Step, slack: Tolerance) -> List<Line> {
  if step.adjusted != step.part { return carriers.statements(draft, step, slack) }
  Step { position, rotation, reference, .. } = step
  calibration.statements(draft, step.part, Measurement { position, rotation, reference }, slack)
}

fn take_step(edit draft: Draft, step: Step, slack: Tolerance) -> Change {
  was = draft.relative_pose(step.part, step.reference)
  statements = statements_for(draft, step, slack)
  for statement in statements {
    draft.set_statement(step.adjusted, statement) catch e { fail e.at(step.line_number) }
  }

  Change { statements, was }
}

// Returns whether taking the step again would leave its lines as they are.
fn is_settled(draft: Draft, step: Step, tolerance: Tolerance) -> Bool {
  placed = draft.get(step.adjusted)
  statements_for(draft, step, placed.slack(tolerance)).all(line => placed.part.has_pose_line(line))
}

// Two are nearly always enough. This stops a run whose floats are too coarse for the tolerance.
const max_tries = 10

// Returns each adjusted part's change, worked out from the rounded numbers of those before it.
//
// A later step can lengthen an earlier one's arm, or tip a number that was just on the edge of its
// slack. Applying the run again would then change a line. So in that case this starts over, with a
// shade less slack than the result allows.
fn plan(rig: Rig, steps: [Step]) -> Map<PartPath, Change> {
  tolerance = rounding_tolerance(rig.description.tolerance)
  var most_slack = steps.map(_ => tolerance), tries = 0
  loop {
    var draft = Draft.of(rig), changes = Map<PartPath, Change>()
    for at, step in steps {
      slack = draft.get(step.adjusted).slack(tolerance).finer(most_slack[at])
      changes[step.adjusted] = take_step(edit draft, step, slack)
    }

    unsettled =
      steps.first_where(step => not is_settled(draft, step, tolerance)) else return changes
    tries += 1
    if tries == max_tries { fail Refusal.out_of_tolerance.at(unsettled.line_number) }
    for at, step in steps {
      most_slack[at] = draft.get(step.adjusted).slack(tolerance).finer(most_slack[at]).scaled(0.999)
    }
  }
}

fn changed_vehicle(rig: Rig, changes: Map<PartPath, Change>) -> Block {
  var vehicle = copy rig.description.vehicle.block
  layout = Layout.of(vehicle)
  for path, change in changes {
    change_at(layout, edit vehicle, path[1..], (edit block) => {
      for statement in change.statements { set_statement(layout, edit block, statement) }
    })
  }

  vehicle
}

// Returns whether the part is now where it was measured, and whatever wasn't measured is as it was.
fn is_as_measured(after: Rig, step: Step, was: Pose, tolerance: Tolerance) -> Bool {
  claim if result { step.holds_in(after, tolerance) }

  expected = Pose {
    at: step.position?.offset() else was.at,
    turn: step.rotation?.turn else was.turn,
  }

  checks.is_close(after.relative_pose(step.part, step.reference), expected, tolerance)
}

// Returns the rig that's read back from the description's new text.
pub fn apply(rig: Rig, steps: [Step]) -> Rig {
  claim if succeeds {
    printed = result.description.source
    identical(result, Rig.read(printed))
      and rig.description.is_kept_outside_vehicle(printed.bytes)
      and rules.keeps_comments(rig.description.source, printed)
  }

  claim if succeeds {
    every step in steps { step.holds_in(result, rig.description.tolerance) }
  }

  claim if succeeds {
    rules.leaves_others_alone(rig, result, steps.map(step => step.adjusted))
  }

  changes = plan(rig, in_order(rig, steps))
  after = checks.read_back(rig.description.with_vehicle(changed_vehicle(rig, changes)), rig)
  if not checks.changes_only(rig, after, steps.map(step => step.adjusted)) {
    panic("a run changed another part")
  }

  for step in steps {
    change = changes.get(step.adjusted) else panic("every step is taken")
    if not is_as_measured(after, step, change.was, rig.description.tolerance) {
      fail Refusal.out_of_tolerance.at(step.line_number)
    }
  }

  after
}
