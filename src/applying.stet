// Writes all of a run's measurements into a description, or none of them.
import ./calibration { Measurement, measured_lines, rounding_tolerance }
import ./carriers { carrier_lines }
import ./checks
import ./drafting { Draft }
import ./editing/statements { with_statements }
import ./geometry { Pose, Tolerance }
import ./header { PartPath }
import ./lines { Line }
import ./ordering { in_order }
import ./refusal { Refusal }
import ./rig { Rig }
import ./rules
import ./steps { Step }

// What the steps that have been taken come to.
data Plan {
  draft: Draft,
  statements: Map<PartPath, List<Line>> = Map(),  // The lines for each adjusted part.

  // By each step's line number, where those before it left its part, along its reference's axes.
  was: Map<Int, Pose> = Map(),
}

fn statements_for(draft: Draft, step: Step, slack: Tolerance) -> List<Line> {
  if step.adjusted != step.part { return carrier_lines(draft, step, slack) }
  Step { position, rotation, reference, .. } = step
  measured_lines(draft, step.part, Measurement { position, rotation, reference }, slack)
}

fn Plan.take_step(edit self, step: Step, slack: Tolerance) {
  @was[step.line_number] = @draft.relative_pose(step.part, step.reference)
  statements = statements_for(@draft, step, slack)
  for statement in statements {
    @draft.set_statement(step.adjusted, statement) catch e { fail e.at(step.line_number) }
  }

  @statements[step.adjusted] = statements
}

// Returns whether taking the step again would leave its lines as they are.
fn is_settled(draft: Draft, step: Step, tolerance: Tolerance) -> Bool {
  placed = draft.get(step.adjusted)
  statements_for(draft, step, placed.slack(tolerance)).all(line => placed.part.has_pose_line(line))
}

// Two are nearly always enough. This stops a run whose floats are too coarse for the tolerance.
const max_tries = 10

// Works out each step's lines from the rounded numbers of those before it.
//
// A later step can lengthen an earlier one's arm, or tip a number that was just on the edge of its
// slack. Applying the run again would then change a line. So in that case this starts over, with a
// shade less slack than the result allows.
fn Plan.new(rig: Rig, steps: [Step]) -> Plan {
  tolerance = rounding_tolerance(rig.description.tolerance)
  var most_slack = steps.map(_ => tolerance), tries = 0
  loop {
    var plan = Plan { draft: Draft.of(rig) }
    for at, step in steps {
      slack = plan.draft.get(step.adjusted).slack(tolerance).finer(most_slack[at])
      plan.take_step(step, slack)
    }

    unsettled =
      steps.first_where(step => not is_settled(plan.draft, step, tolerance)) else return plan
    tries += 1
    if tries == max_tries { fail Refusal.out_of_tolerance.at(unsettled.line_number) }
    for at, step in steps {
      most_slack[at] =
        plan.draft.get(step.adjusted).slack(tolerance).finer(most_slack[at]).scaled(0.999)
    }
  }
}

// Returns whether the part is now where it was measured, and whatever wasn't measured is as it was.
fn is_as_measured(after: Rig, step: Step, was: Pose, tolerance: Tolerance) -> Bool {
  claim if result { step.holds_in(after, tolerance) }

  expected = Pose {
    at: step.position?.offset() else was.at,
    turn: step.rotation?.turn else was.turn,
  }

  checks.is_close(after.relative_pose(step.part, step.reference), expected, tolerance)
}

// Returns the rig that's read back from the description's new text.
pub fn apply(rig: Rig, steps: [Step]) -> Rig {
  claim if succeeds {
    printed = result.description.source
    identical(result, Rig.read(printed))
      and rig.description.is_kept_outside_vehicle(printed.bytes)
      and rules.keeps_comments(rig.description.source, printed)
  }

  claim if succeeds {
    every step in steps { step.holds_in(result, rig.description.tolerance) }
  }

  claim if succeeds {
    rules.leaves_others_alone(rig, result, steps.map(step => step.adjusted))
  }

  plan = Plan(rig, in_order(rig, steps))
  vehicle = with_statements(rig.description.vehicle.block, plan.statements)
  after = checks.read_back(rig.description.with_vehicle(vehicle), rig)
  if not checks.changes_only(rig, after, steps.map(step => step.adjusted)) {
    panic("a run changed another part")
  }

  for step in steps {
    was = plan.was.get(step.line_number) else panic("every step is taken")
    if not is_as_measured(after, step, was, rig.description.tolerance) {
      fail Refusal.out_of_tolerance.at(step.line_number)
    }
  }

  after
}
