// Writes all of a run's measurements into a description, or none of them.
import ./calibration { rounding_tolerance }
import ./checks
import ./drafting { Draft }
import ./editing/statements { with_statements }
import ./geometry { Pose, Tolerance }
import ./header { PartPath }
import ./lines { Line }
import ./ordering { in_order }
import ./refusal { Refusal }
import ./rig { Rig }
import ./rules
import ./run_figures
import ./runs { Run }
import ./steps { Step, steps_of }

// What the steps that have been taken come to.
data Plan {
  draft: Draft,
  statements: Map<PartPath, List<Line>> = Map(),  // The lines for each adjusted part.

  // By each step's line number, where those before it left its part, along its reference's axes.
  was: Map<Int, Pose> = Map(),
}

fn Plan.take_step(edit self, step: Step, slack: Tolerance) {
  calibration = step.calibration
  @was[step.line_number] = @draft.relative_pose(calibration.part, calibration.reference)
  statements = calibration.statements(@draft, slack)
  for statement in statements {
    @draft.set_statement(calibration.adjusted, statement) catch e { fail e.at(step.line_number) }
  }

  @statements[calibration.adjusted] = statements
}

// Returns how far the adjusted part's numbers may be rounded, given the arm that it has so far.
fn Plan.slack(self, step: Step, tolerance: Tolerance) -> Tolerance {
  @draft.get(step.calibration.adjusted).slack(tolerance)
}

// Returns whether taking the step again would leave its lines as they are.
fn Plan.is_settled(self, step: Step, tolerance: Tolerance) -> Bool {
  placed = @draft.get(step.calibration.adjusted)
  again = step.calibration.statements(@draft, placed.slack(tolerance))
  again.all(line => placed.part.has_pose_line(line))
}

// Two are nearly always enough. This stops a run whose floats are too coarse for the tolerance.
const max_tries = 10

// Works out each step's lines from the rounded numbers of those before it.
//
// A later step can lengthen an earlier one's arm, or tip a number that was just on the edge of its
// slack. Applying the run again would then change a line. So in that case this starts over, with a
// shade less slack than the result allows.
fn Plan.new(rig: Rig, steps: [Step]) -> Plan {
  tolerance = rounding_tolerance(rig.description.tolerance)
  var most_slack = steps.map(_ => tolerance), tries = 0
  loop {
    var plan = Plan { draft: Draft.of(rig) }
    for at, step in steps {
      slack = plan.slack(step, tolerance).finer(most_slack[at])
      plan.take_step(step, slack)
    }

    unsettled = steps.first_where(step => not plan.is_settled(step, tolerance)) else return plan
    tries += 1
    if tries == max_tries { fail Refusal.out_of_tolerance.at(unsettled.line_number) }
    for at, step in steps {
      most_slack[at] = plan.slack(step, tolerance).finer(most_slack[at]).scaled(0.999)
    }
  }
}

// Returns the rig that's read back from the description's new text.
pub fn apply(rig: Rig, steps: [Step]) -> Rig {
  claim if succeeds {
    printed = result.description.source
    identical(result, Rig.read(printed))
      and rig.description.is_kept_outside_vehicle(printed.bytes)
      and rules.keeps_comments(rig.description.source, printed)
  }

  claim if succeeds {
    every step in steps { step.calibration.holds_in(result, rig.description.tolerance) }
  }

  claim if succeeds {
    rules.leaves_others_alone(rig, result, steps.map(step => step.calibration.adjusted))
  }

  plan = Plan(rig, in_order(rig, steps))
  vehicle = with_statements(rig.description.vehicle.block, plan.statements)
  after = checks.read_back(rig.description.with_vehicle(vehicle), rig)
  if not checks.changes_only(rig, after, steps.map(step => step.calibration.adjusted)) {
    panic("a run changed another part")
  }

  for step in steps {
    was = plan.was.get(step.line_number) else panic("every step is taken")
    if not step.calibration.is_as_measured(was, after, rig.description.tolerance) {
      fail Refusal.out_of_tolerance.at(step.line_number)
    }
  }

  after
}

// Returns the description's new text, unless the run would take a part over its limit.
pub fn apply_run(rig: Rig, run: Run) -> Text {
  claim if succeeds and run.limit is some(limit) {
    run_figures.keeps_limit(rig, Rig.read(result), limit)
  }

  after = apply(rig, steps_of(rig, run))
  if run.limit is some(limit) { run_figures.check_limit(rig, after, limit) }
  after.description.source
}

// Returns how far the run would shift and turn each part, even if that's over its limit.
pub fn report_run(rig: Rig, run: Run) -> Text {
  run_figures.report(rig, apply(rig, steps_of(rig, run)), run.limit)
}
