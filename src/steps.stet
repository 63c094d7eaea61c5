// A run's blocks, with their parts found on the rig.
import ./calibration { Calibration }
import ./header { PartPath }
import ./refusal { Refusal, RefusedLine }
import ./rig { Rig }
import ./runs { MeasureBlock, Run }

// A calibration, and the line of the run that asks for it.
pub data Step { line_number: Int, calibration: Calibration }

fn find_part(rig: Rig, name: Str, line_number: Int) -> PartPath {
  rig.find(name) catch error { fail RefusedLine { line_number, message: error.message() } }
}

fn find_adjusted(rig: Rig, block: MeasureBlock) -> PartPath? {
  adjust = try block.adjust
  rig.find(adjust.name) catch error {
    fail RefusedLine {
      line_number: block.line_number,
      message: "in its adjust on line {adjust.line_number}, {error.message()}",
    }
  }
}

pub fn Step.new(rig: Rig, block: MeasureBlock) -> Step {
  claim if succeeds { identical(result.calibration.measurement, block.measurement) }
  claim if succeeds {
    path = rig.find(block.part)
    parent = path[..path.size - 1]
    result.calibration.part == path
      and result.calibration.adjusted
        == (if block.adjust is some(given) { rig.find(given.name) } else { path })
      and if block.reference is some(name) {
        result.calibration.reference == rig.find(name)
      } else {
        result.calibration.reference == parent
      }
  }

  line_number = block.line_number
  part = find_part(rig, block.part, line_number)

  // This is reported ahead of a reference or a carrier that can't be found.
  if part.size <= 1 { fail Refusal.whole_vehicle.at(line_number) }
  reference: PartPath? = match block.reference {
    some(name) => find_part(rig, name, line_number)
    none => none
  }

  adjusted = find_adjusted(rig, block) else part
  calibration = Calibration(part, reference, adjusted, block.measurement) catch refusal {
    fail refusal.at(line_number)
  }

  Step { line_number, calibration }
}

pub fn steps_of(rig: Rig, run: Run) -> List<Step> { run.blocks.map(block => Step(rig, block)) }
