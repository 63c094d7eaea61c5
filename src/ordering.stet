// Puts a run's measurements in an order in which none undoes another.
import graph { Graph }
import ./calibration { Calibration }
import ./header { PartPath, is_within }
import ./rig { Rig }
import ./steps { Step }

pub table Cause | message: Str {
  same_part     | "these measurements rewrite the same part"
  ring          | "these measurements wait for each other in a ring"
}

pub data Conflict { line_numbers: List<Int>, cause: Cause }

// The measurements can't be put in order.
pub data Conflicts { all: List<Conflict> }

fn Conflict.message(self) -> Text {
  "{@line_numbers.map(number => "line {number}").join(", ")}: {@cause.message}"
}

pub fn Conflicts.message(self) -> Text { @all.map(conflict => conflict.message()).join("; ") }

// Returns the parts that carry the measured part or the reference, but not both. Each of those
// two counts as carrying itself.
fn links(calibration: Calibration) -> List<PartPath> {
  (part, reference) = (calibration.part, calibration.reference)
  var all = List<PartPath>()
  for (end, other_end) in [(part, reference), (reference, part)] {
    for size in reverse 1..=end.size {
      if is_within(other_end, end[..size]) { break }
      all.push(end[..size])
    }
  }

  all
}

// Returns the steps with each after all that it waits for. Otherwise they go by the order of the
// parts that they rewrite, so the order that they came in makes no difference.
pub fn in_order(rig: Rig, steps: [Step]) -> List<Step> {
  sorted = steps.sorted_by(
    step => rig.parts.position(step.calibration.adjusted) else panic("the rig has it")
  )
  by_part = sorted.group_by(step => copy step.calibration.adjusted)
  waits = Graph.filled_by(by_part.size, (edges, node) => {
    for step in by_part.value_at(node) {
      edges.add_all(links(step.calibration).filter_map(link => by_part.position(link)))
    }
  })

  var ordered = List<Step>(), conflicts = List<Conflict>()
  for nodes in waits.strongly_connected_components().to_lists() {
    members = nodes.flat_map(node => by_part.value_at(node))
    if members.size > 1 {
      line_numbers = members.map(step => step.line_number).sorted()
      conflicts.push(Conflict {
        line_numbers,
        cause: if nodes.size == 1 { :same_part } else { :ring },
      })
    }

    ordered.append(members)
  }

  if not conflicts.is_empty() {
    fail Conflicts { all: conflicts.sorted_by(conflict => conflict.line_numbers[0]) }
  }

  ordered
}
