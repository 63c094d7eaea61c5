import ./helpers { source_of }
import ./runs { Run }
import ./steps { steps_of }

// Each measurement is its part, its reference and the part that it adjusts. They're numbered from 1
// in the result, which is their order or else their conflicts.
fn order_of(measurements: Str) -> Text {
  rig = Rig.read(
    source_of("vehicle v [ m a [ m a1 []; m a2 [] ]; m b [ m b1 [] ]; m c []; m d [] ]")
  )
  blocks = measurements.split(',').map(measurement => {
    [part, reference, adjusted] = measurement.words().list() else panic("there are three names")
    "measure {part} from {reference} [ position 0 0 0 m; adjust {adjusted} ]"
  })

  steps = steps_of(rig, Run.read(source_of(blocks.join(""))))
  ordered = in_order(rig, steps) catch conflicts {
    return conflicts.all.map(one => "{one.cause.name} {numbered(one.line_numbers)}").join(", ")
  }

  numbered(ordered.map(step => step.line_number))
}

fn numbered(line_numbers: [Int]) -> Text { line_numbers.map(line => "{line / 4 + 1}").join(" ") }

test order_of {
  "c v c, a v a, b v b"          => "2 3 1"
  "a c a, c v c"                 => "2 1"
  "a b1 a, b v b"                => "2 1"
  "a1 v a1, a v a"               => "2 1"
  "a1 v a, a1 a a1"              => "2 1"
  "a1 a2 a1, a1 v a"             => "1 2"
  "a1 v a1, a1 v a"              => "ring 1 2"
  "a b a, b c b, c a1 c"         => "ring 1 2 3"
  "a b a, b c b, d v d, c b c"   => "ring 2 4"
  "a1 v a, c a c, a2 v a, a v a" => "same_part 1 3 4"
  "d v d, a b a, d v d, b a b"   => "same_part 1 3, ring 2 4"
}
