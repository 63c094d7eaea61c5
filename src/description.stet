// The top level of a file: its tolerance, its assemblies and its one vehicle.
import ./geometry { Tolerance, default_tolerance }
import ./line_breaks { check_line_breaks, has_bad_break, names_bad_break }
import ./lines { Line, Mistake }
import ./numbers { Reader }
import ./outline { Block, Cursor }

// A top-level block, and the bytes of the source that it was read from.
pub data Section { block: Block, start: Size, end: Size }

spec fn Section.is_read_from(self, source: [u8]) -> Bool {
  @start <= @end <= source.size and @block.bytes() == source[@start..@end]
}

pub type Description {
  pub readonly source: Text,
  pub readonly tolerance: Tolerance,
  pub readonly assemblies: List<Section>,
  pub readonly vehicle: Section,
}
  claim not has_bad_break(@source.bytes)
  claim @vehicle.is_read_from(@source.bytes)
  claim every assembly in @assemblies {
    assembly.is_read_from(@source.bytes)
      and (assembly.end <= @vehicle.start or @vehicle.end <= assembly.start)
  }

// `text` has all that was above and below the vehicle's block, byte for byte. So it has each
// assembly's definition, at the same distance from the file's start or from its end.
pub spec fn Description.is_kept_outside_vehicle(self, text: [u8]) -> Bool {
  growth = text.size - @source.size
  @vehicle.start <= @vehicle.end + growth
    and text[..@vehicle.start] == @source.bytes[..@vehicle.start]
    and text[@vehicle.end + growth..] == @source.bytes[@vehicle.end..]
    and every assembly in @assemblies {
      shift = if assembly.end <= @vehicle.start { 0 } else { growth }
      text[assembly.start + shift..assembly.end + shift] == assembly.block.bytes()
    }
}

// In meters or radians. Anything finer would be lost in the rounding of floats.
const finest_tolerance = 1e-9

// Reads a description's `tolerance` or a run's `limit`.
pub fn read_tolerance(line: Line) -> Tolerance {
  var reader = Reader.after_keyword(line)
  distance = reader.measures(1, :length)[0].value
  angle = reader.measures(1, :angle)[0].value
  reader.end()

  // The factor lets the limit itself be written in any unit, however that rounds.
  if min(distance, angle) < finest_tolerance * 0.999999 {
    fail line.mistake("a {line.words[0].text} has to be at least 1e-9 m and 1e-9 rad")
  }

  Tolerance { distance, angle }
}

fn unknown_statement(line: Line) -> Mistake {
  line.mistake(`expected "vehicle NAME {", "assembly NAME {" or "tolerance LENGTH ANGLE"`)
}

pub fn Description.read(source: Str) -> Description {
  claim if succeeds { result.source == source }
  claim if has_bad_break(source.bytes) {
    fails Mistake(mistake) and names_bad_break(mistake, source.bytes)
  }

  check_line_breaks(source)
  var cursor = Cursor.at_start(source)
  var tolerance: Tolerance? = none, assemblies = List<Section>(), vehicle: Section? = none
  loop {
    invariant every assembly in assemblies {
      assembly.is_read_from(source.bytes) and assembly.end <= cursor.at
    }

    invariant if vehicle is some(seen) {
      seen.is_read_from(source.bytes) and seen.end <= cursor.at and every assembly in assemblies {
        assembly.end <= seen.start or seen.end <= assembly.start
      }
    }

    start = cursor.at
    item = cursor.next_item() else break
    match take item {
      :line(line) => {
        keyword = line.word(0) else continue
        if keyword != "tolerance" { fail unknown_statement(line) }
        if tolerance is not none { fail line.mistake("the tolerance is given twice") }
        tolerance = read_tolerance(line)
      }
      :block(block) => match block.open.word_texts() {
        ["assembly", _, _] => assemblies.push(Section { block, start, end: cursor.at })
        ["vehicle", _, _] => {
          if vehicle is not none { fail block.open.mistake("a file describes only one vehicle") }
          vehicle = Section { block, start, end: cursor.at }
        }
        else => fail unknown_statement(block.open)
      }
    }
  }

  found = vehicle else fail Mistake {
    line_number: max(cursor.line_number, 1),
    message: "the file has no vehicle",
  }

  Description { source, tolerance: tolerance else default_tolerance, assemblies, vehicle: found }
}

// Returns the source with another block in place of the vehicle's. Every edit ends here.
pub fn Description.with_vehicle(self, vehicle: Block) -> Text {
  claim @is_kept_outside_vehicle(result.bytes)
  claim if vehicle.bytes() == @vehicle.block.bytes() { result == @source }

  "{@source[..@vehicle.start]}{vehicle.text()}{@source[@vehicle.end..]}"
}
