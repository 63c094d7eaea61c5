// The reasons why an edit isn't made.

pub table Refusal   | message: Str {
  whole_vehicle     | "the vehicle itself can't be moved or calibrated"
  under_itself      | "a part can't be placed under itself or its own descendant"
  name_taken        | "the new parent already has a part of that name: choose another with --as"
  reference_moves   | "a part can't be measured from itself, or from a part that moves with it"
  parent_moves      | `without "from", the part is measured from its parent, which would move too`
  not_a_carrier     | "only the measured part, or one that carries it, can be adjusted"
  reset_of_declared | "the part is declared in the vehicle's block, so it has no pose to go back to"
  reset_of_vehicle  | "the part is the vehicle, so it has no pose to go back to"
  out_of_tolerance  | "the result can't be worked out to within the tolerance"
}

// The edited text wouldn't be a valid description.
pub data Unreadable { reason: Text }

pub fn Unreadable.message(self) -> Text { "the result wouldn't be valid: {@reason}" }

// A run is refused because of one of its lines.
pub data RefusedLine { line_number: Int, message: Text }

pub fn Refusal.at(self, line_number: Int) -> RefusedLine {
  RefusedLine { line_number, message: @message }
}

pub fn Unreadable.at(self, line_number: Int) -> RefusedLine {
  RefusedLine { line_number, message: @message() }
}
