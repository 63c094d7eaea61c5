// The reasons why an edit isn't made.

pub type Refusal = whole_vehicle | reference_moves

pub fn Refusal.message(self) -> Text {
  match self {
    :whole_vehicle => "the vehicle itself can't be moved or calibrated"
    :reference_moves => "a part can't be measured from itself, or from a part that moves with it"
  }
}
