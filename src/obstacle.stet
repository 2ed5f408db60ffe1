// Why a person has no seat, or a promise can't be kept.

pub table Obstacle   | text: Str {
  no_room            | "there's no room in the running time"
  over_allowance     | "the section's line allowance is used up"
  taller_than_screen | "the type would be taller than the screen"
  out_of_order       | "the order contradicts a promise that's kept"
}

// If the order is the obstacle, `promises` are the positions of those that contradict each other.
// If a line couldn't be added, `section` is the position of the one that needed it.
pub data Refusal { reason: Obstacle, promises: List<Size> = [], section: Size? = none }
