// Awards the room in the roll. Someone who doesn't fit is passed over, and the room is still
// offered to those behind them, who may fit in a line that's already open.

import ./production { Production }
import ./roll { Roll }

pub fn award(production: Production, edit roll: Roll) {
  for person in production.by_weeks { _ = roll.seat(person) }
}
