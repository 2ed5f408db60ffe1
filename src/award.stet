// Awards the room in the roll by the plan's policy. Someone who doesn't fit is passed over, and the
// room is still offered to those behind them, who may fit in a line that's already open.

import ./production { Production }
import ./roll { Roll }

pub fn award(production: Production, edit roll: Roll) {
  proved require identical(roll.order.production, production) and roll.is_settled()
  claim roll.follows_from(old roll)
  claim every person in 0..production.people.size { roll.has_had_turn(person) }

  match production.plan.policy {
    :most_weeks => for at, person in production.by_weeks {
      invariant roll.follows_from(old roll) and have_had_turns(roll, production.by_weeks[..at])

      _ = roll.seat(person)
    }
    :proportional => award_in_proportion(production, edit roll)
  }
}

pub spec fn have_had_turns(roll: Roll, people: [Size]) -> Bool {
  every person in people { person >= roll.is_seated.size or roll.has_had_turn(person) }
}

// A section's case for the next line. `weeks` is the total for all of its people, and `offered`
// counts those who have had their turn.
data Bid { section: Size, weeks: Int, lines: Size, offered: Size = 0 }

// The Sainte-Laguë method, which favors neither large nor small sections: the next line goes to the
// highest weeks / (2 lines + 1). A tie goes to the section that's listed first.
fn outbids(a: Bid, b: Bid) -> Bool {
  lead = i128(a.weeks) * (2 * b.lines + 1) - i128(b.weeks) * (2 * a.lines + 1)
  lead > 0 or (lead == 0 and a.section < b.section)
}

fn award_in_proportion(production: Production, edit roll: Roll) {
  proved require identical(roll.order.production, production) and roll.is_settled()
  claim roll.follows_from(old roll)
  claim every members in production.members { have_had_turns(roll, members) }

  var bids = Heap<Bid>()
  for section, members in production.members {
    invariant every bid in bids.items() {
      bid.offered == 0 and bid.section < production.members.size
    }

    invariant every done in 0..section {
      any bid in bids.items() { bid.section == done }
    }

    weeks = members.sum(person => production.people[person].weeks)
    bids.push(Bid { section, weeks, lines: roll.line_counts[section] }, outbids)
  }

  while bids.pop(outbids) is some(bid) {
    invariant roll.follows_from(old roll)
    invariant every each in bids.items() {
      production.members.get(each.section) is some(members)
        and have_had_turns(roll, members.first_items(each.offered))
    }

    invariant every section, members in production.members {
      have_had_turns(roll, members) or any each in bids.items() { each.section == section }
    }

    person = production.members[bid.section].get(bid.offered) else continue
    _ = roll.seat(person)
    bids.push(
      Bid { ..bid, lines: roll.line_counts[bid.section], offered: bid.offered + 1 },
      outbids,
    )
  }
}
