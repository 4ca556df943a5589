// The rules about a ride's moves, its offers and its end.
part of state

fn keep_ride_rules(before: State, after: State, edit tx: Tx) {
  kept_moves = tx.keeps_rule(
    "a pickup moves only within its zone, and while its rider waits",
    moves_are_allowed(before, after),
  )
  proved require kept_moves

  kept_offers = tx.keeps_rule(
    "an offer is held and accepted only for the pickup that it was made for",
    offers_keep_their_pickups(before, after),
  )
  proved require kept_offers

  kept_move_counts =
    tx.keeps_rule("each move uses one of its ride's five", moves_are_counted(before, after))
  proved require kept_move_counts

  kept_endings = tx.keeps_rule(
    "a ride has to end before it's deleted, and then can't change",
    endings_are_final(before, after),
  )
  proved require kept_endings
}

fn moves_are_allowed(before: State, after: State) -> Bool {
  after.rides.all_changes(before.rides, (_, old_row, new_row) => {
    (some(earlier), some(later)) = (old_row, new_row) else return true
    if later.arrival.pickup == earlier.arrival.pickup { return true }
    zone = before.zones.get(earlier.arrival.zone) else return false
    earlier.status is :waiting | :offered(_) and zone.area.contains(later.arrival.pickup)
  })
}

// A MoveCount stops at five, so this is all that it takes to limit them.
fn moves_are_counted(before: State, after: State) -> Bool {
  after.rides.all_changes(before.rides, (_, old_row, new_row) => {
    (some(earlier), some(later)) = (old_row, new_row) else return true
    later.moves
      == earlier.moves + if later.arrival.pickup == earlier.arrival.pickup { 0 } else { 1 }
  })
}

// No offer outlasts a move, and the only one that can be accepted is the one that the ride has.
fn offers_keep_their_pickups(before: State, after: State) -> Bool {
  after.rides.all_changes(before.rides, (_, old_row, new_row) => {
    (some(earlier), some(later)) = (old_row, new_row) else return true
    if later.status is :accepted(offer) and earlier.offer() != offer { return false }
    later.offer() is none or later.arrival.pickup == earlier.arrival.pickup
  })
}

fn endings_are_final(before: State, after: State) -> Bool {
  after.rides.all_changes(before.rides, (_, old_row, new_row) => {
    earlier = old_row else return true
    earlier.is_open() == (new_row is not none)
  })
}

// No driver holds two offers at once.
pub spec fn State.has_one_offer_each(self) -> Bool {
  every id: Text {
    every other: Text {
      id == other or @holder_of(id) is none or @holder_of(id) != @holder_of(other)
    }
  }
}

pub proof fn new_state_has_one_offer_each() { claim State {}.has_one_offer_each() }
