// The rules about a pickup that moves.
part of state

inline fn moves_are_allowed(before: State, after: State) -> Bool {
  after.rides.all_changes(before.rides, (_, was, now) => {
    (some(earlier), some(later)) = (was, now) else return true
    if later.arrival.pickup == earlier.arrival.pickup { return true }
    zone = before.zones.get(earlier.arrival.zone) else return false
    earlier.status is :waiting | :offered(_) and zone.area.contains(later.arrival.pickup)
  })
}

// A MoveCount stops at five, so this is all that it takes to limit them.
inline fn moves_are_counted(before: State, after: State) -> Bool {
  after.rides.all_changes(before.rides, (_, was, now) => {
    (some(earlier), some(later)) = (was, now) else return true
    later.moves
      == earlier.moves + if later.arrival.pickup == earlier.arrival.pickup { 0 } else { 1 }
  })
}

// No offer outlasts a move, and the only one that can be accepted is the one that the ride has.
inline fn offers_keep_their_pickups(before: State, after: State) -> Bool {
  after.rides.all_changes(before.rides, (_, was, now) => {
    (some(earlier), some(later)) = (was, now) else return true
    if later.status is :accepted(offer) and earlier.offer() != offer { return false }
    later.offer() is none or later.arrival.pickup == earlier.arrival.pickup
  })
}
