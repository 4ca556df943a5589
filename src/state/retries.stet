// The idempotency keys of polls, going off shift and moves. The library would keep every key for a
// day, and no quota limits these calls, so only the latest are kept here.
part of state

const max_recent_keys = 20

// These names are stored, in the keys of `State.recent_keys`.
pub type KeyedRoute = poll | leave | move

// A key's SHA-256 in hex, so that a long key takes no more room than a short one.
pub type KeyHash = Text where it.size == 64

// Oldest first.
pub data RecentKeys { hashes: List<KeyHash> } where hashes.size <= max_recent_keys

spec fn State.keys_of(self, member: Str, route: KeyedRoute) -> [KeyHash] {
  @recent_keys.row((member, route.name))?.hashes else []
}

pub spec fn State.is_repeat(self, member: Str, route: KeyedRoute, key: KeyHash?) -> Bool {
  key is some(hash) and @keys_of(member, route).has(hash)
}

// Remembers a call's key, if it has one. Returns false for a repeat, which mustn't run. A call that
// goes on to fail saves nothing, so its key stays unused.
pub fn State.use_key(edit self, member: Str, route: KeyedRoute, key: KeyHash?) -> Bool {
  claim result == not (old self).is_repeat(member, route, key)
  claim identical(self, State { ..old self, recent_keys: @recent_keys })
  claim if result and key is some(hash) {
    @keys_of(member, route) == ((old self).keys_of(member, route) + [hash]).last_items(20)
      and @recent_keys.differs_only_at(old @recent_keys, (member, route.name))
  } else {
    identical(self, old self)
  }

  hash = key else return true
  var hashes = @recent_keys.get((member, route.name))?.hashes else []
  if hashes.has(hash) { return false }
  if hashes.size == max_recent_keys { _ = hashes.remove(0) }
  hashes.push(hash)
  @recent_keys.put((member, route.name), RecentKeys { hashes })
  true
}
