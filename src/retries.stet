// The idempotency keys of drivers' polls, and of their going off shift. The library would keep
// every key for a day, and no quota limits these calls, so only the latest are kept here.
part of state

const max_recent_keys = 20

// These names are stored, in the keys of `State.recent_keys`.
pub type KeyedRoute = poll | leave

// A key's SHA-256 in hex, so that a long key takes no more room than a short one.
pub type KeyHash = Text where it.size == 64

// Oldest first.
pub data RecentKeys { hashes: List<KeyHash> } where hashes.size <= max_recent_keys

spec fn State.keys_of(self, driver: Str, route: KeyedRoute) -> [KeyHash] {
  @recent_keys.row((driver, route.name))?.hashes else []
}

pub spec fn State.is_repeat(self, driver: Str, route: KeyedRoute, key: KeyHash?) -> Bool {
  key is some(hash) and @keys_of(driver, route).has(hash)
}

// Remembers a call's key, if it has one. Returns false for a repeat, which mustn't run. A call that
// goes on to fail saves nothing, so its key stays unused.
pub fn State.use_key(edit self, driver: Str, route: KeyedRoute, key: KeyHash?) -> Bool {
  claim result == not (old self).is_repeat(driver, route, key)
  claim identical(self, State { ..old self, recent_keys: @recent_keys })
  claim if result and key is some(hash) {
    @keys_of(driver, route) == ((old self).keys_of(driver, route) + [hash]).last_items(20)
      and @recent_keys.differs_only_at(old @recent_keys, (driver, route.name))
  } else {
    identical(self, old self)
  }

  hash = key else return true
  var hashes = @recent_keys.get((driver, route.name))?.hashes else []
  if hashes.has(hash) { return false }
  if hashes.size == max_recent_keys { _ = hashes.remove(0) }
  hashes.push(hash)
  @recent_keys.put((driver, route.name), RecentKeys { hashes })
  true
}
