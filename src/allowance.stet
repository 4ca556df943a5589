// Each address's allowance of new rides. Anyone can join again under another name, so a rider's own
// quota doesn't keep a stranger from filling the store.
import error
import rate_limit { Bucket, BucketLimit }
import settings
import server/http { Request }
import server/store

const default_rides = 2_000
const refill_time = 24h

// The most that a Bucket counts. No store has room for so many, so a larger number acts the same.
const max_rides = 0x7fff_ffff

pub fn limit_from_env() -> BucketLimit {
  rides = min(settings.int("RIDES_PER_ADDRESS", min: 1) else default_rides, max_rides)
  BucketLimit { n: rides, per: refill_time, burst: rides }
}

// Where and when a call came in. The time isn't a date, so setting the clock refills nothing.
pub data Origin { address: u64, limit: BucketLimit, at: MonotonicTime }

pub fn origin_of(request: Request) -> Origin {
  Origin {
    address: request.source(),
    limit: settings.Given<BucketLimit>.get(),
    at: Clock.monotonic(),
  }
}

pub data Allowance { bucket: Bucket, check_at: Moment }
pub data AllowanceIndexes { due: store.Due }

pub AllowanceIndexes is store.Indexes<u64, Allowance> {
  fn add_keys(edit self, _address: u64, allowance: Allowance) { @due.add(allowance.check_at) }
}

// By address. Unlike server/rate's counts, a table changes along with the ride, so a refusal or a
// repeat takes nothing from it even for a moment.
pub type Allowances = store.Table<u64, Allowance, store.Unsaved, AllowanceIndexes>

pub fn spend(edit allowances: Allowances, origin: Origin, now: Moment) {
  var bucket = allowances.get(origin.address)?.bucket else Bucket.full(origin.limit, origin.at)
  if bucket.try_take(origin.limit, origin.at) is not :allowed {
    fail error.new(429, "Too many requests have come from your address.", code: "too_many")
  }

  allowances.put(origin.address, Allowance { bucket, check_at: now + refill_time })
}

// Frees an address's memory. If the clock was set forward, it may be too soon for that.
pub fn forget_if_full(edit allowances: Allowances, address: u64, now: Moment) {
  bucket = allowances.get(address)?.bucket else panic("a row that's due is there")
  if bucket.is_full(settings.Given<BucketLimit>.get(), Clock.monotonic()) {
    allowances.remove(address)
  } else {
    allowances.put(address, Allowance { bucket, check_at: now + refill_time })
  }
}
