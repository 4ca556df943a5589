// The largest trial, with a small batch. slow/full_size.stet has the largest.
import ./support/stadium

fn main() {
  stadium.run(rider_count: 100, driver_count: 200, is_at_limits: false)
}
