// The largest batch. It takes about a minute, mostly to sign everyone up. Run it in an empty
// folder, with the built server's path in PROGRAM, a free port in PORT, and that port's address in
// URL.
import ../test/support/stadium

fn main() {
  stadium.run(rider_count: 1_000, driver_count: 2_000, is_at_limits: true)
}
