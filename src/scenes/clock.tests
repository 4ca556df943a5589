// A server whose clock is set back.
import server/scenarios { TestClient, move_clock, wait }
import ./helpers {
  add_trial, answer, batched_first, driver_at, next_offer, offer_to, request_ride, set_up_town,
  sign_up, sign_up_as, with_server,
}

with scenarios

// Polls every second, and returns the pickup seconds of an offer that comes in that time.
fn offer_within(limit: Duration, driver: TestClient, at: Int) -> Int? {
  deadline = Clock.monotonic() + limit
  while Clock.monotonic() <= deadline {
    if offer_to(driver, at) is some(seconds) { return seconds }
    wait(1s)
  }

  none
}

test "a waiting rider is still offered after the clock is set back" {
  step = each(59s, 61s, 5m, 1h)
  with_server(() => {
    _ = set_up_town()
    dan = sign_up_as("driver", "dan")
    _ = request_ride(sign_up("ann"), 40)
    wait(2s)
    move_clock(-step)
    expect offer_within(66s, dan, 0) == 40
  })
}

test "so is a batched rider, who is still counted under that policy in her own block" {
  step = each(5m, 1h)
  with_server(() => {
    (root, dan) = (set_up_town(), sign_up_as("driver", "dan"))
    trial = add_trial(root, "town", batched_first).text_at("id")
    move_clock(33m)  // Five minutes earlier is a nearest-driver block, and an hour is no trial.
    _ = request_ride(sign_up("ann"), 40)
    wait(2s)
    move_clock(-step)
    expect offer_within(75s, dan, 0) == 40

    offer = next_offer(dan, 0)
    _ = (answer(dan, offer, "accept"), answer(dan, offer, "pickup"))
    town = root.get("/trials/{trial}/results/town")
    expect town.int_at("batched.requests") == 1 and town.int_at("nearest.requests") == 0
    expect town.int_at("blocks.3.picked_up") == 1
  })
}

test "an unanswered offer still lapses after the clock is set back" {
  with_server(() => {
    _ = set_up_town()
    (dan, di) = (driver_at("dan", 0), driver_at("di", 100))
    _ = request_ride(sign_up("ann"), 10)
    offer = next_offer(dan, 0)
    wait(2s)
    move_clock(-5m)
    expect offer_within(80s, di, 100) == 90
    expect answer(dan, offer, "accept").status() == 404
  })
}
