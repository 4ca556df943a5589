// A server whose clock is set back.
import server/scenarios { TestClient, kill, move_clock, start, wait }
import ./helpers {
  Plan, answer, batched_first, cancel_ride, driver_at, in_town, log_in, next_offer,
  no_settling_plan, offer_to, poll, request_ride, set_up_town, sign_up, sign_up_as, start_trial,
  with_server,
}

with scenarios

// Polls every second, and returns the pickup seconds of an offer that comes in that time.
fn offer_within(limit: Duration, driver: TestClient, at: Int) -> Int? {
  deadline = Clock.monotonic() + limit
  while Clock.monotonic() <= deadline {
    if offer_to(driver, at) is some(seconds) { return seconds }
    wait(1s)
  }

  none
}

test "a waiting rider is still offered after the clock is set back" {
  step = each(59s, 61s, 5m, 1h)
  with_server(() => {
    _ = set_up_town()
    dan = sign_up_as("driver", "dan")
    _ = request_ride(sign_up("ann"), 40)
    wait(2s)
    move_clock(-step)
    expect offer_within(66s, dan, 0) == 40
  })
}

test "so is a batched rider, who is still counted under that policy in her own block" {
  step = each(5m, 1h)
  with_server(() => {
    _ = set_up_town()
    (dan, trial) = (sign_up_as("driver", "dan"), start_trial(Plan { seed: batched_first }))
    move_clock(33m)  // Five minutes earlier is a nearest-driver block, and an hour is no trial.
    _ = request_ride(sign_up("ann"), 40)
    wait(2s)
    move_clock(-step)
    expect offer_within(75s, dan, 0) == 40

    offer = next_offer(dan, 0)
    _ = (answer(dan, offer, "accept"), answer(dan, offer, "pickup"))
    town = trial.get("/results/town")
    expect town.int_at("batched.requests") == 1 and town.int_at("nearest.requests") == 0
    expect town.int_at("blocks.3.picked_up") == 1
  })
}

test "an unanswered offer still lapses after the clock is set back" {
  with_server(() => {
    _ = set_up_town()
    (dan, di) = (driver_at("dan", 0), driver_at("di", 100))
    _ = request_ride(sign_up("ann"), 10)
    offer = next_offer(dan, 0)
    wait(2s)
    move_clock(-5m)
    expect offer_within(80s, di, 100) == 90
    expect answer(dan, offer, "accept").status() == 404
  })
}

test "an offer that's out when the clock is set back can still be accepted" {
  step = each(20s, 5m)
  with_server(() => {
    _ = set_up_town()
    (dan, bo) = (driver_at("dan", 0), sign_up("bo"))
    _ = request_ride(sign_up("ann"), 10)
    offer = next_offer(dan, 0)
    move_clock(-step)
    _ = request_ride(bo, 0)
    wait(14s)
    expect poll(dan, 0).text_at("offer.id") == offer
    expect answer(dan, offer, "accept").status() == 200
  })
}

test "drivers who have stopped polling don't stay available for as long as the clock went back" {
  with_server(() => {
    _ = set_up_town()
    (_, di, ann) = (driver_at("dan", 0), driver_at("di", 100), sign_up("ann"))
    move_clock(-1h)
    wait(32s)
    _ = (poll(di, 100), request_ride(ann, 10))
    expect offer_within(2s, di, 100) == 90
  })
}

test "riders who come and go after the clock is set back don't keep an earlier one's batch open" {
  with_server(() => {
    _ = (set_up_town(), start_trial(Plan { seed: batched_first }))
    move_clock(9m)
    (dan, others) = (driver_at("dan", 0), [sign_up("bo"), sign_up("cy")])
    _ = request_ride(sign_up("ann"), 40)
    move_clock(-5m)
    var latest = request_ride(others[0], 5_000).text_at("id")
    for turn in 1..=3 {
      wait(4s)
      next = request_ride(others[turn % 2], 5_000).text_at("id")
      expect cancel_ride(others[(turn - 1) % 2], latest).status() == 200
      latest = next
    }

    expect offer_to(dan, 0) == 40
  })
}

// The store's time stands still through a step of up to a minute, and follows a longer one.
const steps = [1s, 14s, 45s, 60s, 61s, 62s, 63s, 68s, 72s, 90s, 5m, 1h, 24h * 400]

type StepChoice = Int where 0 <= it < steps.size
type Second = Int where 1 <= it <= 60
type PollGap = Int where 1 <= it <= 14  // A driver who polled less often could miss their offer.

data Setback {
  step: StepChoice,
  at: Second,  // after the request, or after its first offer if that `lapses`
  restarts: Bool,
  batch_seconds: Second?,
  lapses: Bool,
  poll_gap: PollGap,
}

// Di polls all along, and drives into Ann's reach when the clock is set back.
fn check_delay(setback: Setback) {
  Setback { step, at, restarts, batch_seconds, lapses, poll_gap } = setback
  in_town((ann, dan) => {
    var di = sign_up_as("driver", "di")
    if batch_seconds is not none {
      _ = start_trial(Plan { ..no_settling_plan, seed: batched_first, blocks: 2, batch_seconds })
    }

    _ = request_ride(ann, 10)
    if lapses { expect offer_within(62s, dan, 0) == 10 }

    // With a good clock, she'd get the offer at the first try after she came into reach.
    (waits_from, between_tries) = (if lapses { 15 } else { 0 }, batch_seconds else 1)
    var due = waits_from + between_tries
    while due <= at.round_up(poll_gap) { due += between_tries }

    began = Clock.monotonic()
    for second in 0..due + 65 {
      if second == at {
        if restarts { kill() }
        move_clock(-steps[step])
        if restarts { start([]) }

        // The library refuses a session that begins over 30 days from now.
        if steps[step] > 24h * 30 { di = log_in("di") }
      }

      if second % poll_gap == 0 and offer_to(di, if second < at { 5_000 } else { 100 }) == 90 {
        return
      }

      wait(began + 1s * (second + 1) - Clock.monotonic())
    }

    expect offer_to(di, 100) == 90
  })
}

test "no setting back of the clock delays an offer by more than 65 seconds" (setback: Setback) {
  check_delay(setback)
}

test "nor does one that comes at the last second, after a time with no calls" {
  (step, restarts) = (each(0..steps.size), each(false, true))
  lapse = Setback { step, at: 13, restarts, batch_seconds: none, lapses: true, poll_gap: 14 }
  check_delay(each(lapse, Setback { ..lapse, at: 56, batch_seconds: 57, lapses: false }))
}
