// Calls that arrive again, late, under the same idempotency key. moves.tests has those for moves.
import tasks
import server/scenarios { Call, Reply, TestClient, kill, start, stored_rows, wait }
import ./helpers {
  answer, cancel_ride, driver_at, in_town, lasting_rows, next_offer, offer_to, point_at, poll,
  refusal, request_ride, set_role, set_up_town, sign_up, sign_up_as, status_of, under_key,
  with_server,
}

with scenarios

// Returns Dan, who polled under the key k1 just before he picked Ann up.
fn driver_with_passenger() -> TestClient {
  dan = driver_at("dan", 0)
  _ = request_ride(sign_up("ann"), 40)
  offer = next_offer(dan, 0)
  _ = answer(dan, offer, "accept")
  expect poll(under_key(dan, "k1"), 40).text_at("offer.id") == offer
  expect answer(dan, offer, "pickup").status() == 204
  dan
}

test "a poll that's repeated after a pickup doesn't make its driver available" {
  (restarts, shares_key) = (each(false, true), each(false, true))
  with_server(() => {
    _ = set_up_town()
    (dan, di, bo) = (driver_with_passenger(), sign_up_as("driver", "di"), sign_up("bo"))
    if restarts {
      kill()
      start([])
    }

    repeat = poll(under_key(dan, "k1"), 40)
    expect repeat.status() == 200 and repeat.json_at("offer") == "null"
    _ = (poll(if shares_key { under_key(di, "k1") } else { di }, 100), request_ride(bo, 40))
    wait(2s)
    expect offer_to(di, 100) == 60
  })
}

test "a poll under a new key runs, and a repeat shows the offer that the driver holds now" {
  with_server(() => {
    _ = set_up_town()
    dan = driver_with_passenger()
    _ = (poll(under_key(dan, "k1"), 40), poll(under_key(dan, "k2"), 40))
    di = driver_at("di", 100)
    _ = request_ride(sign_up("bo"), 40)
    wait(2s)
    expect offer_to(under_key(dan, "k1"), 40) == 0 and offer_to(di, 100) is none
  })
}

test "going off shift again under an old key doesn't give up a ride, however many polls came since" {
  with_server(() => {
    _ = set_up_town()
    (dan, ann) = (driver_at("dan", 0), sign_up("ann"))
    expect under_key(dan, "k1").delete("/driver/shift").status() == 204
    for at in 0..30 { _ = poll(under_key(dan, "poll-{at}"), 0) }
    _ = request_ride(ann, 40)
    offer = next_offer(dan, 0)
    _ = answer(dan, offer, "accept")

    expect under_key(dan, "k1").delete("/driver/shift").status() == 204
    expect status_of(ann) == "accepted"
    expect answer(dan, offer, "pickup").status() == 204
  })
}

test "no poll is refused for using many keys, and a second thousand stores no more" {
  set_time_limit(2m)
  with_server(() => {
    _ = set_up_town()
    dan = sign_up_as("driver", "dan")
    var sizes = List<Int>()
    for thousand in 0..2 {
      for at in 0..1_000 {
        expect poll(under_key(dan, "key-{thousand}{at.zero_pad(3)}"), 0).status() == 200
      }

      sizes.push(stored_rows().sum(row => row.key.size + row.value.size))
    }

    expect sizes[1] <= sizes[0]
  })
}

fn is_anyone_on_shift() -> Bool { not stored_rows("shifts").is_empty() }

test "each route keeps a driver's last 20 keys, and an older one runs again" {
  newer = each(19, 20)
  with_server(() => {
    _ = set_up_town()
    dan = sign_up_as("driver", "dan")
    for at in 0..=newer {
      _ = poll(under_key(dan, "k{at}"), 0)
      expect is_anyone_on_shift()
      _ = under_key(dan, "k{at}").delete("/driver/shift")
      expect not is_anyone_on_shift()
    }

    _ = poll(under_key(dan, "k0"), 0)
    expect is_anyone_on_shift() == (newer == 20)
    _ = (poll(dan, 0), under_key(dan, "k0").delete("/driver/shift"))
    expect is_anyone_on_shift() == (newer == 19)
  })
}

test "an empty key is no key, and long ones are told apart without being stored" {
  long = "k".repeat(10_000)
  keys: List<Text> = if each(true, false) { ["", ""] } else { ["{long}1", "{long}2"] }
  with_server(() => {
    _ = set_up_town()
    dan = sign_up_as("driver", "dan")
    for key in keys {
      _ = (dan.delete("/driver/shift"), poll(under_key(dan, key), 0))
      expect is_anyone_on_shift()
    }

    expect stored_rows("recent_keys").sum(row => row.value.size) < 200
  })
}

test "a call that was refused leaves its key unused, and a used one outlasts a change of role" {
  with_server(() => {
    root = set_up_town()
    dan = under_key(sign_up_as("driver", "dan"), "k1")
    expect dan.post("/driver/poll", `{"lat":91,"lon":0}`).status() == 400
    expect poll(dan, 0).status() == 200 and is_anyone_on_shift()
    _ = set_role(root, "dan", "rider")
    expect poll(dan, 0).status() == 403
    _ = set_role(root, "dan", "driver")
    expect poll(dan, 50).status() == 200 and not is_anyone_on_shift()
  })
}

test "whatever fails as polls and their twins race, one that was acknowledged doesn't run again" {
  set_time_limit(5m)
  with_server(() => {
    _ = set_up_town()
    dan = sign_up_as("driver", "dan")
    phones = ["k1", "k1", "k2"].map(key => under_key(dan, key))
    replies = simulate(() => tasks.map_index(3, i => poll(phones[i], 0)))
    expect dan.delete("/driver/shift").status() == 204
    for i, reply in replies {
      if reply.end is :status(200) { expect poll(phones[i], 0).status() == 200 }
    }

    expect not is_anyone_on_shift()
  })
}

type Who = Int where 0 <= it <= 1
type Action = request | poll | leave | accept | decline | serve | crash

// A driver makes at most one call to a route in each step, so every key is one of their last 20.
type Steps = List<(Who, Action)> where it.size <= 20

// Makes a call under a new key, and adds it to `sent`.
fn send_new(edit sent: List<Call>, driver: TestClient, method: Str, path: Str, body: Str) -> Reply {
  call = under_key(driver, "key-{sent.size}").new_request(method, path, body)
  reply = call.send()
  expect [200, 204].has(reply.status())
  sent.push(call)
  reply
}

fn poll_and_answer(edit sent: List<Call>, driver: TestClient, answers: [Str]) {
  polled = send_new(edit sent, driver, "POST", "/driver/poll", point_at(sent.size))
  if polled.json_at("offer") == "null" { return }
  for action in answers {
    _ = send_new(edit sent, driver, "POST", "/offers/{polled.text_at("offer.id")}/{action}", "")
  }
}

// Accepting ignores its key, so its repeat gets 404 once the offer has gone.
fn status_of_repeat(call: Call) -> Int {
  match call.path.split('/').list() {
    [_, "driver", "poll"] => 200
    [_, "offers", offer, "accept"] => if stored_rows("rides")
        .any(row => row.value.contains(offer)) {
      200
    } else {
      404
    }
    else => 204
  }
}

fn play_and_repeat(steps: Steps) {
  with_server(() => {
    _ = set_up_town()
    riders = ["ann", "bo"].map(name => sign_up(name))
    drivers = ["dan", "di"].map(name => driver_at(name, 0))
    var sent = List<Call>()
    for (who, action) in steps {
      match action {
        :request => _ = request_ride(riders[who], 40)
        :poll => poll_and_answer(edit sent, drivers[who], [])
        :leave => _ = send_new(edit sent, drivers[who], "DELETE", "/driver/shift", "")
        :accept => poll_and_answer(edit sent, drivers[who], ["accept"])
        :decline => poll_and_answer(edit sent, drivers[who], ["decline"])
        :serve => poll_and_answer(edit sent, drivers[who], ["accept", "pickup"])
        :crash => {
          kill()
          start([])
        }
      }

      wait(50ms)
    }

    wait(1s)  // for the round that makes any offer that's still to come
    rows = lasting_rows()
    for call in sent {
      expect call.send().status() == status_of_repeat(call)
      expect lasting_rows() == rows
    }
  })
}

test "whatever came between, a repeat of any call of a driver's changes nothing" (steps: Steps) {
  play_and_repeat(steps)
}

test "nor does one after a ride was accepted, whatever came next" {
  play_and_repeat([(0, :request), (0, :accept), (0, each(Action.all))])
}

test "a request's key gets its first reply after a cancellation, and can't go to another pickup" {
  in_town((ann, _) => {
    phone = under_key(ann, "k")
    first = request_ride(phone, 80)
    expect cancel_ride(ann, first.text_at("id")).status() == 200
    expect refusal(request_ride(phone, 240)) == "409 key_reused"
    repeat = request_ride(phone, 80)
    expect repeat.status() == 201 and repeat.body == first.body
    expect ann.get("/rides").int_at("rides.size") == 1 and status_of(ann) == "canceled"
  })
}
