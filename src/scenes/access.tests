// These tests find each route by themselves, including any that's added later.
import server/access_test { Customer }
import server/request_search
import server/scenarios { TestClient, fill_in_path, move_clock, served_routes, stored_rows, wait }
import server/two_worlds
import ./helpers {
  Plan, add_zone, answer, batched_first, cancel_ride, driver_at, log_in, move_ride, nearest_first,
  next_offer, out_of_town, point_at, poll, post_plan, request_and_cancel, request_ride, set_up_town,
  sign_up, sign_up_as, start_trial, under_key, with_server,
}

with scenarios

fn with_trial(scene: fn()) {
  with_server(() => {
    root = set_up_town()
    _ = start_trial()
    _ = (add_zone(root, "port", 1), add_zone(root, "hill", 2))
    scene()
  })
}

fn read_second_page(reader: TestClient, path: Str) {
  expect reader.get("{path}?from={reader.get("{path}?limit=1").text_at("next")}").status() == 200
}

// A customer is a rider and the driver who serves them. They pass through each status of a ride.
// Each is out of the others' reach, since any driver nearby may rightly be offered a ride.
fn set_up_customer(name: Str) -> Customer {
  place = 2_000 * (access_test.names.find(name) else panic("it's one of the test's names"))
  (rider, driver) = (sign_up(name), driver_at("{name}-driver", place))
  _ = request_ride(rider, place)
  served = next_offer(driver, place)
  _ = (answer(driver, served, "accept"), answer(driver, served, "pickup"))
  _ = (poll(driver, place), request_ride(rider, place))
  _ = answer(driver, next_offer(driver, place), "decline")
  _ = cancel_ride(rider, rider.get("/rides").text_at("rides.0.id"))
  _ = request_ride(rider, place)
  _ = answer(driver, next_offer(driver, place), "accept")

  // Only a waiting ride can move, so this one is out of every driver's reach.
  mover = sign_up("{name}-mover")
  _ = move_ride(mover, request_ride(mover, place + 990).text_at("id"), place + 1_000)

  (spare, economist) = (log_in(name), sign_up_as("economist", "{name}-economist"))
  plan = Plan { zones: ["port", "hill"], seed: 1, blocks: 2, block_minutes: 1, settling_minutes: 0 }
  _ = economist.post("/trials/{post_plan(economist, plan).text_at("id")}/stop", "")
  read_second_page(rider, "/rides")
  root = log_in("root")
  read_second_page(root, "/trials")
  trials = root.get("/trials")
  in_town = trials.text_at("trials.{trials.int_at("trials.size") - 1}.id")
  read_second_page(root, "/trials/{in_town}/requests")
  Customer {
    people: [rider, driver, mover],
    staff: [root, economist],
    staff_only: ["/zones/*", "/trials/*", "/members/*"],
    refused: [(rider, "/driver/*"), (rider, "/offers/*"), (driver, "/rides/*")],
    leavers: [(spare, spare.new_request("POST", "/logout", ""))],
  }
}

test "each route keeps customers apart, and keeps them from the staff's routes" {
  set_time_limit(5m)
  access_test.run(with_trial, set_up_customer)
}

test "no sequence of requests breaks a rule" (seed: request_search.Seed) {
  set_time_limit(5m)
  request_search.run(with_trial, seed, set_up_customer)
}

test "no call that a rider or a driver can repeat stores more each time" {
  set_time_limit(2m)
  with_server(() => {
    _ = set_up_town()
    (ann, dan) = (sign_up("ann"), driver_at("dan", 0))
    ids = [request_ride(ann, 40).text_at("id"), next_offer(dan, 0)]
    (method, pattern) = each(served_routes().filter(route => route.0 != "GET"))
    (caller, path) = (each(ann, dan), each(fill_in_path(pattern, ids)))
    body = each("", point_at(0), "\{\"pickup\":{point_at(0)}\}")

    // The keys that make a retry safe are stored too, so each call has a new one.
    var rows = List<Size>()
    for at in 0..4 {
      _ = under_key(caller, "key-{at}").call(method, path, body)
      rows.push(stored_rows().size)
    }

    expect rows.all(count => count <= rows[0])
  })
}

test "a rider and a driver are sent the same under either policy" {
  set_time_limit(5m)

  // The generated logins are slowed down, and so span many rounds if a rider is still waiting.
  // Those draw on the simulation's random numbers, and a new token would then differ by chance.
  is_waiting = each(true, false)
  except: List<Str> = if is_waiting { ["POST /login"] } else { [] }
  two_worlds.run(with_server, except: except, worlds => {
    (root, ann, dan) = (set_up_town(), sign_up("ann"), sign_up_as("driver", "dan"))
    _ = worlds.secretly_either(
      owner: root,
      outsiders: [ann, dan],
      () => post_plan(root, Plan { seed: nearest_first }),
      () => post_plan(root, Plan { seed: batched_first }),
    )

    ride = request_ride(ann, 40).text_at("id")
    expect move_ride(ann, ride, 50).status() == 200
    expect ann.post("/login", "name=ann&password=ann+password", :form).status() == 200
    expect ann.post("/login", "name=ann&password=wrong+password", :form).status() == 401
    if not is_waiting { _ = cancel_ride(ann, ride) }
  })
}

// Lets a round pass with the date moved on by a batch's wait. It's then the same round that makes
// the offers under either policy, so that the replies can be compared to the millisecond.
fn skip_to_offer(driver: TestClient) -> Text {
  wait(100ms)
  _ = poll(driver, 0)
  move_clock(11s)
  wait(2s)
  poll(driver, 0).text_at("offer.id")
}

type Ending = offered | moved | accepted | picked_up | declined | lapsed | canceled | went_off_shift

test "from an offer to the end of a ride, both are still sent the same under either policy" {
  set_time_limit(5m)
  ending = each(Ending.all)

  // The test above covers logging in, and says why it's left out here.
  two_worlds.run(with_server, except: ["POST /login"], worlds => {
    (root, ann, dan) = (set_up_town(), sign_up("ann"), sign_up_as("driver", "dan"))
    _ = worlds.secretly_either(
      owner: root,
      outsiders: [ann, dan],
      () => post_plan(root, Plan { seed: nearest_first }),
      () => post_plan(root, Plan { seed: batched_first }),
    )

    // An earlier ride gives her list a second page.
    request_and_cancel(ann)
    ride = request_ride(ann, 40).text_at("id")
    offer = skip_to_offer(dan)
    expect request_ride(ann, 40).status() == 409 and answer(dan, offer, "pickup").status() == 409
    expect move_ride(ann, ride, 40).status() == 200
      and move_ride(ann, ride, out_of_town).status() == 422
    if ending is not :offered | :moved | :lapsed {
      expect answer(dan, offer, "accept").status() == 200
      expect move_ride(ann, ride, 50).status() == 409
    }

    match ending {
      :offered | :accepted => {}
      :moved => expect move_ride(ann, ride, 5_000).status() == 200  // out of his reach
      :picked_up => expect answer(dan, offer, "pickup").status() == 204
      :declined => expect answer(dan, offer, "decline").status() == 204
      :lapsed => wait(16s)
      :canceled => expect cancel_ride(ann, ride).status() == 200
      :went_off_shift => expect dan.delete("/driver/shift").status() == 204
    }

    _ = (poll(dan, 0), ann.get("/rides?from={ann.get("/rides?limit=1").text_at("next")}"))
    for outsider in [ann, dan] { expect outsider.delete("/zones/town").status() == 403 }
    if ending is not :offered { _ = answer(dan, offer, "accept") }
    if ending is :picked_up { expect cancel_ride(ann, ride).status() == 409 }
  })
}
