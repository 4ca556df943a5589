// Calls that come after a deadline has passed, but before the server has been able to act on it.
import server/scenarios { TestClient, set_disk_fault, wait }
import ./helpers { answer, set_role, sign_up }
import ./study { expect_fields }
import ./town { cancel, expect_offer, in_town, move, poll, refusal, request, start_trial }

with scenarios

fn fill_disk_for(time: Duration) {
  set_disk_fault(:full)
  wait(time)
  set_disk_fault(:ok)
}

// The id of the offer that a driver gets at once.
fn prompt_offer(driver: TestClient) -> Text {
  wait(50ms)
  poll(driver, 51.505).text_at("offer.id")
}

type Call = cancel | move | move_nowhere | request | dismiss_rider | leave | dismiss_driver

test "a request that ran out in an outage is unserved, whatever its rider does next" {
  call = each(Call.cancel, :move, :move_nowhere, :request, :dismiss_rider)
  in_town((ann, _) => {
    (study, ride) = (start_trial(), request(ann, 51.51))
    fill_disk_for(12m)
    match call {
      :cancel => expect refusal(cancel(ann, ride)) == "409 ended"
      :move => expect refusal(move(ann, ride, 51.52)) == "409 ended"
      :move_nowhere => expect refusal(move(ann, ride, 51.51)) == "409 ended"
      :request => expect request(ann, 51.52).status() == 201
      else => expect set_role(study.root, "ann", "driver").status() == 200
    }

    wait(5s)
    expect_fields(
      study.get("/requests"),
      "requests.0",
      `{"status": "unserved", "wait_seconds": 600}`,
    )
    expect_fields(study.get("/results"), "nearest", `{"canceled": 0, "unserved": 1}`)
  })
}

test "one that outlasted the outage can still be canceled" {
  in_town((ann, _) => {
    (study, ride) = (start_trial(), request(ann, 51.51))
    fill_disk_for(9m)
    expect cancel(ann, ride).status() == 200
    expect_fields(
      study.get("/requests"),
      "requests.0",
      `{"status": "canceled", "wait_seconds": 540}`,
    )
  })
}

test "a ride whose driver became too late in an outage is unserved, whoever calls next" {
  call = each(Call.leave, :dismiss_driver, :cancel)
  in_town((ann, dan) => {
    (study, _, ride) = (start_trial(), poll(dan, 51.505), request(ann, 51.51))
    expect answer(dan, prompt_offer(dan), "accept").int_at("pickup_seconds") == 80
    fill_disk_for(40m)
    match call {
      :leave => expect dan.delete("/driver/shift").status() == 204
      :dismiss_driver => expect set_role(study.root, "dan", "rider").status() == 200
      else => expect refusal(cancel(ann, ride)) == "409 ended"
    }

    wait(5s)
    expect_fields(
      study.get("/requests"),
      "requests.0",
      `{"status": "unserved", "wait_seconds": 1880, "had_driver": true, "declined": 0}`,
    )
  })
}

test "a driver whose offer lapsed in an outage gets no more until they poll" {
  in_town((ann, dan) => {
    (study, bo) = (start_trial(), sign_up("bo"))
    (_, ride, _) = (poll(dan, 51.505), request(ann, 51.51), prompt_offer(dan))
    fill_disk_for(20s)
    expect cancel(ann, ride).status() == 200
    expect_fields(study.get("/requests"), "requests.0", `{"status": "canceled", "lapsed": 1}`)

    _ = request(bo, 51.51)
    wait(3s)
    expect study.get("/requests").int_at("requests.1.offers") == 0
    _ = expect_offer(dan, 51.505, pickup: 51.51, seconds: 80)
  })
}
