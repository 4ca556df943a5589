// Each address's allowance of new rides.
import tasks
import server/scenarios {
  DiskFault, TestClient, move_clock, run_command, set_disk_fault, start, wait,
}
import ../main
import ./helpers {
  cancel_ride, in_town, move_ride, no_settling_plan, out_of_town, refusal, request_and_cancel,
  request_ride, set_clock, sign_up, start_trial, under_key,
}

with scenarios

fn restart_with_allowance(rides: Int) {
  start(["RIDES_PER_ADDRESS={rides}", "STET_BEHIND_PROXY=http"])
}

fn calling_from(address: Str, client: TestClient) -> TestClient {
  client.with_header("x-forwarded-for", address)
}

test "an address's accounts share an allowance, which only new rides use" {
  in_town((ann, _) => {
    restart_with_allowance(3)
    (trial, bo) = (start_trial(no_settling_plan), sign_up("bo"))
    expect request_ride(ann, out_of_town).status() == 422
    for _ in 0..2 { request_and_cancel(ann) }
    bos = request_ride(under_key(bo, "k"), 80)
    expect bos.status() == 201
    refused = request_ride(ann, 80)
    expect refused.status() == 429 and refused.text_at("error") == "too_many"
    expect trial.get("/requests").int_at("requests.size") == 3
    expect request_ride(ann, out_of_town).status() == 422
      and refusal(request_ride(bo, 80)) == "409 has_ride"

    repeat = request_ride(under_key(bo, "k"), 80)
    expect repeat.status() == 201 and repeat.body == bos.body
    id = bos.text_at("id")
    expect move_ride(bo, id, 240).status() == 200 and cancel_ride(bo, id).status() == 200
    expect request_ride(calling_from("192.0.2.1", sign_up("cy")), 80).status() == 201

    wait(9h)
    expect request_ride(ann, 80).status() == 201 and refusal(request_ride(bo, 80)) == "429 too_many"
  })
}

// The last two are in one IPv6 /48, and so count as one.
table Address | ip: Str           | allowance: Size {
  home        | "192.0.2.1"       | 0
  next_door   | "192.0.2.2"       | 1
  office      | "2001:db8:1:1::1" | 2
  upstairs    | "2001:db8:1:2::9" | 2
}

type Who = Int where 0 <= it <= 2
type Tries = Int where 1 <= it <= 8
type Hours = Int where 1 <= it <= 30
type Days = Int where -2 <= it <= 2

type Step =
  | ride(Who, Address, Tries)
  | ask_outside_town(Who, Address)
  | ask_on_full_disk(Who, Address)
  | pause(Hours)
  | set_clock(Days)

type Steps = List<Step> where it.size <= 12

// With an allowance of 3, a ride costs 8 hours, and an address can save up 24.
fn play(steps: Steps) {
  in_town((ann, _) => {
    restart_with_allowance(3)
    riders = [ann, sign_up("bo"), sign_up("cy")]
    var hours_saved = List.filled(3, 24)
    for at, step in steps {
      match step {
        :ride(who, address, tries) => for try_number in 0..tries {
          rider = under_key(calling_from(address.ip, riders[who]), "k{at}-{try_number}")
          reply = request_ride(rider, 80)
          if hours_saved[address.allowance] < 8 {
            expect reply.status() == 429
          } else {
            hours_saved[address.allowance] -= 8
            expect cancel_ride(rider, reply.text_at("id")).status() == 200
            expect request_ride(rider, 80).body == reply.body
          }
        }
        :ask_outside_town(who, address) => {
          expect request_ride(calling_from(address.ip, riders[who]), out_of_town).status() == 422
        }
        :ask_on_full_disk(who, address) => {
          set_disk_fault(:full, optional: true)
          expect request_ride(calling_from(address.ip, riders[who]), 80).status()
            == if hours_saved[address.allowance] < 8 { 429 } else { 507 }
          set_disk_fault(:ok)
        }
        :pause(hours) => {
          wait(1h * hours, jumps: 10)
          for edit saved in hours_saved { saved = min(saved + hours, 24) }
        }
        :set_clock(days) => {
          move_clock(24h * days)
          wait(2s)
        }
      }
    }
  })
}

test "whoever calls and whatever the clock says, an address gets just its allowance" (
  steps: Steps,
) {
  play(steps)
}

test "a spent allowance comes back only with time, and never past its size" {
  between = each(
    Step.pause(7),
    :pause(8),
    :pause(30),
    :set_clock(2),
    :set_clock(-2),
    :ask_on_full_disk(0, :home),
  )

  play([:ride(0, :office, 4), between, :ride(1, :upstairs, 4), :pause(8), :ride(2, :office, 2)])
}

test "riders who all call at once get the whole allowance, and no more" {
  in_town((ann, _) => {
    restart_with_allowance(3)
    riders = [ann, sign_up("bo"), sign_up("cy"), sign_up("di")]
    statuses = simulate(only: [], () => tasks.map_index(12, i => {
      request_ride(riders[i % 4], if i < 4 { out_of_town } else { 80 }).status()
    }))

    expect statuses.sorted() == [201, 201, 201, 409, 409, 409, 422, 422, 422, 422, 429, 429]
  })
}

test "a failing disk doesn't refill an allowance" {
  fault = each(DiskFault.error, :error_after(1), :error_after(2))
  in_town((ann, _) => {
    restart_with_allowance(3)
    (trial, others) = (start_trial(no_settling_plan), ["bo", "cy", "di"].map(name => sign_up(name)))
    for _ in 0..2 { request_and_cancel(ann) }
    set_disk_fault(fault, optional: true)
    _ = request_ride(ann, 80)
    wait(5s)
    set_disk_fault(:ok)
    wait(1m)
    for rider in others { _ = request_ride(rider, 80) }
    expect trial.get("/requests").int_at("requests.size") == 3
  })
}

test "the server starts only if RIDES_PER_ADDRESS is a positive integer" {
  value = each("0", "-1", "1.5", "lots")
  scenarios.run(main.main, autostart: false, settings: ["RIDES_PER_ADDRESS={value}"], () => {
    ended = run_command("")
    expect ended.exit_code == 2 and ended.stderr.contains("RIDES_PER_ADDRESS")
  })
}

test "an allowance may be as small as one, or as large as an Int" {
  rides = each(1, Int.max_value())
  in_town((ann, _) => {
    restart_with_allowance(rides)
    request_and_cancel(ann)
    expect request_ride(ann, 80).status() == if rides == 1 { 429 } else { 201 }
  })
}
