// Members, their roles, and who may change them.
import tasks
import server/scenarios { TestClient }
import ../access { Role }
import ./helpers {
  add_zone, half_hour_plan, in_town, log_in, poll, request_ride, set_role, set_up_town, sign_up,
  sign_up_as, start_trial, status_of, with_server,
}

with scenarios

test "only an admin appoints, and an economist sees zones for as long as they're one" {
  with_server(() => {
    (root, eve, ann) = (log_in("root"), sign_up_as("economist", "eve"), sign_up("ann"))
    expect set_role(ann, "ann", "economist").status() == 403
    expect set_role(eve, "ann", "driver").status() == 403
    expect set_role(root, "nobody", "driver").status() == 404

    expect add_zone(eve, "town", 0).status() == 201
    expect eve.get("/zones").text_at("zones.0.name") == "town"
    expect set_role(root, "eve", "driver").status() == 200
    expect eve.get("/zones").status() == 403
  })
}

test "an admin who was appointed by mistake can be dismissed" {
  with_server(() => {
    (root, amy) = (log_in("root"), sign_up_as("admin", "amy"))
    expect amy.get("/trials").status() == 200
    expect set_role(root, "amy", "driver").status() == 200
    expect amy.get("/trials").status() == 403
  })
}

// Whether they may ride, drive, see the trials and appoint.
fn powers(member: TestClient) -> List<Bool> {
  replies = [
    member.get("/rides"),
    poll(member, 0),
    member.get("/trials"),
    set_role(member, "nobody", "rider"),
  ]

  expect replies.all(reply => [200, 403, 404].has(reply.status()))
  replies.map(reply => reply.status() != 403)
}

test "any role can be changed to any other, and leaves just the new one's powers" {
  (was, role) = (each(Role.all), each(Role.all))
  with_server(() => {
    amy = sign_up_as(was.name, "amy")
    expect set_role(log_in("root"), "amy", role.name).status() == 200
    expect powers(amy) == match role {
      :rider => [true, false, false, false]
      :driver => [false, true, false, false]
      :economist => [false, false, true, false]
      :admin => [false, false, true, true]
    }
  })
}

test "one admin is left, even if two dismiss each other and themselves at once" {
  with_server(() => {
    (names, admins) = (["root", "amy"], [log_in("root"), sign_up_as("admin", "amy")])
    statuses = simulate(only: [], () => tasks.map_index(4, i => {
      set_role(admins[i % 2], names[i / 2], "rider").status()
    }))

    expect statuses.sorted() == [200, 403, 403, 403]
    expect admins.count(admin => powers(admin)[3]) == 1
  })
}

test "a member can be given a role whatever their name is" {
  name = each("dan@example.com", "dan@home", "dan@", "@dan", "d n+1;?#%2F", "dän@exämple.com")
  with_server(() => {
    dan = sign_up_as("driver", name.percent_encode().replace("%40", "@"))
    expect poll(dan, 0).status() == 200
  })
}

test "an email address is found however it's spelled, and is refused as any other name is" {
  with_server(() => {
    _ = set_up_town()
    (trial, dan) = (start_trial(half_hour_plan), sign_up("dan@example.com"))
    expect set_role(trial.root, "DAN%40example.com", "economist").status() == 200
    expect dan.get("/trials/{trial.id}/results").status() == 200
    expect set_role(trial.root, "nobody@example.com", "driver").status() == 404

    eve = sign_up_as("admin", "eve@example.com")
    expect set_role(eve, "eve@example.com", "rider").status() == 403
  })
}

test "logging out ends just that session, and leaves the member's ride alone" {
  in_town((ann, _) => {
    second = log_in("ann")
    _ = (request_ride(ann, 80), ann.post("/logout", ""))
    expect ann.get("/rides").status() == 401 and status_of(second) == "waiting"
  })
}
