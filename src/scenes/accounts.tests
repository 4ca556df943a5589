import server/scenarios
import ./helpers { add_zone, log_in, set_role, sign_up, sign_up_as, with_server }

with scenarios

test "only an admin appoints, and an economist sees zones for as long as they're one" {
  with_server(() => {
    (root, eve, ann) = (log_in("root"), sign_up_as("economist", "eve"), sign_up("ann"))
    expect set_role(ann, "ann", "economist").status() == 403
    expect set_role(eve, "ann", "driver").status() == 403
    expect set_role(root, "nobody", "driver").status() == 404

    expect add_zone(eve, "town", 0).status() == 201
    expect eve.get("/zones").text_at("zones.0.name") == "town"
    expect set_role(root, "eve", "driver").status() == 200
    expect eve.get("/zones").status() == 403
  })
}

test "an admin who was appointed by mistake can be dismissed" {
  with_server(() => {
    (root, amy) = (log_in("root"), sign_up_as("admin", "amy"))
    expect amy.get("/trials").status() == 200
    expect set_role(root, "amy", "driver").status() == 200
    expect amy.get("/trials").status() == 403
  })
}
