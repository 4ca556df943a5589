// Each address's allowance of new rides.
import server/scenarios { TestClient, start, wait }
import ./helpers { sign_up, under_key }
import ./town { cancel, in_town, move, refusal, request, start_trial }

with scenarios

fn restart_with_allowance(rides: Int) {
  start(["RIDES_PER_ADDRESS={rides}", "STET_BEHIND_PROXY=http"])
}

fn calling_from(address: Str, client: TestClient) -> TestClient {
  client.with_header("x-forwarded-for", address)
}

test "an address's accounts share an allowance, which only new rides use" {
  in_town((ann, _) => {
    restart_with_allowance(3)
    (study, bo) = (start_trial(), sign_up("bo"))
    expect request(ann, 51.70).status() == 422
    for _ in 0..2 { expect cancel(ann, request(ann, 51.51)).status() == 200 }
    bos = request(under_key(bo, "k"), 51.51)
    expect bos.status() == 201
    refused = request(ann, 51.51)
    expect refused.status() == 429 and refused.text_at("error") == "too_many"
    expect study.get("/requests").int_at("requests.size") == 3
    expect request(ann, 51.70).status() == 422 and refusal(request(bo, 51.51)) == "409 has_ride"

    repeat = request(under_key(bo, "k"), 51.51)
    expect repeat.status() == 201 and repeat.body == bos.body
    expect move(bo, bos, 51.52).status() == 200 and cancel(bo, bos).status() == 200
    expect request(calling_from("192.0.2.1", sign_up("cy")), 51.51).status() == 201

    wait(9h)
    expect request(ann, 51.51).status() == 201 and refusal(request(bo, 51.51)) == "429 too_many"
  })
}
