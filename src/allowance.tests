import tasks

const limit = BucketLimit { n: 3, per: 24h, burst: 3 }

test "an address is forgotten only once its allowance is whole again"
    with settings.Given = settings.give(limit) {
  var allowances: Allowances = store.Table()
  spend(edit allowances, Origin { address: 7, limit, at: Clock.monotonic() }, Clock.now())
  hours = each(7, 8)
  _ = tasks.sleep(1h * hours)
  forget_if_full(edit allowances, 7, Clock.now())
  expect allowances.has(7) == (hours < 8)
}
