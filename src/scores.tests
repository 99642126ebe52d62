import ./fixtures { ara, bomi, chae, dain, day, request }

fn ledger_of(sessions: [Request]) -> Ledger {
  var ledger = Ledger.new()
  for session in sessions { ledger.charge(session) }
  ledger
}

test "a score fades by a tenth each night, and in the end to nothing" {
  ledger = ledger_of([request("a", 1, "19:00-20:40", [ara])])
  expect ledger.score(ara, day(1)) == 100 * minute
  expect ledger.score(ara, day(2)) == 90 * minute
  expect ledger.score(ara, day(3)) == 81 * minute
  expect ledger.score(ara, day(180)) > 0
  expect ledger.score(ara, day(each(190, 1_000_000))) == 0
  expect ledger.score(bomi, day(1)) == 0
}

test "a rehearsal's members share its minutes" {
  ledger = ledger_of([request("a", 1, "19:00-20:40", [chae, ara, bomi])])
  expect [chae, ara, bomi, dain].map(trainee => ledger.score(trainee, day(1)) / minute)
    == [34, 33, 33, 0]
}

test "a cancelled session leaves no trace, whatever came before and after it" {
  before = request("a", 1, "19:00-20:07", [ara, bomi])
  cancelled = request("b", 2, "19:00-20:31", [bomi, chae, ara])
  after = request("c", 9, "19:00-19:53", [chae, dain])
  var ledger = ledger_of([before, cancelled, after])
  for _ in 0..each(1, 2) { ledger.cancel(cancelled) }

  trainee = each(ara, bomi, chae, dain)
  expect ledger.score(trainee, day(20)) == ledger_of([before, after]).score(trainee, day(20))
}

test "cancelling a request that was never awarded refunds nothing" {
  var ledger = ledger_of([request("a", 1, "19:00-20:00", [ara])])
  ledger.cancel(request("b", 1, "20:00-21:00", [ara, bomi]))
  expect ledger.score(ara, day(1)) == 60 * minute and ledger.score(bomi, day(1)) == 0
}
