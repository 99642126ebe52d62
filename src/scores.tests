import ./fixtures { ara, bomi, chae, dain, day, request }

fn ledger_of(sessions: [Request], cap: ScoreCap? = none) -> Ledger {
  var ledger = Ledger.new(cap)
  for session in sessions { ledger.charge(session) }
  ledger
}

test "a score fades by a tenth each night, and in the end to nothing" {
  ledger = ledger_of([request("a", 1, "19:00-20:40", [ara])])
  expect ledger.score(ara, day(1)) == 100 * minute
  expect ledger.score(ara, day(2)) == 90 * minute
  expect ledger.score(ara, day(3)) == 81 * minute
  expect ledger.score(ara, day(180)) > 0
  expect ledger.score(ara, day(each(190, 1_000_000))) == 0
  expect ledger.score(bomi, day(1)) == 0
}

test "a rehearsal's members share its minutes" {
  ledger = ledger_of([request("a", 1, "19:00-20:40", [chae, ara, bomi])])
  expect [chae, ara, bomi, dain].map(trainee => ledger.score(trainee, day(1)) / minute)
    == [34, 33, 33, 0]
}

test "a cancelled session leaves no trace, whatever came before and after it" {
  before = request("a", 1, "19:00-20:07", [ara, bomi])
  cancelled = request("b", 2, "19:00-20:31", [bomi, chae, ara])
  after = request("c", 9, "19:00-19:53", [chae, dain])
  var ledger = ledger_of([before, cancelled, after])
  for _ in 0..each(1, 2) { ledger.cancel(cancelled) }

  trainee = each(ara, bomi, chae, dain)
  expect ledger.score(trainee, day(20)) == ledger_of([before, after]).score(trainee, day(20))
}

test "cancelling a request that was never awarded refunds nothing" {
  var ledger = ledger_of([request("a", 1, "19:00-20:00", [ara])])
  ledger.cancel(request("b", 1, "20:00-21:00", [ara, bomi]))
  expect ledger.score(ara, day(1)) == 60 * minute and ledger.score(bomi, day(1)) == 0
}

test "a score that would go over the cap becomes the cap, and fades from there" {
  var ledger = ledger_of([request("a", 1, "18:00-20:00", [ara])], cap: 100)
  expect ledger.score(ara, day(1)) == 100 * minute
  expect ledger.score(ara, day(2)) == 90 * minute

  ledger.charge(request("b", 2, "18:00-19:00", [ara]))
  expect ledger.score(ara, day(2)) == 100 * minute
  expect ledger.score(ara, day(4)) == 81 * minute
}

test "a rehearsal is shared before the cap, and what's forgiven isn't passed on" {
  sessions = [request("a", 1, "15:00-16:30", [ara]), request("b", 1, "19:00-20:20", [ara, bomi])]
  ledger = ledger_of(sessions, cap: 100)
  expect [ara, bomi].map(trainee => ledger.score(trainee, day(1))) == [100 * minute, 40 * minute]
}

test "those who reach the cap on one day stay tied, however they got there" {
  sessions = [
    request("far over", 2, "15:00-18:00", [ara]),
    request("b", 1, "15:00-16:40", [bomi]),
    request("just over", 2, "19:00-19:11", [bomi]),
    request("c", 1, "17:00-18:40", [chae]),
    request("right on it", 2, "20:00-20:10", [chae]),
  ]
  ledger = ledger_of(sessions, cap: 100)
  uncapped = ledger_of([request("d", 2, "15:00-16:40", [dain])])
  trainee = each(ara, bomi, chae)
  for today in day(2).through(day(200)) {
    expect ledger.score(trainee, today) == uncapped.score(dain, today)
  }
}

test "under a cap, a cancellation leaves the score that the other sessions would have" {
  a = request("a", 1, "15:00-17:00", [ara])
  b = request("b", 2, "15:00-16:00", [ara])
  c = request("c", 2, "19:00-19:30", [ara])
  (cancelled, minutes) = each((a, 90), (b, 100), (c, 100))
  var ledger = ledger_of([a, b, c], cap: 100)
  ledger.cancel(cancelled)
  expect ledger.score(ara, day(2)) == minutes * minute
}
