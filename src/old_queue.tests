import ./agenda
import ./day_log { Day }
import ./fixtures { ara, bomi, chae, dain, in_one_studio, request }
import ./legacy { Answer, Legacy }
import ./plan { Refusal }
import ./replay

fn replayed(requests: [Request]) -> List<Day> {
  var queue = OldQueue.new(["Moon"])
  replay.run(edit queue, in_one_studio(requests), agenda.days_of(requests))
}

fn award_of(id: Str) -> Answer { Answer { id, score: 0.0, verdict: :given("Moon") } }

test "a group jumps the line by having its freshest member book" {
  days = replayed([
    request("a", 1, "17:00-19:00", [ara]),
    request("b", 1, "19:00-19:30", [bomi]),
    request("group", 2, "19:00-20:00", [chae, ara]),
    request("solo", 2, "19:00-20:00", [bomi]),
  ])
  expect days[1].plan.sessions.map(session => session.request.id) == ["group"]
}

test "an award that breaks a curfew or a limit is caught" {
  Legacy.award.answer_next([award_of("a")])
  expect replayed([
    request("a", 1, each("21:30-22:30", "17:00-19:01"), [ara, dain]),
  ]) fails WrongAnswer { message: "giving Moon to request a would break a rule" }
}

fn refusal_of(id: Str, reason: Refusal) -> Answer {
  Answer { id, score: 0.0, verdict: :refused(reason) }
}

test "turning away a request that fits is caught, whatever the reason" {
  Legacy.award.answer_next([
    refusal_of("a", each(:no_studio, :past_curfew("Ara"), :over_limit("Ara"), :elsewhere("Ara"))),
  ])
  expect replayed([request("a", 1, "19:00-20:00", [ara])]) fails WrongAnswer {
    message: "request a was turned away, though it could have Moon",
  }
}

test "a refusal that gives the wrong reason or blames the wrong member is caught" {
  Legacy.award.answer_next([
    refusal_of("a", each(:no_studio, :past_curfew("Ara"), :over_limit("Dain"))),
  ])
  expect replayed([request("a", 1, "21:30-22:30", [ara, dain])]) fails WrongAnswer {
    message: "request a was turned away for the wrong reason",
  }
}

test "a request that's answered twice is caught" {
  Legacy.award.answer_next([award_of("a"), award_of("a")])
  expect replayed([request("a", 1, "19:00-20:00", [ara])]) fails WrongAnswer {
    message: "request a wasn't waiting for an answer",
  }
}

test "a request that's forgotten is caught" {
  Legacy.award.answer_next([])
  expect replayed([request("a", 1, "19:00-20:00", [ara])]) fails WrongAnswer {
    message: "request a got no answer",
  }
}
