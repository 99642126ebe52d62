"""The Python side of legacy.stet. It only converts values for practice_queue."""
import practice_queue

from stet import Answer, Refusal, Verdict

MEMBER_REFUSALS = {
    "curfew": Refusal.past_curfew,
    "limit": Refusal.over_limit,
    "busy": Refusal.elsewhere,
}


def old_request(request):
    members = [
        practice_queue.Trainee(member.name, member.daily_limit, member.curfew)
        for member in request.members
    ]
    return practice_queue.Request(request.id, request.date, request.start, request.end, members)


def verdict_of(answer):
    if answer.room is not None:
        return Verdict.given(answer.room)
    if answer.reason == "full":
        return Verdict.refused(Refusal.no_studio)
    return Verdict.refused(MEMBER_REFUSALS[answer.reason](answer.who))


class Calendar:
    def __init__(self, studios):
        self.calendar = practice_queue.RoomCalendar(studios)

    @staticmethod
    def open(studios):
        return Calendar(studios)

    def book(self, request_id, date, hours):
        return self.calendar.book(request_id, date, hours.start, hours.end)

    def release(self, request_id, date):
        self.calendar.release(request_id, date)


class PracticeQueue:
    def __init__(self, studios):
        self.queue = practice_queue.PracticeQueue(studios)

    @staticmethod
    def start(studios):
        return PracticeQueue(studios)

    def advance_to(self, date):
        self.queue.advance_to(date)

    def award(self, requests):
        answers = self.queue.award([old_request(request) for request in requests])
        return [Answer(answer.request_id, answer.score, verdict_of(answer)) for answer in answers]

    def cancel(self, request_id):
        self.queue.cancel(request_id)

    def score(self, name):
        return self.queue.scores.get(name, 0.0)
