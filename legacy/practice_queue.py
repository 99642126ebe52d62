"""The academy's older practice room queue: a room calendar, and fading usage scores.

Times are minutes since the practice day began. The lowest score is served first.
"""
from collections import defaultdict, namedtuple

NIGHTLY_FADE = 0.9

Trainee = namedtuple("Trainee", "name daily_limit curfew")
Booking = namedtuple("Booking", "room date start end")

# `room` is None if the request was turned away. Then `reason` says why, and `who` names the member
# that it's about, if any.
Answer = namedtuple("Answer", "request_id score room reason who")


class Request(namedtuple("Request", "id date start end members")):
    @property
    def booker(self):
        return self.members[0].name

    @property
    def minutes(self):
        return self.end - self.start


def overlap(a, b):
    return a.start < b.end and b.start < a.end


class RoomCalendar:
    def __init__(self, rooms):
        self.rooms = list(rooms)
        self.bookings = defaultdict(dict)  # by date, and then by key

    def book(self, key, date, start, end):
        """Books the first room that's free for the whole time. Returns it, or None."""
        wanted = Booking(None, date, start, end)
        taken = {held.room for held in self.bookings[date].values() if overlap(held, wanted)}
        for room in self.rooms:
            if room not in taken:
                self.bookings[date][key] = wanted._replace(room=room)
                return room
        return None

    def release(self, key, date):
        self.bookings[date].pop(key, None)


class PracticeQueue:
    def __init__(self, rooms):
        self.calendar = RoomCalendar(rooms)
        self.scores = defaultdict(float)
        self.sessions = {}  # the requests that were awarded, by id
        self.todays = defaultdict(list)  # today's sessions, by each member's name
        self.today = None

    def advance_to(self, date):
        if self.today is not None:
            fade = NIGHTLY_FADE ** (date - self.today).days
            for name in self.scores:
                self.scores[name] *= fade
        if date != self.today:
            self.todays.clear()
        self.today = date

    def award(self, requests):
        """Answers today's requests, lowest score first. Ties go to the one that's listed first.

        A group goes by the score of whoever booked, and she pays for all of it.
        """
        waiting = self._in_order(enumerate(requests))
        answers = []
        while waiting:
            _, request = waiting.pop()
            answer = self._answer(request)
            answers.append(answer)
            if answer.room is not None:
                self._charge(request)
                waiting = self._in_order(waiting)
        return answers

    def cancel(self, request_id):
        """Frees the room and refunds the minutes, if the request was awarded."""
        session = self.sessions.pop(request_id, None)
        if session is None:
            return
        self.calendar.release(session.id, session.date)
        self.scores[session.booker] = max(0.0, self.scores[session.booker] - session.minutes)
        if session.date == self.today:
            for member in session.members:
                self.todays[member.name].remove(session)

    def _in_order(self, waiting):
        """Sorts (position, request) pairs so that the next to be served is last."""
        return sorted(waiting, key=lambda pair: (self.scores[pair[1].booker], pair[0]), reverse=True)

    def _answer(self, request):
        score = self.scores[request.booker]
        for member in request.members:
            reason = self._obstacle(member, request)
            if reason:
                return Answer(request.id, score, None, reason, member.name)
        room = self.calendar.book(request.id, request.date, request.start, request.end)
        return Answer(request.id, score, room, "full" if room is None else None, None)

    def _obstacle(self, member, request):
        held = self.todays[member.name]
        if request.end > member.curfew:
            return "curfew"
        if sum(session.minutes for session in held) + request.minutes > member.daily_limit:
            return "limit"
        if any(overlap(session, request) for session in held):
            return "busy"
        return None

    def _charge(self, request):
        self.sessions[request.id] = request
        self.scores[request.booker] += request.minutes
        for member in request.members:
            self.todays[member.name].append(request)
