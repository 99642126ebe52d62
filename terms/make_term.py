"""Prints a made-up term. The same numbers always give the same term.

usage: python3 make_term.py TRAINEES STUDIOS DAYS [SLACK]

With SLACK, each request has a window that reaches that many minutes before and after its hours.
"""
import json
import random
import sys
from datetime import date, timedelta

FIRST_DAY = date(2027, 3, 2)
NAMES = "Hana Jiwoo Minseo Sora Yuna Chaewon Dahyun Eunbi Nari Seoyeon 민지 하린".split()
RULES = [(120, "22:00"), (180, "23:00"), (240, "01:00")]  # daily limits and curfews, by age
TEAM_SIZE = 4
DAY_START, DAY_END = 6 * 60, 30 * 60


def clock(minutes):
    return f"{minutes // 60 % 24:02}:{minutes % 60:02}"


def make_trainee(number, rng):
    lap, at = divmod(number, len(NAMES))
    daily_limit, curfew = rng.choice(RULES)
    name = f"{NAMES[at]} {lap + 1}" if lap else NAMES[at]
    return {"name": name, "daily_limit": daily_limit, "curfew": curfew}


def make_request(number, day, names, slack, rng):
    at = rng.randrange(len(names))
    members = [names[at]]
    if rng.random() < 0.2:
        team = names[at - at % TEAM_SIZE :][:TEAM_SIZE]
        members += [name for name in team if name != names[at]]
    start = 60 * rng.choice([17, 18, 19, 19, 20, 20, 21, 22])
    end = start + rng.choice([60, 60, 90, 120])
    request = {
        "id": f"r{number}",
        "date": str(day),
        "from": clock(start),
        "to": clock(end),
        "members": members,
    }
    if slack:
        request["earliest"] = clock(max(start - slack, DAY_START))
        request["latest"] = clock(min(end + slack, DAY_END))
    if rng.random() < 0.06:
        request["cancelled"] = str(day + timedelta(rng.randrange(-1, 6)))
    return request


def make_term(trainee_count, studio_count, days, slack=0):
    rng = random.Random(0)
    trainees = [make_trainee(number, rng) for number in range(trainee_count)]
    names = [trainee["name"] for trainee in trainees]
    requests = []
    for offset in range(days):
        day = FIRST_DAY + timedelta(offset)
        for _ in range(trainee_count):
            requests.append(make_request(len(requests) + 1, day, names, slack, rng))
    studios = [f"Studio {number + 1}" for number in range(studio_count)]
    return {"studios": studios, "trainees": trainees, "requests": requests}


if __name__ == "__main__":
    if len(sys.argv) not in (4, 5):
        sys.exit(__doc__)
    print(json.dumps(make_term(*map(int, sys.argv[1:])), indent=1))
