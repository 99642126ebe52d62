#!/usr/bin/env python3
"""Runs the built program on a large academy's term, and checks the rules on what it prints."""
import json
import os
import re
import subprocess
import sys
from collections import Counter, defaultdict
from pathlib import Path

sys.path.insert(0, str(Path(__file__).resolve().parent.parent / "terms"))
from make_term import make_term

term = make_term(trainee_count=200, studio_count=20, days=120)
Path("term.json").write_text(json.dumps(term))
trainees = {trainee["name"]: trainee for trainee in term["trainees"]}
requests = {request["id"]: request for request in term["requests"]}


def run(command):
    """Returns the report's lines, each split into its columns."""
    output = subprocess.check_output([os.environ["PROGRAM"], command, "term.json"], encoding="utf-8")
    return [re.split(r"  +", line) for line in output.splitlines()]


def minute(clock):
    hour, minutes = map(int, clock.split(":"))
    return (hour + 24 if hour < 6 else hour) * 60 + minutes


def check_awards(rows, column):
    """Checks one queue's column of the calendar, and returns each trainee's minutes."""
    taken, daily, practiced = defaultdict(set), Counter(), Counter()
    for row in rows:
        request, studio = requests[row[0]], row[column]
        if studio.startswith("no: "):
            continue
        assert studio in term["studios"], row
        minutes = range(minute(request["from"]), minute(request["to"]))
        for name in request["members"]:
            assert minutes.stop <= minute(trainees[name]["curfew"]), row
        if request.get("cancelled") == request["date"]:
            continue  # Its studio and its members' time may have been given out again.
        for holder in [studio, *request["members"]]:
            assert taken[holder, request["date"]].isdisjoint(minutes), row
            taken[holder, request["date"]].update(minutes)
        for name in request["members"]:
            daily[name, request["date"]] += len(minutes)
            assert daily[name, request["date"]] <= trainees[name]["daily_limit"], row
            if "cancelled" not in request:
                practiced[name] += len(minutes)
    for row in rows:
        request = requests[row[0]]
        if row[column].startswith("no: ") and request.get("cancelled") != request["date"]:
            assert has_true_reason(request, row[column].removeprefix("no: "), taken, daily), row
    return practiced


def has_true_reason(request, reason, taken, daily):
    """Says whether the sessions that stood at the end of the day bear out a refusal."""
    date, minutes = request["date"], range(minute(request["from"]), minute(request["to"]))
    reasons = {"full": not any(taken[studio, date].isdisjoint(minutes) for studio in term["studios"])}
    for name in request["members"]:
        reasons[f"{name}'s curfew"] = minutes.stop > minute(trainees[name]["curfew"])
        reasons[f"{name}'s limit"] = daily[name, date] + len(minutes) > trainees[name]["daily_limit"]
        reasons[f"{name} is busy"] = not taken[name, date].isdisjoint(minutes)
    return reasons[reason]


calendar = [row for row in run("calendar") if row[0] in requests]
asked = [id for id, request in requests.items() if request.get("cancelled", "9") >= request["date"]]
assert sorted(row[0] for row in calendar) == sorted(asked)
old, new = check_awards(calendar, 4), check_awards(calendar, 6)

report = run("compare")
differing = [row for row in calendar if row[4].startswith("no: ") != row[6].startswith("no: ")]
assert report[0][0].endswith(f"disagree on {len(differing)}."), report[0]
assert next(row for row in report if row[0] in requests) == differing[0]
totals = {row[0]: (int(row[1]), int(row[2])) for row in report[-len(trainees) :]}
assert totals == {name: (old[name], new[name]) for name in trainees}
assert min(new[name] for name in trainees) > 0
