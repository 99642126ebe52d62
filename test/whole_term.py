#!/usr/bin/env python3
"""Runs the built program on a large academy's term, and checks the rules on what it prints."""
import json
import os
import re
import subprocess
import sys
from collections import Counter, defaultdict
from pathlib import Path

sys.path.insert(0, str(Path(__file__).resolve().parent.parent / "terms"))
from make_term import make_term

term = make_term(trainee_count=200, studio_count=20, days=120, slack=180)
Path("term.json").write_text(json.dumps(term))
Path("capped.json").write_text(json.dumps({**term, "score_cap": 300}))
Path("no-windows.json").write_text(json.dumps(make_term(trainee_count=200, studio_count=20, days=120)))
trainees = {trainee["name"]: trainee for trainee in term["trainees"]}
requests = {request["id"]: request for request in term["requests"]}


def find_copies():
    """Returns the ids of the requests that repeat an earlier one that stands on its day."""
    standing, found = set(), set()
    for id, request in requests.items():
        times = tuple(request[field] for field in ("date", "from", "to", "earliest", "latest"))
        wanted = times, frozenset(request["members"])
        if wanted in standing:
            found.add(id)
        if request.get("cancelled", "9") > request["date"]:
            standing.add(wanted)
    return found


copies = find_copies()
assert copies


def run(*args):
    """Returns the report's lines, each split into its columns."""
    output = subprocess.check_output([os.environ["PROGRAM"], *args], encoding="utf-8")
    return [re.split(r"  +", line) for line in output.splitlines()]


def minute(clock):
    hour, minutes = map(int, clock.split(":"))
    return (hour + 24 if hour < 6 else hour) * 60 + minutes


def span(start, end):
    return range(minute(start), minute(end))


def award(row, column):
    """Returns the studio and the minutes that one queue gave, or None twice for a refusal."""
    if row[column].startswith("no: "):
        return None, None
    studio, _, moved_to = row[column].partition(" at ")
    return studio, span(*(moved_to or row[1]).split("-"))


def check_awards(rows, column, makes_moves):
    """Checks one queue's column of the calendar, and returns each trainee's minutes."""
    taken, daily, practiced = defaultdict(set), Counter(), Counter()
    for row in rows:
        request, (studio, minutes) = requests[row[0]], award(row, column)
        if studio is None:
            continue
        assert studio in term["studios"], row
        asked = span(request["from"], request["to"])
        window = span(request["earliest"], request["latest"]) if makes_moves else asked
        assert len(minutes) == len(asked) and minutes[0] in window and minutes[-1] in window, row
        for name in request["members"]:
            assert minutes.stop <= minute(trainees[name]["curfew"]), row
        if request.get("cancelled") == request["date"]:
            continue  # Its studio and its members' time may have been given out again.
        for holder in [studio, *request["members"]]:
            assert taken[holder, request["date"]].isdisjoint(minutes), row
            taken[holder, request["date"]].update(minutes)
        for name in request["members"]:
            daily[name, request["date"]] += len(minutes)
            assert daily[name, request["date"]] <= trainees[name]["daily_limit"], row
            if "cancelled" not in request:
                practiced[name] += len(minutes)
    for row in rows:
        request = requests[row[0]]
        if row[column].startswith("no: ") and request.get("cancelled") != request["date"]:
            assert has_true_reason(request, row[column].removeprefix("no: "), taken, daily), row
            assert row[0] in copies or not (makes_moves and could_fit(request, taken, daily)), row
    return practiced


def has_true_reason(request, reason, taken, daily):
    """Says whether the sessions that stood at the end of the day bear out a refusal."""
    date, minutes = request["date"], span(request["from"], request["to"])
    reasons = {"full": not any(taken[studio, date].isdisjoint(minutes) for studio in term["studios"])}
    for name in request["members"]:
        reasons[f"{name}'s curfew"] = minutes.stop > minute(trainees[name]["curfew"])
        reasons[f"{name}'s limit"] = daily[name, date] + len(minutes) > trainees[name]["daily_limit"]
        reasons[f"{name} is busy"] = not taken[name, date].isdisjoint(minutes)
    return reasons[reason]


def could_fit(request, taken, daily):
    """Says whether a request fits anywhere in its window, at the end of its day."""
    date, length = request["date"], len(span(request["from"], request["to"]))
    free = set(span(request["earliest"], request["latest"]))
    for name in request["members"]:
        if daily[name, date] + length > trainees[name]["daily_limit"]:
            return False
        curfew = minute(trainees[name]["curfew"])
        free = {at for at in free - taken[name, date] if at < curfew}
    for studio in term["studios"]:
        minutes = sorted(free - taken[studio, date])
        if any(last - first == length - 1 for first, last in zip(minutes, minutes[length - 1 :])):
            return True
    return False


def check_reports(file, makes_moves):
    """Checks both reports of a term, and returns the calendar's rows and the comparison."""
    calendar = [row for row in run("calendar", file) if row[0] in requests]
    asked = [id for id, request in requests.items() if request.get("cancelled", "9") >= request["date"]]
    assert sorted(row[0] for row in calendar) == sorted(asked)
    old, new = check_awards(calendar, 4, makes_moves=False), check_awards(calendar, 6, makes_moves)
    assert all(row[6].startswith("no: ") for row in calendar if row[0] in copies)

    report = run("compare", file)
    differing = [row for row in calendar if award(row, 4)[1] != award(row, 6)[1]]
    assert report[0][0].endswith(f"disagree on {len(differing)}."), report[0]
    moved = sum(" at " in row[6] for row in calendar)
    second_line = f"The new queue moved {moved:,} sessions to other hours." if makes_moves else ""
    assert report[1] == [second_line], report[1]
    assert next(row for row in report if row[0] in requests) == differing[0]
    totals = {row[0]: (int(row[1]), int(row[2])) for row in report[-len(trainees) :]}
    assert totals == {name: (old[name], new[name]) for name in trainees}
    assert min(new[name] for name in trainees) > 0
    return calendar, report


uncapped, _ = check_reports("term.json", makes_moves=True)
_, without_windows = check_reports("no-windows.json", makes_moves=False)
assert run("compare", "term.json", "--exact") == without_windows

capped, _ = check_reports("capped.json", makes_moves=True)
assert max(float(row[5]) for row in capped) == 300 < max(float(row[5]) for row in uncapped)
assert [row[:5] for row in capped] == [row[:5] for row in uncapped]  # The old queue has no cap.
