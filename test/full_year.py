#!/usr/bin/env python3
"""Has a street log every night of the longest summary, and its earlier nights, on the built server.

Both totals are compared with those worked out here, before and after a move takes all of one
person's entries to another household. A report that's kept before the move has to stay as it was.
"""
import concurrent.futures, datetime, random, time
from built_server import PASSWORD, new_client, running_server, signed_in, wait_for_log

PEOPLE, HOUSEHOLDS, NIGHTS = 12, 8, 366
QUIET = range(660, 1140)  # 23:00 to 07:00, in minutes from noon

last = datetime.date.today() - datetime.timedelta(days=3)
dates = [str(last - datetime.timedelta(days=n)) for n in reversed(range(NIGHTS))]
earlier_dates = [str(last - datetime.timedelta(weeks=53, days=n)) for n in reversed(range(NIGHTS))]
logged_dates = earlier_dates + dates


def set_up_street():
    """Returns a client for each person. Person n lives in household n % HOUSEHOLDS."""
    cora = signed_in("cora")
    street = {"name": "Alder Row", "venue": "The Foundry", "zone": "UTC"}
    cora("street/save", change={"was": None, "now": street})
    week = [{"from": "23:00", "until": "07:00"}] * 7
    cora("quiet_hours/add", agreement={"first_night": logged_dates[0], "nights": week})
    homes = [cora("households/add", name=f"No. {n}") for n in range(HOUSEHOLDS)]

    people = [new_client() for _ in range(PEOPLE)]
    for n, person in enumerate(people):
        email = f"person{n}@example.com"
        cora("people/invite", name=f"Person {n}", email=email)
        person("reset/set_password", code=wait_for_log(r"/reset#([\w-]+)", n + 1), password=PASSWORD)
        person("account/sign_in", email=email, password=PASSWORD)
        listed = next(it for it in cora("people/list") if it["email"] == email)
        home = {"household_id": homes[n % HOUSEHOLDS], "first_night": "from_the_start"}
        cora("households/assign", person_id=listed["id"], told=0, home={"was": None, "now": home})
    return people


def clock(minute):
    return f"{(minute // 60 + 12) % 24:02}:{minute % 60:02}"


def log_nights(seed, person):
    """Returns the minutes that were logged for each night."""
    rng, logged = random.Random(seed), []
    for date in logged_dates:
        start = rng.randrange(540, 840)
        end = start + rng.randrange(1, 360)
        person("diary/add", details={
            "night": date, "began": clock(start), "ended": clock(end),
            "severity": "disruptive", "note": "x" * 2000})
        logged.append(range(start, end))
    return logged


def confirmed_minutes(spans, households):
    return sum(
        len({households[n] for n, span in enumerate(spans) if minute in span}) >= 2
        for minute in QUIET)


def move_in_with(name, housemate):
    cora = signed_in("cora")
    listed = {person["name"]: person for person in cora("people/list")}
    move = {"was": listed[name]["home"], "now": listed[housemate]["home"]}
    cora("households/assign", person_id=listed[name]["id"], told=len(logged_dates), home=move)


def timed(person, route, **arguments):
    began = time.monotonic()
    reply = person(route, **arguments)
    print(f"With {PEOPLE * len(logged_dates)} entries, {route} took {time.monotonic() - began:.2f} s.")
    return reply


def check_summary(reader, diaries, households):
    summary = timed(reader, "summary/between", first=dates[0], last=dates[-1])
    totals = [confirmed_minutes(night, households) for night in zip(*diaries)]
    earlier, expected = totals[:NIGHTS], sum(totals[NIGHTS:])
    assert summary["total"] == expected, (summary["total"], expected)
    for breakdown in ["by_weekday", "by_hour", "by_worst_rating"]:
        assert sum(summary[breakdown]) == expected, breakdown

    figures = {
        "total": sum(earlier),
        "nights_disturbed": sum(total > 0 for total in earlier),
        "has_other_quiet_hours": False}
    assert summary["earlier"] == {
        "first": earlier_dates[0], "last": earlier_dates[-1], "figures": figures}, summary["earlier"]
    return summary


def check_unrecorded_nights(reader):
    """A year that's 100 days earlier is compared with 100 nights from before the diary began."""
    end = last - datetime.timedelta(days=100)
    first = end - datetime.timedelta(days=NIGHTS - 1)
    earlier = timed(reader, "summary/between", first=str(first), last=str(end))["earlier"]
    assert earlier["unrecorded"] == {"diary_began": logged_dates[0], "nights": 100}, earlier


def check_report(reader, kept, today):
    assert timed(reader, "reports/one", number=1)["summary"] == kept
    then, now = ({night["date"]: night["total"] for night in it["nights"]} for it in [kept, today])
    differing = [date for date in dates if then.get(date) != now.get(date)]
    listed = timed(reader, "reports/differences", number=1)
    assert differing and [night["date"] for night in listed] == differing


with running_server():
    people = set_up_street()
    with concurrent.futures.ThreadPoolExecutor(4) as pool:
        diaries = list(pool.map(log_nights, range(PEOPLE), people))

    households = [n % HOUSEHOLDS for n in range(PEOPLE)]
    kept = check_summary(people[0], diaries, households)
    check_unrecorded_nights(people[0])
    timed(signed_in("cora"), "reports/keep",
          first=dates[0], last=dates[-1], revision=kept["revision"], title="The year")
    move_in_with("Person 7", "Person 6")
    households[7] = households[6]
    check_report(people[0], kept, check_summary(people[0], diaries, households))
