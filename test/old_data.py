#!/usr/bin/env python3
"""Opens data that was saved before moves had a first night, and checks that nothing has changed.

That build wrote before_first_nights.tar.gz, for a street in London that's quiet from 23:00 to 07:00.
Each entry is from 23:00 to 01:00, and has a note such as "ben woke".
- Ann and Ben were in No. 1. Ben logged 5 June 2026, and was then moved to No. 2.
- Dev and Fay were in No. 3. Dev logged 5 June. Fay logged 4 June, and was then moved out.
"""
import pathlib, tarfile, urllib.error
from built_server import running_server, signed_in


def refusal(person, route, **arguments):
    try:
        person(route, **arguments)
    except urllib.error.HTTPError as error:
        return error.read().decode()
    raise AssertionError(f"{route} was accepted")


def notes(person):
    entries = person("diary/list", before=None)["entries"]
    return {entry["details"]["note"]: entry["household"] for entry in entries}


def check_totals_and_readers():
    cora = signed_in("cora")
    totals = [cora("nights/one", date=f"2026-06-0{day}")["night"]["total"] for day in [4, 5]]
    assert totals == [0, 120], totals
    assert notes(cora) == {"ben woke": "No. 1", "dev woke": "No. 3", "fay woke": "No. 3"}
    assert notes(signed_in("ann")) == {"ben woke": "No. 1"}
    assert notes(signed_in("ben")) == {}
    assert notes(signed_in("dev")) == {"dev woke": "No. 3", "fay woke": "No. 3"}


def check_everyone_is_home_from_the_start():
    cora = signed_in("cora")
    names = {household["id"]: household["name"] for household in cora("households/list")}
    homes = {
        person["name"]: (names[home["household_id"]], home["first_night"])
        for person in cora("people/list") if (home := person.get("home"))}
    assert homes == {
        "ann": ("No. 1", "from_the_start"),
        "ben": ("No. 2", "from_the_start"),
        "dev": ("No. 3", "from_the_start")}, homes

    # Fay has had a household, so the form doesn't offer her one from the start.
    fay = next(person for person in cora("people/list") if person["name"] == "fay")
    offers = cora("households/offers", person_id=fay["id"])
    assert [offer["home"]["first_night"] != "from_the_start" for offer in offers] == [True] * 3


def check_ben_is_refused_a_second_household():
    """He tries the form, a correction and a timer."""
    ben = signed_in("ben")
    fifth = {"night": "2026-06-05", "began": "23:00", "ended": "01:00", "severity": "disruptive"}
    sixth = fifth | {"night": "2026-06-06"}
    entry_id = ben("diary/add", details=sixth)
    ben("timer/start")
    started = ben("timer/current")["started"]
    for reply in [
        refusal(ben, "diary/add", details=fifth),
        refusal(ben, "diary/change", id=entry_id, details={"was": sixth, "now": fifth}),
        refusal(ben, "timer/finish", started=started, details=fifth),
    ]:
        assert "You've already logged that night for another household." in reply, reply


def check_only_added_minutes_give_an_old_entry_a_mark():
    dev = signed_in("dev")
    entry = next(it for it in dev("diary/list", before=None)["entries"] if it["may_edit"])
    for ended, is_late in [("00:30", False), ("01:00", True)]:
        corrected = entry["details"] | {"ended": ended}
        dev("diary/change", id=entry["id"], details={"was": entry["details"], "now": corrected})
        entry = dev("diary/to_edit", id=entry["id"])
        assert (entry["is_late"], entry.get("first_saved")) == (is_late, None), entry
        assert dev("nights/one", date="2026-06-05")["night"]["prompt"] == 0


with tarfile.open(pathlib.Path(__file__).with_name("before_first_nights.tar.gz")) as saved:
    saved.extractall()
with running_server():
    check_totals_and_readers()
    check_everyone_is_home_from_the_start()
    check_ben_is_refused_a_second_household()
    check_only_added_minutes_give_an_old_entry_a_mark()
