#!/usr/bin/env python3
"""Runs a sitting far larger than any real one through the built program, $PROGRAM."""
import json
import os
import subprocess
import tempfile
from collections import Counter

GROUPS, ITEMS, MEMBERS, LANGUAGES = 12, 40, 750, 24

plan = {
    "length_seconds": 1_000_000,
    "groups": [{"name": f"g{n}", "seats": 20 + 8 * n} for n in range(GROUPS)],
    "agenda": [{"title": f"i{n}", "weight": 1 + n % 3} for n in range(ITEMS)],
    "members": [
        {"name": f"m{n}", "group": f"g{n % GROUPS}", "language": f"l{n % LANGUAGES}"}
        for n in range(MEMBERS)
    ],
    "requests": [
        {"speaker": f"m{n}", "item": f"i{item}", "seconds": 60 + n % 120}
        for item in range(ITEMS)
        for n in range(MEMBERS)
    ],
    "rules": {
        "base_seconds": 60,
        "interpretation": {"delay_seconds": {f"l{n}": n % 9 for n in range(LANGUAGES)}},
        "replies": {"per_item": 2},
    },
}
plan_file = tempfile.NamedTemporaryFile("w")
json.dump(plan, plan_file)
plan_file.flush()


def report_after(events):
    lines = "\n".join(json.dumps(event) for event in events)
    command = [os.environ["PROGRAM"], plan_file.name, "-", "--json"]
    run = subprocess.run(command, input=lines, stdout=subprocess.PIPE, text=True, check=True)
    report = json.loads(run.stdout)
    assert report["allotted"] + report["reserved"] + report["unused"] == plan["length_seconds"]
    return report


def check_groups(report, spent):
    """Checks each group's time against what it opened with, and what its members have spoken."""
    assert [group["name"] for group in report["groups"]] == list(spent)
    for group, at_opening in zip(report["groups"], opening["groups"]):
        name = group["name"]
        assert group["spent"] == spent[name]
        turns = [turn for debate in report["running_order"] for turn in debate["turns"]]
        assert sum(turn["seconds"] for turn in turns if turn["group"] == name) <= group["remaining"]
        if report["running_order"]:
            yielded = ITEMS - len(report["running_order"]) if name == "g0" else 0
            assert group["remaining"] >= at_opening["remaining"] - spent[name] - yielded


def check_closing(before, after):
    """Checks that a closing gives the groups what the house gave up, all of it on the next item."""
    gains = 0
    for was, now in zip(before["groups"], after["groups"]):
        gain = now["remaining"] - was["remaining"]
        assert gain >= 0 and now["on_this_item"] > was["on_this_item"] + gain
        gains += gain
    assert gains == before["reserved"] + before["unused"] - after["reserved"] - after["unused"]
    assert after["replies"]["remaining"] == 2 * 60 * len(after["running_order"])


# Everyone on the opening list finishes a second early, and a group yields before each item closes.
opening = report_after([])
events, elapsed = [], 0
spent = {group["name"]: 0 for group in plan["groups"]}
for item, debate in enumerate(opening["running_order"]):
    assert len(debate["turns"]) + len(debate["waiting"]) == MEMBERS
    for turn in debate["turns"]:
        events.append({"event": "spoke", "speaker": turn["speaker"], "seconds": turn["seconds"] - 1})
        elapsed += turn["seconds"] - 1 + turn["interpretation"]
        spent[turn["group"]] += turn["seconds"] - 1
    events += [{"event": "yielded", "group": "g0", "seconds": 1}, {"event": "closed"}]
    if item in (1, ITEMS // 2, ITEMS - 2):
        closed = report_after(events)
        check_groups(closed, spent)
        check_closing(report_after(events[:-1]), closed)

end = report_after(events)
check_groups(end, spent)
assert len(events) > 5000
assert (end["elapsed"], end["unused"]) == (elapsed, plan["length_seconds"] - elapsed)
assert end["running_order"] == []

# The same sitting with an open floor. Only a third of the members ask ahead, so there's time to
# spare. The others raise a hand on the first item, and its floor turns are heard in reverse.
plan["rules"]["floor"] = {"per_item": MEMBERS, "seconds": 20}
plan["requests"] = [asked for asked in plan["requests"] if int(asked["speaker"][1:]) < MEMBERS // 3]
plan_file = tempfile.NamedTemporaryFile("w")
json.dump(plan, plan_file)
plan_file.flush()


def listed(report):
    return [
        [(turn["speaker"], turn["seconds"]) for turn in debate["turns"] if turn["purpose"] != "floor"]
        for debate in report["running_order"]
    ]


hands = [{"event": "raised_hand", "speaker": f"m{n}"} for n in range(MEMBERS // 3, MEMBERS)]
raised = report_after(hands)
floor = [turn for turn in raised["running_order"][0]["turns"] if turn["purpose"] == "floor"]
assert len(floor) >= len(hands)

speeches = [{"event": "spoke", "speaker": turn["speaker"], "seconds": 20} for turn in reversed(floor)]
heard = report_after(hands + speeches)
assert listed(heard) == listed(raised) == listed(report_after([]))
assert heard["elapsed"] == sum(20 + turn["interpretation"] for turn in floor)
assert heard["running_order"][0]["waiting"] == []

# The same again, but each item's first request is its last word. It's heard after the floor turns.
for asked in plan["requests"]:
    asked["last_word"] = asked["speaker"] == "m0"
plan_file = tempfile.NamedTemporaryFile("w")
json.dump(plan, plan_file)
plan_file.flush()

marked = report_after(hands)
assert [debate["turns"][-1]["speaker"] for debate in marked["running_order"]] == ["m0"] * ITEMS
assert [sorted(turns) for turns in listed(marked)] == [sorted(turns) for turns in listed(raised)]

*others, last_word = marked["running_order"][0]["turns"]
speeches = [{"event": "spoke", "speaker": turn["speaker"], "seconds": turn["seconds"]} for turn in others]
assert report_after(hands + speeches)["running_order"][0]["turns"] == [last_word]

# The largest plan whose reserve allows for the fewest speakers, and one that's far larger. The first
# item closes, and then a group keeps yielding to the house. The fixed reserve starts far too small.
for size in (1_000, 30_000):
    plan["length_seconds"] = 100 * size
    plan["agenda"] = plan["agenda"][:2]
    plan["requests"] = [
        {"speaker": f"m{n % MEMBERS}", "item": "i1", "seconds": 10 if n % 5 else 600} for n in range(size)
    ]
    plan["rules"] = {"interpretation": {**plan["rules"]["interpretation"], "reserve_seconds": size}}
    plan_file = tempfile.NamedTemporaryFile("w")
    json.dump(plan, plan_file)
    plan_file.flush()

    gift = {"event": "yielded", "group": f"g{GROUPS - 1}", "seconds": size // 10}
    before = report_after([{"event": "closed"}])
    after = report_after([{"event": "closed"}] + [gift] * 100)
    lacks = [{wait["lacks"] for wait in each["running_order"][0]["waiting"]} for each in (before, after)]
    assert "interpretation_time" in lacks[0] and lacks[1] == {"speaking_time"}

    # No other group's listed speaker has lost a second.
    lost = Counter()
    for sign, report in ((1, before), (-1, after)):
        for turn in report["running_order"][0]["turns"]:
            if turn["group"] != gift["group"]:
                lost[turn["speaker"]] += sign * turn["seconds"]
    assert max(lost.values()) <= 0
