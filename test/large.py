#!/usr/bin/env python3
"""Runs sittings far larger than any real one through the built program, $PROGRAM."""
import json
import os
import subprocess
import tempfile
from collections import Counter

GROUPS, ITEMS, MEMBERS, LANGUAGES = 12, 40, 750, 24


def large_plan(requests, length_seconds=1_000_000, items=ITEMS, reserve_seconds=None, **rules):
    interpretation = {"delay_seconds": {f"l{n}": n % 9 for n in range(LANGUAGES)}}
    if reserve_seconds is not None:
        interpretation["reserve_seconds"] = reserve_seconds
    return {
        "length_seconds": length_seconds,
        "groups": [{"name": f"g{n}", "seats": 20 + 8 * n} for n in range(GROUPS)],
        "agenda": [{"title": f"i{n}", "weight": 1 + n % 3} for n in range(items)],
        "members": [
            {"name": f"m{n}", "group": f"g{n % GROUPS}", "language": f"l{n % LANGUAGES}"}
            for n in range(MEMBERS)
        ],
        "requests": requests,
        "rules": {"interpretation": interpretation, **rules},
    }


def busy_plan(askers, **rules):
    """The first `askers` members each have a request on every item, which allows two replies."""
    requests = [
        {"speaker": f"m{n}", "item": f"i{item}", "seconds": 60 + n % 120}
        for item in range(ITEMS)
        for n in range(askers)
    ]
    return large_plan(requests, base_seconds=60, replies={"per_item": 2}, **rules)


def open_floor_plan():
    """Only a third of the members ask ahead, so there's time to spare for floor turns."""
    return busy_plan(MEMBERS // 3, floor={"per_item": MEMBERS, "seconds": 20})


def hands_of_the_rest():
    return [{"event": "raised_hand", "speaker": f"m{n}"} for n in range(MEMBERS // 3, MEMBERS)]


def spoke(turn, seconds):
    return {"event": "spoke", "speaker": turn["speaker"], "seconds": seconds}


def report_after(plan, events):
    with tempfile.NamedTemporaryFile("w") as plan_file:
        json.dump(plan, plan_file)
        plan_file.flush()
        lines = "\n".join(json.dumps(event) for event in events)
        command = [os.environ["PROGRAM"], plan_file.name, "-", "--json"]
        run = subprocess.run(command, input=lines, stdout=subprocess.PIPE, text=True, check=True)
    report = json.loads(run.stdout)
    assert report["allotted"] + report["reserved"] + report["unused"] == plan["length_seconds"]
    return report


def current(report):
    return report["running_order"][0]


def listed(report):
    """Each item's speeches and replies, whenever they start."""
    return [
        [(turn["speaker"], turn["seconds"]) for turn in debate["turns"] if turn["purpose"] != "floor"]
        for debate in report["running_order"]
    ]


def lacks(report):
    return {wait["lacks"] for wait in current(report)["waiting"]}


def check_groups(report, opening, spent):
    """Checks each group's time against what it opened with, and what its members have spoken."""
    assert [group["name"] for group in report["groups"]] == list(spent)
    for group, at_opening in zip(report["groups"], opening["groups"]):
        name = group["name"]
        assert group["spent"] == spent[name]
        turns = [turn for debate in report["running_order"] for turn in debate["turns"]]
        assert sum(turn["seconds"] for turn in turns if turn["group"] == name) <= group["remaining"]
        if report["running_order"]:
            yielded = ITEMS - len(report["running_order"]) if name == "g0" else 0
            assert group["remaining"] >= at_opening["remaining"] - spent[name] - yielded


def check_closing(before, after):
    """Checks that a closing gives the groups what the house gave up, all of it on the next item."""
    gains = 0
    for was, now in zip(before["groups"], after["groups"]):
        gain = now["remaining"] - was["remaining"]
        assert gain >= 0 and now["on_this_item"] > was["on_this_item"] + gain
        gains += gain
    assert gains == before["reserved"] + before["unused"] - after["reserved"] - after["unused"]
    assert after["replies"]["remaining"] == 2 * 60 * len(after["running_order"])


def play_whole_sitting():
    """Everyone on the opening list finishes a second early, and g0 yields before each closing."""
    plan = busy_plan(MEMBERS)
    opening = report_after(plan, [])
    events, elapsed = [], 0
    spent = {group["name"]: 0 for group in plan["groups"]}
    for item, debate in enumerate(opening["running_order"]):
        assert len(debate["turns"]) + len(debate["waiting"]) == MEMBERS
        for turn in debate["turns"]:
            events.append(spoke(turn, turn["seconds"] - 1))
            elapsed += turn["seconds"] - 1 + turn["interpretation"]
            spent[turn["group"]] += turn["seconds"] - 1
        events += [{"event": "yielded", "group": "g0", "seconds": 1}, {"event": "closed"}]
        if item in (1, ITEMS // 2, ITEMS - 2):
            closed = report_after(plan, events)
            check_groups(closed, opening, spent)
            check_closing(report_after(plan, events[:-1]), closed)

    end = report_after(plan, events)
    check_groups(end, opening, spent)
    assert len(events) > 5000
    assert (end["elapsed"], end["unused"]) == (elapsed, plan["length_seconds"] - elapsed)
    assert end["running_order"] == []


def play_open_floor():
    """Those with no request raise a hand on the first item, and the floor is heard in reverse."""
    plan, hands = open_floor_plan(), hands_of_the_rest()
    raised = report_after(plan, hands)
    floor = [turn for turn in current(raised)["turns"] if turn["purpose"] == "floor"]
    assert len(floor) >= len(hands)

    heard = report_after(plan, hands + [spoke(turn, 20) for turn in reversed(floor)])
    assert listed(heard) == listed(raised) == listed(report_after(plan, []))
    assert heard["elapsed"] == sum(20 + turn["interpretation"] for turn in floor)
    assert current(heard)["waiting"] == []


def play_last_words():
    """Each item's first request is its last word, which is heard after the floor turns."""
    plan, hands = open_floor_plan(), hands_of_the_rest()
    for asked in plan["requests"]:
        asked["last_word"] = asked["speaker"] == "m0"

    marked, plain = report_after(plan, hands), report_after(open_floor_plan(), hands)
    assert [debate["turns"][-1]["speaker"] for debate in marked["running_order"]] == ["m0"] * ITEMS
    assert [sorted(turns) for turns in listed(marked)] == [sorted(turns) for turns in listed(plain)]

    *others, last_word = current(marked)["turns"]
    speeches = [spoke(turn, turn["seconds"]) for turn in others]
    assert current(report_after(plan, hands + speeches))["turns"] == [last_word]


def play_growing_reserve(size):
    """The second of two items has `size` requests, and the fixed reserve starts far too small.

    The first item closes, and then a group keeps yielding to the house.
    """
    requests = [
        {"speaker": f"m{n % MEMBERS}", "item": "i1", "seconds": 10 if n % 5 else 600}
        for n in range(size)
    ]
    plan = large_plan(requests, length_seconds=100 * size, items=2, reserve_seconds=size)
    gift = {"event": "yielded", "group": f"g{GROUPS - 1}", "seconds": size // 10}
    before = report_after(plan, [{"event": "closed"}])
    after = report_after(plan, [{"event": "closed"}] + [gift] * 100)
    assert "interpretation_time" in lacks(before) and lacks(after) == {"speaking_time"}

    # No other group's listed speaker has lost a second.
    lost = Counter()
    for sign, report in ((1, before), (-1, after)):
        for turn in current(report)["turns"]:
            if turn["group"] != gift["group"]:
                lost[turn["speaker"]] += sign * turn["seconds"]
    assert max(lost.values()) <= 0


play_whole_sitting()
play_open_floor()
play_last_words()
play_growing_reserve(1_000)  # The largest plan whose reserve allows for the fewest speakers.
play_growing_reserve(30_000)
