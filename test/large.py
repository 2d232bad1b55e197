#!/usr/bin/env python3
"""Runs a sitting far larger than any real one through the built program, $PROGRAM."""
import json
import os
import subprocess

GROUPS, ITEMS, MEMBERS, LANGUAGES = 12, 40, 750, 24

plan = {
    "length_seconds": 1_000_000,
    "groups": [{"name": f"g{n}", "seats": 20 + 8 * n} for n in range(GROUPS)],
    "agenda": [{"title": f"i{n}", "weight": 1 + n % 3} for n in range(ITEMS)],
    "members": [
        {"name": f"m{n}", "group": f"g{n % GROUPS}", "language": f"l{n % LANGUAGES}"}
        for n in range(MEMBERS)
    ],
    "requests": [
        {"speaker": f"m{n}", "item": f"i{item}", "seconds": 60 + n % 120}
        for item in range(ITEMS)
        for n in range(MEMBERS)
    ],
    "rules": {
        "base_seconds": 60,
        "interpretation": {"delay_seconds": {f"l{n}": n % 9 for n in range(LANGUAGES)}},
        "replies": {"per_item": 2},
    },
}
with open("plan.json", "w") as file:
    json.dump(plan, file)


def report_after(events):
    lines = "\n".join(json.dumps(event) for event in events)
    command = [os.environ["PROGRAM"], "plan.json", "-", "--json"]
    run = subprocess.run(command, input=lines, stdout=subprocess.PIPE, text=True, check=True)
    report = json.loads(run.stdout)
    assert report["allotted"] + report["reserved"] + report["unused"] == plan["length_seconds"]
    return report


# Everyone on the opening list finishes a second early, and a group yields before each item closes.
events, elapsed = [], 0
for debate in report_after([])["running_order"]:
    assert len(debate["turns"]) + len(debate["waiting"]) == MEMBERS
    for turn in debate["turns"]:
        events.append({"event": "spoke", "speaker": turn["speaker"], "seconds": turn["seconds"] - 1})
        elapsed += turn["seconds"] - 1 + turn["interpretation"]
    events += [{"event": "yielded", "group": "g0", "seconds": 1}, {"event": "closed"}]

end = report_after(events)
assert len(events) > 5000
assert (end["elapsed"], end["unused"]) == (elapsed, plan["length_seconds"] - elapsed)
assert end["running_order"] == []
