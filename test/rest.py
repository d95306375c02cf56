#!/usr/bin/env python3
"""Sends data to phones with flat batteries, and checks that they cost no pages while they rest."""
import json
import os
import subprocess

PHONES, REST = 200_000, 1_000_000_000


def write_network(timing, towers, phones):
    with open("net.json", "w") as file:
        json.dump({"timing": timing, "towers": towers, "phones": phones}, file)


def replay(events):
    return subprocess.run(
        [os.environ["PROGRAM"], "replay", "net.json", "-"], input="".join(events),
        check=True, stdout=subprocess.PIPE, text=True).stdout


def pages_in_ten_minutes(rest):
    """One phone in an area of 100 towers gets background data every ten seconds."""
    towers = [{"name": f"t{at}", "area": "a", "capacity": 1} for at in range(100)]
    towers[0]["neighbors"] = [f"t{at}" for at in range(1, 7)]
    write_network({"rest": rest}, towers, [{"name": "p", "tower": "t0", "cycle": 128, "offset": 5}])
    return replay(f"{now} background p\n" for now in range(0, 60_000, 1000)).count(" page ")


def only_calls_are_paged_when_every_phone_rests():
    towers = [{"name": f"t{at}", "area": f"a{at}", "capacity": 8} for at in range(2000)]
    names = [f"p{at}" for at in range(PHONES)]
    write_network({"rest": REST}, towers, [
        {"name": name, "tower": f"t{at % 2000}", "cycle": 16, "offset": at // 2000 % 16}
        for at, name in enumerate(names)
    ])
    called = names[::100]
    lines = replay([
        *(f"0 data {name}\n" for name in names),
        *(f"{REST} data {name}\n" for name in names),
        *(f"{REST} voice {name}\n" for name in called),
    ]).splitlines()

    later = lines[lines.index(f"{REST} start p0 data"):]
    assert later[:2 * PHONES] == [
        line for name in names for line in (
            f"{REST} start {name} data",
            f"{REST} give_up {name} no_answer priority=data arrivals=1 moments=0")
    ]
    assert sorted(line.split()[2] for line in later if " page " in line) == sorted(called * 3)


assert pages_in_ten_minutes(rest=0) == 6480
assert pages_in_ten_minutes(rest=60_000) == 108
only_calls_are_paged_when_every_phone_rests()
