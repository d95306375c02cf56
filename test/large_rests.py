#!/usr/bin/env python3
"""Sends data to phones with flat batteries, and checks that they cost no pages while they rest."""
from harness import output_of, write_network

PHONES, REST = 200_000, 1_000_000_000


def replay(net, events):
    return output_of("replay", net, "-", events="".join(events))


def pages_in_ten_minutes(rest):
    """One phone in an area of 100 towers gets background data every ten seconds."""
    towers = [{"name": f"t{at}", "area": "a", "capacity": 1} for at in range(100)]
    towers[0]["neighbors"] = [f"t{at}" for at in range(1, 7)]
    phone = {"name": "p", "tower": "t0", "cycle": 128, "offset": 5}
    events = (f"{now} background p\n" for now in range(0, 60_000, 1000))
    return replay(write_network(towers, [phone], rest=rest), events).count(" page ")


def only_calls_are_paged_when_every_phone_rests():
    towers = [{"name": f"t{at}", "area": f"a{at}", "capacity": 8} for at in range(2000)]
    names = [f"p{at}" for at in range(PHONES)]
    net = write_network(towers, [
        {"name": name, "tower": f"t{at % 2000}", "cycle": 16, "offset": at // 2000 % 16}
        for at, name in enumerate(names)
    ], rest=REST)
    called = names[::100]
    lines = replay(net, [
        *(f"0 data {name}\n" for name in names),
        *(f"{REST} data {name}\n" for name in names),
        *(f"{REST} voice {name}\n" for name in called),
    ]).splitlines()

    later = lines[lines.index(f"{REST} start p0 data"):]
    assert later[:2 * PHONES] == [
        line for name in names for line in (
            f"{REST} start {name} data",
            f"{REST} give_up {name} no_answer priority=data arrivals=1 moments=0")
    ]
    assert sorted(line.split()[2] for line in later if " page " in line) == sorted(called * 3)


assert pages_in_ten_minutes(rest=0) == 6480
assert pages_in_ten_minutes(rest=60_000) == 108
only_calls_are_paged_when_every_phone_rests()
