#!/usr/bin/env python3
"""Overloads a city of 900 towers and 200,000 phones, and checks the rules on each line printed."""
import collections
import json
import os
import random
import subprocess

SIDE, CAPACITY, TIMEOUT = 30, 2, 20
PATIENCE = {"background": 200, "data": 500, "voice": 1500}
RANK = list(PATIENCE).index
STAGES = ["last_tower", "neighbors", "area"]

rng = random.Random(1)
towers, areas, phones = {}, collections.defaultdict(set), {}
for x in range(SIDE):
    for y in range(SIDE):
        name, area = f"t{x}-{y}", f"a{x // 10}-{y // 10}"
        around = [(x - 1, y), (x + 1, y), (x, y - 1), (x, y + 1)]
        neighbors = [f"t{a}-{b}" for a, b in around if 0 <= a < SIDE and 0 <= b < SIDE]
        towers[name] = {"name": name, "area": area, "capacity": CAPACITY, "neighbors": neighbors}
        areas[area].add(name)

for index, tower in enumerate(rng.choices(list(towers), k=200_000)):
    name, cycle = f"p{index}", rng.choice([32, 64, 128, 256])
    phones[name] = {"name": name, "tower": tower, "cycle": cycle, "offset": rng.randrange(cycle)}

with open("city.json", "w") as file:
    timing = {"answer_timeout": TIMEOUT, "patience": PATIENCE}
    json.dump(
        {"timing": timing, "towers": list(towers.values()), "phones": list(phones.values())}, file)


class Search:
    def __init__(self, tower, priority):
        self.tower, self.priority = towers[tower], priority
        self.arrivals, self.stage, self.unsent, self.last_page = 1, 0, {tower}, None

    def has_timed_out(self, now):
        return not self.unsent and now >= self.last_page + TIMEOUT

    def widen(self):
        self.stage += 1
        self.unsent = {self.tower["name"], *self.tower["neighbors"]}
        if self.stage == 2:
            self.unsent |= areas[self.tower["area"]]


def run(*arguments):
    return subprocess.run(
        [os.environ["PROGRAM"], *arguments], check=True, stdout=subprocess.PIPE, text=True).stdout


output = run("simulate", "city.json", "--moments", "400", "--rate", "500")
searches, loads, present = {}, collections.Counter(), 0
ends = collections.defaultdict(collections.Counter)
arrivals = 0
for line in output.splitlines():
    moment, kind, name, detail, *totals = line.split()
    now, phone, search = int(moment), phones[name], searches.get(name)
    assert now >= present and (search is None) == (kind == "start"), line
    if now > present:
        present, loads = now, collections.Counter()

    if kind == "start":
        searches[name] = Search(phone["tower"], detail)
    elif kind == "join":
        assert RANK(detail) >= RANK(search.priority), line
        search.priority = detail
        search.arrivals += 1
    elif kind == "page":
        loads[detail] += 1
        assert now % phone["cycle"] == phone["offset"] and loads[detail] <= CAPACITY, line
        search.unsent.remove(detail)
        search.last_page = now
    elif kind == "widen":
        assert search.has_timed_out(now) and detail == STAGES[search.stage + 1], line
        search.widen()
    else:
        assert totals[:2] == [f"priority={search.priority}", f"arrivals={search.arrivals}"], line
        if kind == "found":
            phone["tower"] = detail
        elif detail == "no_answer":
            assert search.has_timed_out(now) and search.stage == 2, line
        else:
            waited = int(totals[2].removeprefix("moments="))
            assert detail == "overload" and search.unsent, line
            assert waited >= PATIENCE[search.priority], line
        ends[search.priority][kind if kind == "found" else detail] += 1
        arrivals += search.arrivals
        del searches[name]

assert not searches and arrivals == 400 * 500
lost = {priority: counts["overload"] / sum(counts.values()) for priority, counts in ends.items()}
assert lost["voice"] < lost["data"] < lost["background"], lost
