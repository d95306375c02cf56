#!/usr/bin/env python3
"""Overloads a city of 900 towers and 200,000 phones, and checks the rules on each line printed."""
import collections
import random
import signal

from harness import Worker, output_of, write_network

SIDE, CAPACITY, TIMEOUT = 30, 2, 20
BURST = 20_000
PATIENCE = {"background": 200, "data": 500, "voice": 1500}
RANK = list(PATIENCE).index
STAGES = ["last_tower", "neighbors", "area"]

rng = random.Random(1)
towers, areas, phones = {}, collections.defaultdict(set), {}
for x in range(SIDE):
    for y in range(SIDE):
        name, area = f"t{x}-{y}", f"a{x // 10}-{y // 10}"
        around = [(x - 1, y), (x + 1, y), (x, y - 1), (x, y + 1)]
        neighbors = [f"t{a}-{b}" for a, b in around if 0 <= a < SIDE and 0 <= b < SIDE]
        towers[name] = {"name": name, "area": area, "capacity": CAPACITY, "neighbors": neighbors}
        areas[area].add(name)

DEAD = set(rng.sample(list(towers), 9))
for name in DEAD:
    towers[name]["capacity"] = 0

for index, tower in enumerate(rng.choices(list(towers), k=200_000)):
    name, cycle = f"p{index}", rng.choice([32, 64, 128, 256])
    phones[name] = {"name": name, "tower": tower, "cycle": cycle, "offset": rng.randrange(cycle)}

CITY = write_network(
    list(towers.values()), list(phones.values()), answer_timeout=TIMEOUT, patience=PATIENCE)


class Search:
    def __init__(self, tower, priority, now):
        self.tower, self.priority = towers[tower], priority
        self.arrivals = 1
        self.begin_attempt(0, now)

    def has_timed_out(self, now):
        return not self.unsent and now >= self.waits_from + TIMEOUT

    def begin_attempt(self, stage, now):
        self.stage, self.waits_from = stage, now
        # A join's line has the search's priority, so it's surely a call only if it raised that.
        self.has_paged = self.has_late_call = self.may_have_late_call = False
        self.unsent = {self.tower["name"]}
        if self.stage >= 1:
            self.unsent.update(self.tower["neighbors"])
        if self.stage == 2:
            self.unsent |= areas[self.tower["area"]]
        self.unsent -= DEAD


def check(lines, sent, is_stopped=False):
    """Checks each line, and that every arrival was reported. Returns how the searches ended."""
    searches, loads, present = {}, collections.Counter(), 0
    ends = collections.defaultdict(collections.Counter)
    last_towers, arrivals = {}, 0
    for line in lines:
        moment, kind, name, detail, *totals = line.split()
        now, phone, search = int(moment), phones[name], searches.get(name)
        assert now >= present and (search is None) == (kind == "start"), line
        if now > present:
            present, loads = now, collections.Counter()

        if kind == "start":
            searches[name] = Search(last_towers.get(name, phone["tower"]), detail, now)
        elif kind == "join":
            assert RANK(detail) >= RANK(search.priority), line
            if detail == "voice" and search.has_paged:
                search.may_have_late_call = True
                search.has_late_call |= search.priority != "voice"
            search.priority = detail
            search.arrivals += 1
        elif kind == "page":
            loads[detail] += 1
            assert now % phone["cycle"] == phone["offset"] and loads[detail] <= CAPACITY, line
            search.unsent.remove(detail)
            search.waits_from, search.has_paged = now, True
        elif kind == "widen":
            assert search.has_timed_out(now) and detail == STAGES[search.stage + 1], line
            search.begin_attempt(search.stage + 1, now)
        elif kind == "repeat":
            assert search.has_timed_out(now) and search.may_have_late_call, line
            assert detail == STAGES[search.stage] == "area", line
            search.begin_attempt(search.stage, now)
        else:
            expected = [f"priority={search.priority}", f"arrivals={search.arrivals}"]
            assert totals[:2] == expected, line
            if kind == "found":
                last_towers[name] = detail
            elif detail == "no_answer":
                assert search.has_timed_out(now) and search.stage == 2, line
                assert not search.has_late_call, line
            elif detail == "stopped":
                assert is_stopped, line
            else:
                waited = int(totals[2].removeprefix("moments="))
                assert detail == "overload" and search.unsent, line
                assert waited >= PATIENCE[search.priority], line
            ends[search.priority][kind if kind == "found" else detail] += 1
            arrivals += search.arrivals
            del searches[name]

    assert not searches and arrivals == sent
    return ends


def random_arrivals(count):
    kinds, names = rng.choices(list(PATIENCE), k=count), rng.choices(list(phones), k=count)
    return [f"{kind} {name}\n" for kind, name in zip(kinds, names)]


def simulates_an_overload():
    output = output_of("simulate", CITY, "--moments", "400", "--rate", "500")
    ends = check(output.splitlines(), 400 * 500)
    assert " repeat " in output
    lost = {kind: counts["overload"] / sum(counts.values()) for kind, counts in ends.items()}
    assert lost["voice"] < lost["data"] < lost["background"], lost


def replays_a_burst():
    with open("timed.events", "w") as file:
        file.writelines(f"{at // 1000} {line}" for at, line in enumerate(random_arrivals(BURST)))
    check(output_of("replay", CITY, "timed.events").splitlines(), BURST)


def works_through_a_burst_until_a_signal():
    with open("live.events", "w") as file:
        file.writelines(random_arrivals(BURST))
    with open("live.events") as events, Worker(
            CITY, stdin=events, stderr=None, seconds=300) as worker:
        lines, kinds = [], collections.Counter()
        for line in worker.stdout:
            lines.append(line)
            kinds[line.split()[1]] += 1
            if kinds["start"] + kinds["join"] == BURST and kinds["widen"] >= 1000:
                break

        worker.terminate()
        lines += worker.stdout
        assert worker.wait() == -signal.SIGTERM
    check(lines, BURST, is_stopped=True)


simulates_an_overload()
replays_a_burst()
works_through_a_burst_until_a_signal()
