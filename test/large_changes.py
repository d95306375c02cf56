#!/usr/bin/env python3
"""Changes phones and towers under 200,000 open searches, and checks that no call comes to harm."""
import collections
import random
import signal
import subprocess

from harness import Worker, output_of, write_network

TOWERS, AREA, CAPACITY, PHONES, MOMENTS = 2000, 3, 8, 200_000, 200

rng = random.Random(1)
names = [f"t{at}" for at in range(TOWERS)]
towers = [
    {"name": name, "area": f"a{at // AREA}", "capacity": CAPACITY, "neighbors": [names[at - 1]]}
    for at, name in enumerate(names)
]
widest = {
    name: {names[at - 1], *names[at - at % AREA:][:AREA]} for at, name in enumerate(names)
}


def random_phone(name):
    tower, cycle = rng.choice(names), rng.choice([16, 32, 64])
    return {"name": name, "tower": tower, "cycle": cycle, "offset": rng.randrange(cycle)}


phones = [random_phone(f"p{at}") for at in range(PHONES)]
NET = write_network(towers, phones)


def random_events():
    known = [phone["name"] for phone in phones]
    events = [(0, f"voice {name}") for name in known]
    for now in range(MOMENTS):
        known.append(f"new{now}")
        lines = [f"detach {name}" for name in rng.choices(known[:-1], k=50)]
        for name in [known[-1], *rng.choices(known, k=20)]:
            lines.append("attach {name} {tower} {cycle} {offset}".format(**random_phone(name)))
        lines += [f"answer {name} {rng.choice(names)}" for name in rng.choices(known, k=20)]
        lines += [f"voice {name}" for name in [known[-1], *rng.choices(known, k=100)]]
        for tower in rng.choices(names[:40], k=3):
            lines.append(f"capacity {tower} {rng.choice([0, 0, 2, CAPACITY])}")
        events += [(now, line) for line in lines]
    return events


def check(lines, events):
    """Checks each line against the latest events, and returns how the searches ended."""
    known = {phone["name"]: dict(phone) for phone in phones}
    capacities = dict.fromkeys(names, CAPACITY)
    attaches = (line.split() for _, line in events if line.startswith("attach "))
    off, paged_since_call, ends = set(), {}, collections.Counter()
    present, loads, arrivals = 0, collections.Counter(), 0
    for at, line in enumerate(lines):
        moment, kind, name, *rest = line.split()
        if int(moment) != present:
            assert int(moment) > present, line
            present, loads = int(moment), collections.Counter()

        if kind == "capacity":
            capacities[name] = int(rest[0])
        elif kind == "attached":
            _, sent, tower, cycle, offset = next(attaches)
            assert (sent, tower) == (name, rest[0]) and name not in paged_since_call, line
            known[name] = {"tower": tower, "cycle": int(cycle), "offset": int(offset)}
            off.discard(name)
        elif kind == "detached":
            assert name not in paged_since_call, line
            off.add(name)
        elif kind in ("start", "join"):
            assert (name in paged_since_call) == (kind == "join"), line
            paged_since_call[name] = set()
            if name in off:
                ending = f"{moment} give_up {name} detached priority=voice arrivals=1 moments=0"
                assert lines[at + 1] == ending, line
        elif kind == "page":
            loads[rest[0]] += 1
            assert name not in off and loads[rest[0]] <= capacities[rest[0]], line
            assert present % known[name]["cycle"] == known[name]["offset"], line
            paged_since_call[name].add(rest[0])
        elif kind in ("found", "seen"):
            known[name]["tower"] = rest[0]
            off.discard(name)

        if kind in ("found", "give_up"):
            paged = paged_since_call.pop(name)
            if rest[0] == "no_answer":
                unpaged = widest[known[name]["tower"]] - paged
                assert not any(capacities[tower] for tower in unpaged), line
            ends[kind if kind == "found" else rest[0]] += 1
            arrivals += int(rest[2].removeprefix("arrivals="))

    assert not paged_since_call and next(attaches, None) is None
    assert arrivals == sum(line.startswith("voice ") for _, line in events)
    return ends


def replays(events):
    timed = "".join(f"{now} {line}\n" for now, line in events)
    output = output_of("replay", NET, "-", events=timed)
    ends = check(output.splitlines(), events)
    assert ends["found"] and ends["detached"] and ends["no_answer"], ends


def works_until_a_signal(events):
    with open("live.events", "w") as file:
        file.writelines(f"{line}\n" for _, line in events)
        file.write("attach last t0 1 0\n")
    with open("live.events") as file, Worker(
            NET, stdin=file, stderr=subprocess.DEVNULL, seconds=300) as worker:
        lines = []
        for line in worker.stdout:
            lines.append(line)
            if line.endswith(" attached last t0\n"):
                worker.terminate()
        assert worker.wait() == -signal.SIGTERM
    check([line.rstrip() for line in lines], [*events, (MOMENTS, "attach last t0 1 0")])


events = random_events()
replays(events)
works_until_a_signal(events)
