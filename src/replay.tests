// Whole replays in the west of examples/town.json, where mill, bridge and market are in a row.
import json
import server/scenarios { CommandResult, run_command }
import ./main
import ./network { Name, Patience, PhonePlan, Plan, Rest, Span, Timing, TowerPlan }

fn west(capacities: [Size; 3], phones: [PhonePlan]) -> Plan {
  patience = Patience { background: 10, data: 40, voice: 120 }
  towers: List<TowerPlan> = [
    TowerPlan { name: "mill", area: "west", capacity: capacities[0], neighbors: ["bridge"] },
    TowerPlan {
      name: "bridge",
      area: "west",
      capacity: capacities[1],
      neighbors: ["mill", "market"],
    },
    TowerPlan { name: "market", area: "west", capacity: capacities[2], neighbors: ["bridge"] },
  ]
  Plan { timing: Timing { answer_timeout: 5, patience }, towers, phones }
}

fn phone(name: Name, tower: Name, cycle: Span, offset: Size) -> PhonePlan {
  PhonePlan { name, tower, cycle, offset }
}

fn ann() -> PhonePlan { phone("ann", "mill", 16, 4) }

fn expect_replay(plan: Plan, input: Str, lines: [Str]) {
  file = json.encode(plan)
  scenarios.run(main.main, autostart: false, files: [("net", file.bytes)], () => {
    expect run_command("replay net -", input: input)
      == CommandResult { stdout: lines.join("\n") + "\n" }
  })
}

test "a call that comes after the area's pages has them sent again" with scenarios {
  net = west([1, 1, 1], [ann()])
  expect_replay(net, "0 background ann\n38 voice ann\n", [
    "0 start ann background",
    "4 page ann mill",
    "9 widen ann neighbors",
    "20 page ann mill",
    "20 page ann bridge",
    "25 widen ann area",
    "36 page ann mill",
    "36 page ann bridge",
    "36 page ann market",
    "38 join ann voice",
    "41 repeat ann area",
    "52 page ann mill",
    "52 page ann bridge",
    "52 page ann market",
    "57 give_up ann no_answer priority=voice arrivals=2 moments=57",
  ])
}

test "a call in the moment of the area's first page earns no repeat, and nor does late data"
    with scenarios {
  net = west([1, 1, 1], [ann(), phone("bob", "mill", 16, 12)])
  expect_replay(net, "0 background ann\n0 background bob\n36 voice ann\n46 data bob\n", [
    "0 start ann background",
    "0 start bob background",
    "4 page ann mill",
    "9 widen ann neighbors",
    "12 page bob mill",
    "17 widen bob neighbors",
    "20 page ann mill",
    "20 page ann bridge",
    "25 widen ann area",
    "28 page bob mill",
    "28 page bob bridge",
    "33 widen bob area",
    "36 join ann voice",
    "36 page ann mill",
    "36 page ann bridge",
    "36 page ann market",
    "41 give_up ann no_answer priority=voice arrivals=2 moments=41",
    "44 page bob mill",
    "44 page bob bridge",
    "44 page bob market",
    "46 join bob data",
    "49 give_up bob no_answer priority=data arrivals=2 moments=49",
  ])
}

test "late calls share a repeat, and one at the very moment of its timeout earns another"
    with scenarios {
  net = west([1, 1, 1], [phone("ann", "mill", 1, 0)])
  expect_replay(
    net,
    "0 voice ann\n11 voice ann\n12 voice ann\n20 voice ann\n22 answer ann market\n",
    [
      "0 start ann voice",
      "0 page ann mill",
      "5 widen ann neighbors",
      "5 page ann mill",
      "5 page ann bridge",
      "10 widen ann area",
      "10 page ann mill",
      "10 page ann bridge",
      "10 page ann market",
      "11 join ann voice",
      "12 join ann voice",
      "15 repeat ann area",
      "15 page ann mill",
      "15 page ann bridge",
      "15 page ann market",
      "20 join ann voice",
      "20 repeat ann area",
      "20 page ann mill",
      "20 page ann bridge",
      "20 page ann market",
      "22 found ann market priority=voice arrivals=4 moments=22",
    ],
  )
}

test "a call between two of the area's pages has the whole attempt made again" with scenarios {
  net = west([1, 1, 1], [ann(), phone("bob", "market", 16, 4)])
  expect_replay(net, "0 data ann\n30 voice bob\n37 answer bob market\n45 voice ann\n", [
    "0 start ann data",
    "4 page ann mill",
    "9 widen ann neighbors",
    "20 page ann mill",
    "20 page ann bridge",
    "25 widen ann area",
    "30 start bob voice",
    "36 page bob market",
    "36 page ann mill",
    "36 page ann bridge",
    "37 found bob market priority=voice arrivals=1 moments=7",
    "45 join ann voice",
    "52 page ann market",
    "57 repeat ann area",
    "68 page ann mill",
    "68 page ann bridge",
    "68 page ann market",
    "73 give_up ann no_answer priority=voice arrivals=2 moments=73",
  ])
}

test "an attempt that ends in overload isn't repeated, even with a late call" with scenarios {
  // Bob's and Cy's older calls take the mill at both of the repeat's turns.
  phones = [
    phone("ann", "mill", 200, 4),
    phone("bob", "mill", 999, 604),
    phone("cy", "mill", 999, 804),
  ]
  input = """
    0 voice bob
    0 voice cy
    0 voice ann
    405 voice ann
    605 answer bob mill
    605 voice ann
    805 answer cy mill
    """
  expect_replay(west([1, 1, 1], phones), input, [
    "0 start bob voice",
    "0 start cy voice",
    "0 start ann voice",
    "4 page ann mill",
    "9 widen ann neighbors",
    "204 page ann mill",
    "204 page ann bridge",
    "209 widen ann area",
    "404 page ann mill",
    "404 page ann bridge",
    "404 page ann market",
    "405 join ann voice",
    "409 repeat ann area",
    "604 page bob mill",
    "604 page ann bridge",
    "604 page ann market",
    "605 found bob mill priority=voice arrivals=1 moments=605",
    "605 join ann voice",
    "804 page cy mill",
    "805 found cy mill priority=voice arrivals=1 moments=805",
    "924 give_up ann overload priority=voice arrivals=3 moments=924",
  ])
}

test "a phone last heard at a dead tower is found at its neighbor" with scenarios {
  net = west([0, 1, 1], [ann()])
  expect_replay(net, "0 voice ann\n22 answer ann bridge\n", [
    "0 start ann voice",
    "5 widen ann neighbors",
    "20 page ann bridge",
    "22 found ann bridge priority=voice arrivals=1 moments=22",
  ])
}

test "an answer from a dead tower is believed, and the next search starts around it"
    with scenarios {
  expect_replay(
    west([1, 1, 0], [ann()]),
    "0 data ann\n1 answer ann market\n2 data ann\n21 answer ann bridge",
    [
      "0 start ann data",
      "1 found ann market priority=data arrivals=1 moments=1",
      "2 start ann data",
      "7 widen ann neighbors",
      "20 page ann bridge",
      "21 found ann bridge priority=data arrivals=1 moments=19",
    ],
  )
}

test "the wider attempts go around a dead tower" with scenarios {
  net = west([1, 0, 1], [ann()])
  expect_replay(net, "0 voice ann\n", [
    "0 start ann voice",
    "4 page ann mill",
    "9 widen ann neighbors",
    "20 page ann mill",
    "25 widen ann area",
    "36 page ann mill",
    "36 page ann market",
    "41 give_up ann no_answer priority=voice arrivals=1 moments=41",
  ])
}

test "an attempt with no tower times out from when it began, whatever joins" with scenarios {
  net = west([0, 0, 1], [ann()])
  expect_replay(net, "0 background ann\n3 data ann\n22 voice ann\n", [
    "0 start ann background",
    "3 join ann data",
    "5 widen ann neighbors",
    "10 widen ann area",
    "20 page ann market",
    "22 join ann voice",
    "25 repeat ann area",
    "36 page ann market",
    "41 give_up ann no_answer priority=voice arrivals=3 moments=41",
  ])
}

test "a search with no working tower in reach ends in overload" with scenarios {
  net = west([0, 0, 0], [ann(), phone("bob", "mill", 16, 4)])
  expect_replay(net, "0 voice ann\n0 background bob\n", [
    "0 start ann voice",
    "0 start bob background",
    "5 widen ann neighbors",
    "5 widen bob neighbors",
    "10 widen ann area",
    "10 widen bob area",
    "30 give_up bob overload priority=background arrivals=1 moments=30",
    "140 give_up ann overload priority=voice arrivals=1 moments=140",
  ])
}

test "a detached phone's arrivals end at once, until it answers or attaches" with scenarios {
  input = """
    0 data ann
    1 voice ann
    4 detach ann
    6 voice ann
    6 background ann
    7 detach ann
    10 answer ann market
    11 data ann
    21 detach ann
    22 attach ann bridge 16 7
    22 voice ann
    24 answer ann bridge
    """
  expect_replay(west([1, 1, 1], [ann()]), input, [
    "0 start ann data",
    "1 join ann voice",
    "4 give_up ann detached priority=voice arrivals=2 moments=4",
    "4 detached ann",
    "6 start ann voice",
    "6 give_up ann detached priority=voice arrivals=1 moments=0",
    "6 start ann background",
    "6 give_up ann detached priority=background arrivals=1 moments=0",
    "7 detached ann",
    "10 seen ann market",
    "11 start ann data",
    "20 page ann market",
    "21 give_up ann detached priority=data arrivals=1 moments=10",
    "21 detached ann",
    "22 attached ann bridge",
    "22 start ann voice",
    "23 page ann bridge",
    "24 found ann bridge priority=voice arrivals=1 moments=2",
  ])
}

test "a new phone can be called at once, and a known one that attaches is found" with scenarios {
  input = """
    0 attach zed market 8 3
    0 voice zed
    0 data ann
    5 answer zed market
    10 attach ann bridge 10 2
    12 voice ann
    14 answer ann bridge
    """
  expect_replay(west([1, 1, 1], [ann()]), input, [
    "0 attached zed market",
    "0 start zed voice",
    "0 start ann data",
    "3 page zed market",
    "4 page ann mill",
    "5 found zed market priority=voice arrivals=1 moments=5",
    "9 widen ann neighbors",
    "10 found ann bridge priority=data arrivals=1 moments=10",
    "10 attached ann bridge",
    "12 start ann voice",
    "12 page ann bridge",
    "14 found ann bridge priority=voice arrivals=1 moments=2",
  ])
}

test "a new capacity counts from its own moment" with scenarios {
  net = west([1, 1, 1], [ann(), phone("bob", "mill", 16, 4), phone("cy", "mill", 16, 4)])
  input = """
    0 data ann
    0 data bob
    0 voice cy
    4 capacity mill 2
    5 answer cy mill
    5 answer ann mill
    6 voice cy
    20 capacity mill 1
    20 capacity bridge 1
    21 answer cy mill
    37 answer bob mill
    """
  expect_replay(net, input, [
    "0 start ann data",
    "0 start bob data",
    "0 start cy voice",
    "4 capacity mill 2",
    "4 page cy mill",
    "4 page ann mill",
    "5 found cy mill priority=voice arrivals=1 moments=5",
    "5 found ann mill priority=data arrivals=1 moments=5",
    "6 start cy voice",
    "20 capacity mill 1",
    "20 capacity bridge 1",
    "20 page cy mill",
    "21 found cy mill priority=voice arrivals=1 moments=15",
    "36 page bob mill",
    "37 found bob mill priority=data arrivals=1 moments=37",
  ])
}

test "a first attempt that loses its tower times out from then, and doesn't get it back"
    with scenarios {
  net = west([1, 1, 1], [ann()])
  input = """
    0 voice ann
    2 capacity mill 0
    3 capacity mill 1
    22 answer ann mill
    """
  expect_replay(net, input, [
    "0 start ann voice",
    "2 capacity mill 0",
    "3 capacity mill 1",
    "7 widen ann neighbors",
    "20 page ann mill",
    "20 page ann bridge",
    "22 found ann mill priority=voice arrivals=1 moments=22",
  ])
}

test "an attempt that drops its last page times out at once, if its others have" with scenarios {
  net = west([1, 1, 1], [ann(), phone("bob", "bridge", 16, 4)])
  input = """
    0 data ann
    10 voice bob
    21 answer bob bridge
    30 capacity bridge 0
    """
  expect_replay(net, input, [
    "0 start ann data",
    "4 page ann mill",
    "9 widen ann neighbors",
    "10 start bob voice",
    "20 page bob bridge",
    "20 page ann mill",
    "21 found bob bridge priority=voice arrivals=1 moments=11",
    "30 capacity bridge 0",
    "30 widen ann area",
    "36 page ann mill",
    "36 page ann market",
    "41 give_up ann no_answer priority=data arrivals=1 moments=41",
  ])
}

test "the area's attempt gains a tower that comes into service, unless it has paged there"
    with scenarios {
  net = west([1, 1, 0], [ann()])
  input = """
    0 voice ann
    37 capacity mill 0
    38 capacity mill 1
    41 capacity market 1
    """
  expect_replay(net, input, [
    "0 start ann voice",
    "4 page ann mill",
    "9 widen ann neighbors",
    "20 page ann mill",
    "20 page ann bridge",
    "25 widen ann area",
    "36 page ann mill",
    "36 page ann bridge",
    "37 capacity mill 0",
    "38 capacity mill 1",
    "41 capacity market 1",
    "52 page ann market",
    "57 give_up ann no_answer priority=voice arrivals=1 moments=57",
  ])
}

test "a tower that comes and goes renews no patience" with scenarios {
  net = west([0, 0, 0], [ann(), phone("bob", "mill", 16, 12)])
  input = """
    0 background ann
    0 data bob
    26 capacity mill 1
    27 capacity mill 0
    40 capacity market 1
    """
  expect_replay(net, input, [
    "0 start ann background",
    "0 start bob data",
    "5 widen bob neighbors",
    "5 widen ann neighbors",
    "10 widen bob area",
    "10 widen ann area",
    "26 capacity mill 1",
    "27 capacity mill 0",
    "30 give_up ann overload priority=background arrivals=1 moments=30",
    "40 capacity market 1",
    "44 page bob market",
    "49 give_up bob no_answer priority=data arrivals=1 moments=49",
  ])
}

test "a skipped line changes nothing, even one that's only out of order" with scenarios {
  input = """
    5 attach zed mill 8 8
    5 attach zed nowhere 8 0
    5 attach ann mill 0 0
    5 attach ann mill 1000000001 0
    5 detach zed
    5 detach ann mill
    5 capacity mill -1
    5 capacity nowhere 1
    5 voice ann
    4 attach zed mill 8 0
    4 capacity mill 0
    4 detach ann
    6 voice zed
    21 answer ann mill
    """
  stdout = """
    5 start ann voice
    20 page ann mill
    21 found ann mill priority=voice arrivals=1 moments=16

    """
  file = json.encode(west([1, 1, 1], [ann()]))
  scenarios.run(main.main, autostart: false, files: [("net", file.bytes)], () => {
    result = run_command("replay net -", input: input)
    expect result.exit_code == 1 and result.stdout == stdout
    expect result.stderr.count(" is skipped: ") == 12
  })
}

fn west_with_rest(rest: Rest, phones: [PhonePlan]) -> Plan {
  var plan = west([1, 1, 1], phones)
  plan.timing.rest = rest
  plan
}

test "a phone that didn't answer rests through the last moment of its rest, and no longer"
    with scenarios {
  net = west_with_rest(30, [ann()])
  input = """
    0 background ann
    42 background ann
    60 data ann
    71 data ann
    72 data ann
    86 answer ann mill
    """
  expect_replay(net, input, [
    "0 start ann background",
    "4 page ann mill",
    "9 widen ann neighbors",
    "20 page ann mill",
    "20 page ann bridge",
    "25 widen ann area",
    "36 page ann mill",
    "36 page ann bridge",
    "36 page ann market",
    "41 give_up ann no_answer priority=background arrivals=1 moments=41",
    "42 start ann background",
    "42 give_up ann no_answer priority=background arrivals=1 moments=0",
    "60 start ann data",
    "60 give_up ann no_answer priority=data arrivals=1 moments=0",
    "71 start ann data",
    "71 give_up ann no_answer priority=data arrivals=1 moments=0",
    "72 start ann data",
    "84 page ann mill",
    "86 found ann mill priority=data arrivals=1 moments=14",
  ])
}

test "a rest begins after the moment of the timeout, and is for that phone alone" with scenarios {
  net = west_with_rest(100, [ann(), phone("bob", "mill", 16, 4)])
  input = """
    0 voice ann
    41 data ann
    50 data ann
    50 background ann
    50 data bob
    53 answer bob mill
    """
  expect_replay(net, input, [
    "0 start ann voice",
    "4 page ann mill",
    "9 widen ann neighbors",
    "20 page ann mill",
    "20 page ann bridge",
    "25 widen ann area",
    "36 page ann mill",
    "36 page ann bridge",
    "36 page ann market",
    "41 join ann voice",
    "41 give_up ann no_answer priority=voice arrivals=2 moments=41",
    "50 start ann data",
    "50 give_up ann no_answer priority=data arrivals=1 moments=0",
    "50 start ann background",
    "50 give_up ann no_answer priority=background arrivals=1 moments=0",
    "50 start bob data",
    "52 page bob mill",
    "53 found bob mill priority=data arrivals=1 moments=3",
  ])
}

test "an answer or an attach ends a rest at once" with scenarios {
  net = west_with_rest(1000, [ann()])
  input = """
    0 data ann
    50 data ann
    50 answer ann bridge
    50 data ann
    100 background ann
    101 attach ann market 8 0
    101 background ann
    105 answer ann market
    """
  expect_replay(net, input, [
    "0 start ann data",
    "4 page ann mill",
    "9 widen ann neighbors",
    "20 page ann mill",
    "20 page ann bridge",
    "25 widen ann area",
    "36 page ann mill",
    "36 page ann bridge",
    "36 page ann market",
    "41 give_up ann no_answer priority=data arrivals=1 moments=41",
    "50 start ann data",
    "50 give_up ann no_answer priority=data arrivals=1 moments=0",
    "50 seen ann bridge",
    "50 start ann data",
    "52 page ann bridge",
    "57 widen ann neighbors",
    "68 page ann bridge",
    "68 page ann mill",
    "68 page ann market",
    "73 widen ann area",
    "84 page ann bridge",
    "84 page ann mill",
    "84 page ann market",
    "89 give_up ann no_answer priority=data arrivals=1 moments=39",
    "100 start ann background",
    "100 give_up ann no_answer priority=background arrivals=1 moments=0",
    "101 attached ann market",
    "101 start ann background",
    "104 page ann market",
    "105 found ann market priority=background arrivals=1 moments=4",
  ])
}

test "a change to a tower ends no rest, and a detached phone's arrivals end as detached"
    with scenarios {
  net = west_with_rest(100, [ann()])
  input = """
    0 data ann
    45 capacity mill 0
    46 capacity mill 2
    47 data ann
    50 detach ann
    51 data ann
    60 answer ann mill
    61 data ann
    70 answer ann mill
    """
  expect_replay(net, input, [
    "0 start ann data",
    "4 page ann mill",
    "9 widen ann neighbors",
    "20 page ann mill",
    "20 page ann bridge",
    "25 widen ann area",
    "36 page ann mill",
    "36 page ann bridge",
    "36 page ann market",
    "41 give_up ann no_answer priority=data arrivals=1 moments=41",
    "45 capacity mill 0",
    "46 capacity mill 2",
    "47 start ann data",
    "47 give_up ann no_answer priority=data arrivals=1 moments=0",
    "50 detached ann",
    "51 start ann data",
    "51 give_up ann detached priority=data arrivals=1 moments=0",
    "60 seen ann mill",
    "61 start ann data",
    "68 page ann mill",
    "70 found ann mill priority=data arrivals=1 moments=9",
  ])
}

test "a search that ends in overload begins no rest" with scenarios {
  net = west_with_rest(100, [ann(), phone("bob", "mill", 16, 4)])
  input = """
    0 data ann
    0 background bob
    6 answer ann mill
    15 background bob
    22 answer bob mill
    """
  expect_replay(net, input, [
    "0 start ann data",
    "0 start bob background",
    "4 page ann mill",
    "6 found ann mill priority=data arrivals=1 moments=6",
    "14 give_up bob overload priority=background arrivals=1 moments=14",
    "15 start bob background",
    "20 page bob mill",
    "22 found bob mill priority=background arrivals=1 moments=7",
  ])
}

test "a replay doesn't wait for the longest rest to be over" with scenarios {
  net = west_with_rest(1000000000, [ann()])
  expect_replay(net, "0 background ann\n500 data ann\n", [
    "0 start ann background",
    "4 page ann mill",
    "9 widen ann neighbors",
    "20 page ann mill",
    "20 page ann bridge",
    "25 widen ann area",
    "36 page ann mill",
    "36 page ann bridge",
    "36 page ann market",
    "41 give_up ann no_answer priority=background arrivals=1 moments=41",
    "500 start ann data",
    "500 give_up ann no_answer priority=data arrivals=1 moments=0",
  ])
}

test "a rest of 0 is none" with scenarios {
  net = west_with_rest(0, [ann()])
  expect_replay(net, "0 background ann\n42 background ann\n54 answer ann mill\n", [
    "0 start ann background",
    "4 page ann mill",
    "9 widen ann neighbors",
    "20 page ann mill",
    "20 page ann bridge",
    "25 widen ann area",
    "36 page ann mill",
    "36 page ann bridge",
    "36 page ann market",
    "41 give_up ann no_answer priority=background arrivals=1 moments=41",
    "42 start ann background",
    "52 page ann mill",
    "54 found ann mill priority=background arrivals=1 moments=12",
  ])
}

test "a call for a resting phone is paged, and data shares its search" with scenarios {
  net = west_with_rest(100, [ann()])
  input = """
    0 data ann
    50 voice ann
    51 background ann
    54 answer ann mill
    """
  expect_replay(net, input, [
    "0 start ann data",
    "4 page ann mill",
    "9 widen ann neighbors",
    "20 page ann mill",
    "20 page ann bridge",
    "25 widen ann area",
    "36 page ann mill",
    "36 page ann bridge",
    "36 page ann market",
    "41 give_up ann no_answer priority=data arrivals=1 moments=41",
    "50 start ann voice",
    "51 join ann voice",
    "52 page ann mill",
    "54 found ann mill priority=voice arrivals=2 moments=4",
  ])
}

test "a call that goes unanswered during a rest begins a new one" with scenarios {
  var net = west_with_rest(30, [phone("ann", "mill", 1, 0)])
  net.towers.truncate(1)
  net.towers[0].neighbors.clear()
  expect_replay(net, "0 data ann\n20 voice ann\n65 data ann\n66 data ann\n67 answer ann mill\n", [
    "0 start ann data",
    "0 page ann mill",
    "5 widen ann neighbors",
    "5 page ann mill",
    "10 widen ann area",
    "10 page ann mill",
    "15 give_up ann no_answer priority=data arrivals=1 moments=15",
    "20 start ann voice",
    "20 page ann mill",
    "25 widen ann neighbors",
    "25 page ann mill",
    "30 widen ann area",
    "30 page ann mill",
    "35 give_up ann no_answer priority=voice arrivals=1 moments=15",
    "65 start ann data",
    "65 give_up ann no_answer priority=data arrivals=1 moments=0",
    "66 start ann data",
    "66 page ann mill",
    "67 found ann mill priority=data arrivals=1 moments=1",
  ])
}

test "a phone whose own tower was out gets no rest" with scenarios {
  input = """
    0 capacity mill 0
    0 data ann
    50 capacity mill 1
    1000 data ann
    1013 answer ann mill
    """
  expect_replay(west_with_rest(1000, [ann()]), input, [
    "0 capacity mill 0",
    "0 start ann data",
    "5 widen ann neighbors",
    "20 page ann bridge",
    "25 widen ann area",
    "36 page ann bridge",
    "36 page ann market",
    "41 give_up ann no_answer priority=data arrivals=1 moments=41",
    "50 capacity mill 1",
    "1000 start ann data",
    "1012 page ann mill",
    "1013 found ann mill priority=data arrivals=1 moments=13",
  ])
}

test "a phone rests if its own tower paged it and then went out" with scenarios {
  net = west_with_rest(1000, [ann(), phone("bob", "bridge", 16, 5)])
  input = """
    0 data ann
    0 data bob
    38 capacity mill 0
    50 data ann
    50 data bob
    60 capacity mill 1
    70 data ann
    """
  expect_replay(net, input, [
    "0 start ann data",
    "0 start bob data",
    "4 page ann mill",
    "5 page bob bridge",
    "9 widen ann neighbors",
    "10 widen bob neighbors",
    "20 page ann mill",
    "20 page ann bridge",
    "21 page bob bridge",
    "21 page bob mill",
    "21 page bob market",
    "25 widen ann area",
    "26 widen bob area",
    "36 page ann mill",
    "36 page ann bridge",
    "36 page ann market",
    "37 page bob bridge",
    "37 page bob mill",
    "37 page bob market",
    "38 capacity mill 0",
    "41 give_up ann no_answer priority=data arrivals=1 moments=41",
    "42 give_up bob no_answer priority=data arrivals=1 moments=42",
    "50 start ann data",
    "50 give_up ann no_answer priority=data arrivals=1 moments=0",
    "50 start bob data",
    "50 give_up bob no_answer priority=data arrivals=1 moments=0",
    "60 capacity mill 1",
    "70 start ann data",
    "70 give_up ann no_answer priority=data arrivals=1 moments=0",
  ])
}

test "only a page of the last attempt earns a rest, even one that the attempt gained"
    with scenarios {
  net = west_with_rest(1000, [ann()])
  input = """
    0 data ann
    30 capacity mill 0
    50 background ann
    86 capacity mill 1
    110 data ann
    """
  expect_replay(net, input, [
    "0 start ann data",
    "4 page ann mill",
    "9 widen ann neighbors",
    "20 page ann mill",
    "20 page ann bridge",
    "25 widen ann area",
    "30 capacity mill 0",
    "36 page ann bridge",
    "36 page ann market",
    "41 give_up ann no_answer priority=data arrivals=1 moments=41",
    "50 start ann background",
    "55 widen ann neighbors",
    "68 page ann bridge",
    "73 widen ann area",
    "84 page ann bridge",
    "84 page ann market",
    "86 capacity mill 1",
    "100 page ann mill",
    "105 give_up ann no_answer priority=background arrivals=1 moments=55",
    "110 start ann data",
    "110 give_up ann no_answer priority=data arrivals=1 moments=0",
  ])
}

test "a call that its own tower paged begins a new rest" with scenarios {
  net = west_with_rest(100, [ann()])
  input = """
    0 data ann
    50 voice ann
    60 data ann
    189 data ann
    190 data ann
    197 answer ann mill
    """
  expect_replay(net, input, [
    "0 start ann data",
    "4 page ann mill",
    "9 widen ann neighbors",
    "20 page ann mill",
    "20 page ann bridge",
    "25 widen ann area",
    "36 page ann mill",
    "36 page ann bridge",
    "36 page ann market",
    "41 give_up ann no_answer priority=data arrivals=1 moments=41",
    "50 start ann voice",
    "52 page ann mill",
    "57 widen ann neighbors",
    "60 join ann voice",
    "68 page ann mill",
    "68 page ann bridge",
    "73 widen ann area",
    "84 page ann mill",
    "84 page ann bridge",
    "84 page ann market",
    "89 give_up ann no_answer priority=voice arrivals=2 moments=39",
    "189 start ann data",
    "189 give_up ann no_answer priority=data arrivals=1 moments=0",
    "190 start ann data",
    "196 page ann mill",
    "197 found ann mill priority=data arrivals=1 moments=7",
  ])
}

test "a call that its own tower didn't page leaves the earlier rest to run on" with scenarios {
  net = west_with_rest(100, [ann()])
  input = """
    0 data ann
    45 capacity mill 0
    50 voice ann
    110 capacity mill 1
    141 data ann
    142 data ann
    149 answer ann mill
    """
  expect_replay(net, input, [
    "0 start ann data",
    "4 page ann mill",
    "9 widen ann neighbors",
    "20 page ann mill",
    "20 page ann bridge",
    "25 widen ann area",
    "36 page ann mill",
    "36 page ann bridge",
    "36 page ann market",
    "41 give_up ann no_answer priority=data arrivals=1 moments=41",
    "45 capacity mill 0",
    "50 start ann voice",
    "55 widen ann neighbors",
    "68 page ann bridge",
    "73 widen ann area",
    "84 page ann bridge",
    "84 page ann market",
    "89 give_up ann no_answer priority=voice arrivals=1 moments=39",
    "110 capacity mill 1",
    "141 start ann data",
    "141 give_up ann no_answer priority=data arrivals=1 moments=0",
    "142 start ann data",
    "148 page ann mill",
    "149 found ann mill priority=data arrivals=1 moments=7",
  ])
}

test "a rest goes by the tower that last heard the phone, and by the repeat's pages"
    with scenarios {
  net = west_with_rest(1000, [ann()])
  input = """
    0 answer ann market
    0 voice ann
    38 voice ann
    45 capacity market 0
    60 capacity market 1
    60 data ann
    69 answer ann market
    """
  expect_replay(net, input, [
    "0 seen ann market",
    "0 start ann voice",
    "4 page ann market",
    "9 widen ann neighbors",
    "20 page ann market",
    "20 page ann bridge",
    "25 widen ann area",
    "36 page ann market",
    "36 page ann bridge",
    "36 page ann mill",
    "38 join ann voice",
    "41 repeat ann area",
    "45 capacity market 0",
    "52 page ann bridge",
    "52 page ann mill",
    "57 give_up ann no_answer priority=voice arrivals=2 moments=57",
    "60 capacity market 1",
    "60 start ann data",
    "68 page ann market",
    "69 found ann market priority=data arrivals=1 moments=9",
  ])
}

test "a call waits out the longest patience at once, if no tower is working" with scenarios {
  var net = west(
    [1, 1, 1],
    [phone("ann", "mill", 1, 0), phone("bob", "mill", 16, 4), phone("cy", "market", 4, 3)],
  )
  net.timing.patience.voice = 1_000_000_000
  input = """
    0 capacity mill 0
    0 capacity bridge 0
    0 capacity market 0
    0 voice ann
    0 voice bob
    0 voice cy
    """
  expect_replay(net, input, [
    "0 capacity mill 0",
    "0 capacity bridge 0",
    "0 capacity market 0",
    "0 start ann voice",
    "0 start bob voice",
    "0 start cy voice",
    "5 widen ann neighbors",
    "5 widen bob neighbors",
    "5 widen cy neighbors",
    "10 widen ann area",
    "10 widen bob area",
    "10 widen cy area",
    "1000000010 give_up ann overload priority=voice arrivals=1 moments=1000000010",
    "1000000011 give_up cy overload priority=voice arrivals=1 moments=1000000011",
    "1000000020 give_up bob overload priority=voice arrivals=1 moments=1000000020",
  ])
}

test "a long wait with no tower is renewed by a call, and ended by a tower that comes back"
    with scenarios {
  var net = west(
    [1, 1, 1],
    [phone("ann", "mill", 1, 0), phone("bob", "mill", 16, 4), phone("cy", "mill", 16, 4)],
  )
  net.timing.patience.voice = 1_000_000_000
  input = """
    0 capacity mill 0
    0 capacity bridge 0
    0 capacity market 0
    0 voice ann
    0 voice bob
    0 voice cy
    500000000 voice ann
    500000000 voice bob
    1400000000 capacity bridge 1
    1400000002 answer ann bridge
    """
  expect_replay(net, input, [
    "0 capacity mill 0",
    "0 capacity bridge 0",
    "0 capacity market 0",
    "0 start ann voice",
    "0 start bob voice",
    "0 start cy voice",
    "5 widen ann neighbors",
    "5 widen bob neighbors",
    "5 widen cy neighbors",
    "10 widen ann area",
    "10 widen bob area",
    "10 widen cy area",
    "500000000 join ann voice",
    "500000000 join bob voice",
    "1000000020 give_up cy overload priority=voice arrivals=1 moments=1000000020",
    "1400000000 capacity bridge 1",
    "1400000000 page ann bridge",
    "1400000002 found ann bridge priority=voice arrivals=2 moments=1400000002",
    "1400000004 page bob bridge",
    "1400000009 give_up bob no_answer priority=voice arrivals=2 moments=1400000009",
  ])
}
