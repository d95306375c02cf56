// When a phone that didn't answer rests, and what becomes of its arrivals meanwhile.
import server/scenarios
import ./west { ann, anns_three_attempts, expect_replay, phone, west_with_rest }

test "a phone that didn't answer rests through the last moment of its rest, and no longer"
    with scenarios {
  net = west_with_rest(30, [ann()])
  input = """
    0 background ann
    42 background ann
    60 data ann
    71 data ann
    72 data ann
    86 answer ann mill
    """
  expect_replay(net, input, [
    "0 start ann background",
    anns_three_attempts,
    "41 give_up ann no_answer priority=background arrivals=1 moments=41",
    "42 start ann background",
    "42 give_up ann no_answer priority=background arrivals=1 moments=0",
    "60 start ann data",
    "60 give_up ann no_answer priority=data arrivals=1 moments=0",
    "71 start ann data",
    "71 give_up ann no_answer priority=data arrivals=1 moments=0",
    "72 start ann data",
    "84 page ann mill",
    "86 found ann mill priority=data arrivals=1 moments=14",
  ])
}

test "a rest begins after the moment of the timeout, and is for that phone alone" with scenarios {
  net = west_with_rest(100, [ann(), phone("bob", "mill", 16, 4)])
  input = """
    0 voice ann
    41 data ann
    50 data ann
    50 background ann
    50 data bob
    53 answer bob mill
    """
  expect_replay(net, input, [
    "0 start ann voice",
    anns_three_attempts,
    "41 join ann voice",
    "41 give_up ann no_answer priority=voice arrivals=2 moments=41",
    "50 start ann data",
    "50 give_up ann no_answer priority=data arrivals=1 moments=0",
    "50 start ann background",
    "50 give_up ann no_answer priority=background arrivals=1 moments=0",
    "50 start bob data",
    "52 page bob mill",
    "53 found bob mill priority=data arrivals=1 moments=3",
  ])
}

test "an answer or an attach ends a rest at once" with scenarios {
  net = west_with_rest(1000, [ann()])
  input = """
    0 data ann
    50 data ann
    50 answer ann bridge
    50 data ann
    100 background ann
    101 attach ann market 8 0
    101 background ann
    105 answer ann market
    """
  expect_replay(net, input, [
    "0 start ann data",
    anns_three_attempts,
    "41 give_up ann no_answer priority=data arrivals=1 moments=41",
    "50 start ann data",
    "50 give_up ann no_answer priority=data arrivals=1 moments=0",
    "50 seen ann bridge",
    "50 start ann data",
    "52 page ann bridge",
    "57 widen ann neighbors",
    "68 page ann bridge",
    "68 page ann mill",
    "68 page ann market",
    "73 widen ann area",
    "84 page ann bridge",
    "84 page ann mill",
    "84 page ann market",
    "89 give_up ann no_answer priority=data arrivals=1 moments=39",
    "100 start ann background",
    "100 give_up ann no_answer priority=background arrivals=1 moments=0",
    "101 attached ann market",
    "101 start ann background",
    "104 page ann market",
    "105 found ann market priority=background arrivals=1 moments=4",
  ])
}

test "a change to a tower ends no rest, and a detached phone's arrivals end as detached"
    with scenarios {
  net = west_with_rest(100, [ann()])
  input = """
    0 data ann
    45 capacity mill 0
    46 capacity mill 2
    47 data ann
    50 detach ann
    51 data ann
    60 answer ann mill
    61 data ann
    70 answer ann mill
    """
  expect_replay(net, input, [
    "0 start ann data",
    anns_three_attempts,
    "41 give_up ann no_answer priority=data arrivals=1 moments=41",
    "45 capacity mill 0",
    "46 capacity mill 2",
    "47 start ann data",
    "47 give_up ann no_answer priority=data arrivals=1 moments=0",
    "50 detached ann",
    "51 start ann data",
    "51 give_up ann detached priority=data arrivals=1 moments=0",
    "60 seen ann mill",
    "61 start ann data",
    "68 page ann mill",
    "70 found ann mill priority=data arrivals=1 moments=9",
  ])
}

test "a search that ends in overload begins no rest" with scenarios {
  net = west_with_rest(100, [ann(), phone("bob", "mill", 16, 4)])
  input = """
    0 data ann
    0 background bob
    6 answer ann mill
    15 background bob
    22 answer bob mill
    """
  expect_replay(net, input, [
    "0 start ann data",
    "0 start bob background",
    "4 page ann mill",
    "6 found ann mill priority=data arrivals=1 moments=6",
    "14 give_up bob overload priority=background arrivals=1 moments=14",
    "15 start bob background",
    "20 page bob mill",
    "22 found bob mill priority=background arrivals=1 moments=7",
  ])
}

test "a replay doesn't wait for the longest rest to be over" with scenarios {
  net = west_with_rest(1000000000, [ann()])
  expect_replay(net, "0 background ann\n500 data ann\n", [
    "0 start ann background",
    anns_three_attempts,
    "41 give_up ann no_answer priority=background arrivals=1 moments=41",
    "500 start ann data",
    "500 give_up ann no_answer priority=data arrivals=1 moments=0",
  ])
}

test "a rest of 0 is none" with scenarios {
  net = west_with_rest(0, [ann()])
  expect_replay(net, "0 background ann\n42 background ann\n54 answer ann mill\n", [
    "0 start ann background",
    anns_three_attempts,
    "41 give_up ann no_answer priority=background arrivals=1 moments=41",
    "42 start ann background",
    "52 page ann mill",
    "54 found ann mill priority=background arrivals=1 moments=12",
  ])
}

test "a call for a resting phone is paged, and data shares its search" with scenarios {
  net = west_with_rest(100, [ann()])
  input = """
    0 data ann
    50 voice ann
    51 background ann
    54 answer ann mill
    """
  expect_replay(net, input, [
    "0 start ann data",
    anns_three_attempts,
    "41 give_up ann no_answer priority=data arrivals=1 moments=41",
    "50 start ann voice",
    "51 join ann voice",
    "52 page ann mill",
    "54 found ann mill priority=voice arrivals=2 moments=4",
  ])
}

test "a call that goes unanswered during a rest begins a new one" with scenarios {
  var net = west_with_rest(30, [phone("ann", "mill", 1, 0)])
  net.towers.truncate(1)
  net.towers[0].neighbors.clear()
  expect_replay(net, "0 data ann\n20 voice ann\n65 data ann\n66 data ann\n67 answer ann mill\n", [
    "0 start ann data",
    "0 page ann mill",
    "5 widen ann neighbors",
    "5 page ann mill",
    "10 widen ann area",
    "10 page ann mill",
    "15 give_up ann no_answer priority=data arrivals=1 moments=15",
    "20 start ann voice",
    "20 page ann mill",
    "25 widen ann neighbors",
    "25 page ann mill",
    "30 widen ann area",
    "30 page ann mill",
    "35 give_up ann no_answer priority=voice arrivals=1 moments=15",
    "65 start ann data",
    "65 give_up ann no_answer priority=data arrivals=1 moments=0",
    "66 start ann data",
    "66 page ann mill",
    "67 found ann mill priority=data arrivals=1 moments=1",
  ])
}

test "a phone whose own tower was out gets no rest" with scenarios {
  input = """
    0 capacity mill 0
    0 data ann
    50 capacity mill 1
    1000 data ann
    1013 answer ann mill
    """
  expect_replay(west_with_rest(1000, [ann()]), input, [
    "0 capacity mill 0",
    "0 start ann data",
    "5 widen ann neighbors",
    "20 page ann bridge",
    "25 widen ann area",
    "36 page ann bridge",
    "36 page ann market",
    "41 give_up ann no_answer priority=data arrivals=1 moments=41",
    "50 capacity mill 1",
    "1000 start ann data",
    "1012 page ann mill",
    "1013 found ann mill priority=data arrivals=1 moments=13",
  ])
}

test "a phone rests if its own tower paged it and then went out" with scenarios {
  net = west_with_rest(1000, [ann(), phone("bob", "bridge", 16, 5)])
  input = """
    0 data ann
    0 data bob
    38 capacity mill 0
    50 data ann
    50 data bob
    60 capacity mill 1
    70 data ann
    """
  expect_replay(net, input, [
    "0 start ann data",
    "0 start bob data",
    "4 page ann mill",
    "5 page bob bridge",
    "9 widen ann neighbors",
    "10 widen bob neighbors",
    "20 page ann mill",
    "20 page ann bridge",
    "21 page bob bridge",
    "21 page bob mill",
    "21 page bob market",
    "25 widen ann area",
    "26 widen bob area",
    "36 page ann mill",
    "36 page ann bridge",
    "36 page ann market",
    "37 page bob bridge",
    "37 page bob mill",
    "37 page bob market",
    "38 capacity mill 0",
    "41 give_up ann no_answer priority=data arrivals=1 moments=41",
    "42 give_up bob no_answer priority=data arrivals=1 moments=42",
    "50 start ann data",
    "50 give_up ann no_answer priority=data arrivals=1 moments=0",
    "50 start bob data",
    "50 give_up bob no_answer priority=data arrivals=1 moments=0",
    "60 capacity mill 1",
    "70 start ann data",
    "70 give_up ann no_answer priority=data arrivals=1 moments=0",
  ])
}

test "only a page of the last attempt earns a rest, even one that the attempt gained"
    with scenarios {
  net = west_with_rest(1000, [ann()])
  input = """
    0 data ann
    30 capacity mill 0
    50 background ann
    86 capacity mill 1
    110 data ann
    """
  expect_replay(net, input, [
    "0 start ann data",
    "4 page ann mill",
    "9 widen ann neighbors",
    "20 page ann mill",
    "20 page ann bridge",
    "25 widen ann area",
    "30 capacity mill 0",
    "36 page ann bridge",
    "36 page ann market",
    "41 give_up ann no_answer priority=data arrivals=1 moments=41",
    "50 start ann background",
    "55 widen ann neighbors",
    "68 page ann bridge",
    "73 widen ann area",
    "84 page ann bridge",
    "84 page ann market",
    "86 capacity mill 1",
    "100 page ann mill",
    "105 give_up ann no_answer priority=background arrivals=1 moments=55",
    "110 start ann data",
    "110 give_up ann no_answer priority=data arrivals=1 moments=0",
  ])
}

test "a call that its own tower paged begins a new rest" with scenarios {
  net = west_with_rest(100, [ann()])
  input = """
    0 data ann
    50 voice ann
    60 data ann
    189 data ann
    190 data ann
    197 answer ann mill
    """
  expect_replay(net, input, [
    "0 start ann data",
    anns_three_attempts,
    "41 give_up ann no_answer priority=data arrivals=1 moments=41",
    "50 start ann voice",
    "52 page ann mill",
    "57 widen ann neighbors",
    "60 join ann voice",
    "68 page ann mill",
    "68 page ann bridge",
    "73 widen ann area",
    "84 page ann mill",
    "84 page ann bridge",
    "84 page ann market",
    "89 give_up ann no_answer priority=voice arrivals=2 moments=39",
    "189 start ann data",
    "189 give_up ann no_answer priority=data arrivals=1 moments=0",
    "190 start ann data",
    "196 page ann mill",
    "197 found ann mill priority=data arrivals=1 moments=7",
  ])
}

test "a call that its own tower didn't page leaves the earlier rest to run on" with scenarios {
  net = west_with_rest(100, [ann()])
  input = """
    0 data ann
    45 capacity mill 0
    50 voice ann
    110 capacity mill 1
    141 data ann
    142 data ann
    149 answer ann mill
    """
  expect_replay(net, input, [
    "0 start ann data",
    anns_three_attempts,
    "41 give_up ann no_answer priority=data arrivals=1 moments=41",
    "45 capacity mill 0",
    "50 start ann voice",
    "55 widen ann neighbors",
    "68 page ann bridge",
    "73 widen ann area",
    "84 page ann bridge",
    "84 page ann market",
    "89 give_up ann no_answer priority=voice arrivals=1 moments=39",
    "110 capacity mill 1",
    "141 start ann data",
    "141 give_up ann no_answer priority=data arrivals=1 moments=0",
    "142 start ann data",
    "148 page ann mill",
    "149 found ann mill priority=data arrivals=1 moments=7",
  ])
}

test "a rest goes by the tower that last heard the phone, and by the repeat's pages"
    with scenarios {
  net = west_with_rest(1000, [ann()])
  input = """
    0 answer ann market
    0 voice ann
    38 voice ann
    45 capacity market 0
    60 capacity market 1
    60 data ann
    69 answer ann market
    """
  expect_replay(net, input, [
    "0 seen ann market",
    "0 start ann voice",
    "4 page ann market",
    "9 widen ann neighbors",
    "20 page ann market",
    "20 page ann bridge",
    "25 widen ann area",
    "36 page ann market",
    "36 page ann bridge",
    "36 page ann mill",
    "38 join ann voice",
    "41 repeat ann area",
    "45 capacity market 0",
    "52 page ann bridge",
    "52 page ann mill",
    "57 give_up ann no_answer priority=voice arrivals=2 moments=57",
    "60 capacity market 1",
    "60 start ann data",
    "68 page ann market",
    "69 found ann market priority=data arrivals=1 moments=9",
  ])
}
