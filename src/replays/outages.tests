// Towers that are out of service, and towers that come and go or change their capacity.
import server/scenarios
import ./west { ann, expect_replay, phone, west }

test "a phone last heard at a dead tower is found at its neighbor" with scenarios {
  net = west([0, 1, 1], [ann()])
  expect_replay(net, "0 voice ann\n22 answer ann bridge\n", [
    "0 start ann voice",
    "5 widen ann neighbors",
    "20 page ann bridge",
    "22 found ann bridge priority=voice arrivals=1 moments=22",
  ])
}

test "an answer from a dead tower is believed, and the next search starts around it"
    with scenarios {
  expect_replay(
    west([1, 1, 0], [ann()]),
    "0 data ann\n1 answer ann market\n2 data ann\n21 answer ann bridge",
    [
      "0 start ann data",
      "1 found ann market priority=data arrivals=1 moments=1",
      "2 start ann data",
      "7 widen ann neighbors",
      "20 page ann bridge",
      "21 found ann bridge priority=data arrivals=1 moments=19",
    ],
  )
}

test "the wider attempts go around a dead tower" with scenarios {
  net = west([1, 0, 1], [ann()])
  expect_replay(net, "0 voice ann\n", [
    "0 start ann voice",
    "4 page ann mill",
    "9 widen ann neighbors",
    "20 page ann mill",
    "25 widen ann area",
    "36 page ann mill",
    "36 page ann market",
    "41 give_up ann no_answer priority=voice arrivals=1 moments=41",
  ])
}

test "an attempt with no tower times out from when it began, whatever joins" with scenarios {
  net = west([0, 0, 1], [ann()])
  expect_replay(net, "0 background ann\n3 data ann\n22 voice ann\n", [
    "0 start ann background",
    "3 join ann data",
    "5 widen ann neighbors",
    "10 widen ann area",
    "20 page ann market",
    "22 join ann voice",
    "25 repeat ann area",
    "36 page ann market",
    "41 give_up ann no_answer priority=voice arrivals=3 moments=41",
  ])
}

test "a search with no working tower in reach ends in overload" with scenarios {
  net = west([0, 0, 0], [ann(), phone("bob", "mill", 16, 4)])
  expect_replay(net, "0 voice ann\n0 background bob\n", [
    "0 start ann voice",
    "0 start bob background",
    "5 widen ann neighbors",
    "5 widen bob neighbors",
    "10 widen ann area",
    "10 widen bob area",
    "30 give_up bob overload priority=background arrivals=1 moments=30",
    "140 give_up ann overload priority=voice arrivals=1 moments=140",
  ])
}

test "a new capacity counts from its own moment" with scenarios {
  net = west([1, 1, 1], [ann(), phone("bob", "mill", 16, 4), phone("cy", "mill", 16, 4)])
  input = """
    0 data ann
    0 data bob
    0 voice cy
    4 capacity mill 2
    5 answer cy mill
    5 answer ann mill
    6 voice cy
    20 capacity mill 1
    20 capacity bridge 1
    21 answer cy mill
    37 answer bob mill
    """
  expect_replay(net, input, [
    "0 start ann data",
    "0 start bob data",
    "0 start cy voice",
    "4 capacity mill 2",
    "4 page cy mill",
    "4 page ann mill",
    "5 found cy mill priority=voice arrivals=1 moments=5",
    "5 found ann mill priority=data arrivals=1 moments=5",
    "6 start cy voice",
    "20 capacity mill 1",
    "20 capacity bridge 1",
    "20 page cy mill",
    "21 found cy mill priority=voice arrivals=1 moments=15",
    "36 page bob mill",
    "37 found bob mill priority=data arrivals=1 moments=37",
  ])
}

test "a first attempt that loses its tower times out from then, and doesn't get it back"
    with scenarios {
  net = west([1, 1, 1], [ann()])
  input = """
    0 voice ann
    2 capacity mill 0
    3 capacity mill 1
    22 answer ann mill
    """
  expect_replay(net, input, [
    "0 start ann voice",
    "2 capacity mill 0",
    "3 capacity mill 1",
    "7 widen ann neighbors",
    "20 page ann mill",
    "20 page ann bridge",
    "22 found ann mill priority=voice arrivals=1 moments=22",
  ])
}

test "an attempt that drops its last page times out at once, if its others have" with scenarios {
  net = west([1, 1, 1], [ann(), phone("bob", "bridge", 16, 4)])
  input = """
    0 data ann
    10 voice bob
    21 answer bob bridge
    30 capacity bridge 0
    """
  expect_replay(net, input, [
    "0 start ann data",
    "4 page ann mill",
    "9 widen ann neighbors",
    "10 start bob voice",
    "20 page bob bridge",
    "20 page ann mill",
    "21 found bob bridge priority=voice arrivals=1 moments=11",
    "30 capacity bridge 0",
    "30 widen ann area",
    "36 page ann mill",
    "36 page ann market",
    "41 give_up ann no_answer priority=data arrivals=1 moments=41",
  ])
}

test "the area's attempt gains a tower that comes into service, unless it has paged there"
    with scenarios {
  net = west([1, 1, 0], [ann()])
  input = """
    0 voice ann
    37 capacity mill 0
    38 capacity mill 1
    41 capacity market 1
    """
  expect_replay(net, input, [
    "0 start ann voice",
    "4 page ann mill",
    "9 widen ann neighbors",
    "20 page ann mill",
    "20 page ann bridge",
    "25 widen ann area",
    "36 page ann mill",
    "36 page ann bridge",
    "37 capacity mill 0",
    "38 capacity mill 1",
    "41 capacity market 1",
    "52 page ann market",
    "57 give_up ann no_answer priority=voice arrivals=1 moments=57",
  ])
}

test "a tower that comes and goes renews no patience" with scenarios {
  net = west([0, 0, 0], [ann(), phone("bob", "mill", 16, 12)])
  input = """
    0 background ann
    0 data bob
    26 capacity mill 1
    27 capacity mill 0
    40 capacity market 1
    """
  expect_replay(net, input, [
    "0 start ann background",
    "0 start bob data",
    "5 widen bob neighbors",
    "5 widen ann neighbors",
    "10 widen bob area",
    "10 widen ann area",
    "26 capacity mill 1",
    "27 capacity mill 0",
    "30 give_up ann overload priority=background arrivals=1 moments=30",
    "40 capacity market 1",
    "44 page bob market",
    "49 give_up bob no_answer priority=data arrivals=1 moments=49",
  ])
}

test "a call waits out the longest patience at once, if no tower is working" with scenarios {
  var net = west(
    [1, 1, 1],
    [phone("ann", "mill", 1, 0), phone("bob", "mill", 16, 4), phone("cy", "market", 4, 3)],
  )
  net.timing.patience.voice = 1_000_000_000
  input = """
    0 capacity mill 0
    0 capacity bridge 0
    0 capacity market 0
    0 voice ann
    0 voice bob
    0 voice cy
    """
  expect_replay(net, input, [
    "0 capacity mill 0",
    "0 capacity bridge 0",
    "0 capacity market 0",
    "0 start ann voice",
    "0 start bob voice",
    "0 start cy voice",
    "5 widen ann neighbors",
    "5 widen bob neighbors",
    "5 widen cy neighbors",
    "10 widen ann area",
    "10 widen bob area",
    "10 widen cy area",
    "1000000010 give_up ann overload priority=voice arrivals=1 moments=1000000010",
    "1000000011 give_up cy overload priority=voice arrivals=1 moments=1000000011",
    "1000000020 give_up bob overload priority=voice arrivals=1 moments=1000000020",
  ])
}

test "a long wait with no tower is renewed by a call, and ended by a tower that comes back"
    with scenarios {
  var net = west(
    [1, 1, 1],
    [phone("ann", "mill", 1, 0), phone("bob", "mill", 16, 4), phone("cy", "mill", 16, 4)],
  )
  net.timing.patience.voice = 1_000_000_000
  input = """
    0 capacity mill 0
    0 capacity bridge 0
    0 capacity market 0
    0 voice ann
    0 voice bob
    0 voice cy
    500000000 voice ann
    500000000 voice bob
    1400000000 capacity bridge 1
    1400000002 answer ann bridge
    """
  expect_replay(net, input, [
    "0 capacity mill 0",
    "0 capacity bridge 0",
    "0 capacity market 0",
    "0 start ann voice",
    "0 start bob voice",
    "0 start cy voice",
    "5 widen ann neighbors",
    "5 widen bob neighbors",
    "5 widen cy neighbors",
    "10 widen ann area",
    "10 widen bob area",
    "10 widen cy area",
    "500000000 join ann voice",
    "500000000 join bob voice",
    "1000000020 give_up cy overload priority=voice arrivals=1 moments=1000000020",
    "1400000000 capacity bridge 1",
    "1400000000 page ann bridge",
    "1400000002 found ann bridge priority=voice arrivals=2 moments=1400000002",
    "1400000004 page bob bridge",
    "1400000009 give_up bob no_answer priority=voice arrivals=2 moments=1400000009",
  ])
}
