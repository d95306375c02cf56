// A call that joins after the area's first page has that attempt made again.
import server/scenarios
import ./west { ann, anns_three_attempts, expect_replay, phone, west }

test "a call that comes after the area's pages has them sent again" with scenarios {
  net = west([1, 1, 1], [ann()])
  expect_replay(net, "0 background ann\n38 voice ann\n", [
    "0 start ann background",
    anns_three_attempts,
    "38 join ann voice",
    "41 repeat ann area",
    "52 page ann mill",
    "52 page ann bridge",
    "52 page ann market",
    "57 give_up ann no_answer priority=voice arrivals=2 moments=57",
  ])
}

test "a call in the moment of the area's first page earns no repeat, and nor does late data"
    with scenarios {
  net = west([1, 1, 1], [ann(), phone("bob", "mill", 16, 12)])
  expect_replay(net, "0 background ann\n0 background bob\n36 voice ann\n46 data bob\n", [
    "0 start ann background",
    "0 start bob background",
    "4 page ann mill",
    "9 widen ann neighbors",
    "12 page bob mill",
    "17 widen bob neighbors",
    "20 page ann mill",
    "20 page ann bridge",
    "25 widen ann area",
    "28 page bob mill",
    "28 page bob bridge",
    "33 widen bob area",
    "36 join ann voice",
    "36 page ann mill",
    "36 page ann bridge",
    "36 page ann market",
    "41 give_up ann no_answer priority=voice arrivals=2 moments=41",
    "44 page bob mill",
    "44 page bob bridge",
    "44 page bob market",
    "46 join bob data",
    "49 give_up bob no_answer priority=data arrivals=2 moments=49",
  ])
}

test "late calls share a repeat, and one at the very moment of its timeout earns another"
    with scenarios {
  net = west([1, 1, 1], [phone("ann", "mill", 1, 0)])
  expect_replay(
    net,
    "0 voice ann\n11 voice ann\n12 voice ann\n20 voice ann\n22 answer ann market\n",
    [
      "0 start ann voice",
      "0 page ann mill",
      "5 widen ann neighbors",
      "5 page ann mill",
      "5 page ann bridge",
      "10 widen ann area",
      "10 page ann mill",
      "10 page ann bridge",
      "10 page ann market",
      "11 join ann voice",
      "12 join ann voice",
      "15 repeat ann area",
      "15 page ann mill",
      "15 page ann bridge",
      "15 page ann market",
      "20 join ann voice",
      "20 repeat ann area",
      "20 page ann mill",
      "20 page ann bridge",
      "20 page ann market",
      "22 found ann market priority=voice arrivals=4 moments=22",
    ],
  )
}

test "a call between two of the area's pages has the whole attempt made again" with scenarios {
  net = west([1, 1, 1], [ann(), phone("bob", "market", 16, 4)])
  expect_replay(net, "0 data ann\n30 voice bob\n37 answer bob market\n45 voice ann\n", [
    "0 start ann data",
    "4 page ann mill",
    "9 widen ann neighbors",
    "20 page ann mill",
    "20 page ann bridge",
    "25 widen ann area",
    "30 start bob voice",
    "36 page bob market",
    "36 page ann mill",
    "36 page ann bridge",
    "37 found bob market priority=voice arrivals=1 moments=7",
    "45 join ann voice",
    "52 page ann market",
    "57 repeat ann area",
    "68 page ann mill",
    "68 page ann bridge",
    "68 page ann market",
    "73 give_up ann no_answer priority=voice arrivals=2 moments=73",
  ])
}

test "an attempt that ends in overload isn't repeated, even with a late call" with scenarios {
  // Bob's and Cy's older calls take the mill at both of the repeat's turns.
  phones = [
    phone("ann", "mill", 200, 4),
    phone("bob", "mill", 999, 604),
    phone("cy", "mill", 999, 804),
  ]
  input = """
    0 voice bob
    0 voice cy
    0 voice ann
    405 voice ann
    605 answer bob mill
    605 voice ann
    805 answer cy mill
    """
  expect_replay(west([1, 1, 1], phones), input, [
    "0 start bob voice",
    "0 start cy voice",
    "0 start ann voice",
    "4 page ann mill",
    "9 widen ann neighbors",
    "204 page ann mill",
    "204 page ann bridge",
    "209 widen ann area",
    "404 page ann mill",
    "404 page ann bridge",
    "404 page ann market",
    "405 join ann voice",
    "409 repeat ann area",
    "604 page bob mill",
    "604 page ann bridge",
    "604 page ann market",
    "605 found bob mill priority=voice arrivals=1 moments=605",
    "605 join ann voice",
    "804 page cy mill",
    "805 found cy mill priority=voice arrivals=1 moments=805",
    "924 give_up ann overload priority=voice arrivals=3 moments=924",
  ])
}
