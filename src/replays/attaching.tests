// Phones that attach and detach, and changes that are skipped as bad lines.
import json
import server/scenarios { CommandResult, run_command }
import ../main
import ./west { ann, expect_replay, west }

test "a detached phone's arrivals end at once, until it answers or attaches" with scenarios {
  input = """
    0 data ann
    1 voice ann
    4 detach ann
    6 voice ann
    6 background ann
    7 detach ann
    10 answer ann market
    11 data ann
    21 detach ann
    22 attach ann bridge 16 7
    22 voice ann
    24 answer ann bridge
    """
  expect_replay(west([1, 1, 1], [ann()]), input, [
    "0 start ann data",
    "1 join ann voice",
    "4 give_up ann detached priority=voice arrivals=2 moments=4",
    "4 detached ann",
    "6 start ann voice",
    "6 give_up ann detached priority=voice arrivals=1 moments=0",
    "6 start ann background",
    "6 give_up ann detached priority=background arrivals=1 moments=0",
    "7 detached ann",
    "10 seen ann market",
    "11 start ann data",
    "20 page ann market",
    "21 give_up ann detached priority=data arrivals=1 moments=10",
    "21 detached ann",
    "22 attached ann bridge",
    "22 start ann voice",
    "23 page ann bridge",
    "24 found ann bridge priority=voice arrivals=1 moments=2",
  ])
}

test "a new phone can be called at once, and a known one that attaches is found" with scenarios {
  input = """
    0 attach zed market 8 3
    0 voice zed
    0 data ann
    5 answer zed market
    10 attach ann bridge 10 2
    12 voice ann
    14 answer ann bridge
    """
  expect_replay(west([1, 1, 1], [ann()]), input, [
    "0 attached zed market",
    "0 start zed voice",
    "0 start ann data",
    "3 page zed market",
    "4 page ann mill",
    "5 found zed market priority=voice arrivals=1 moments=5",
    "9 widen ann neighbors",
    "10 found ann bridge priority=data arrivals=1 moments=10",
    "10 attached ann bridge",
    "12 start ann voice",
    "12 page ann bridge",
    "14 found ann bridge priority=voice arrivals=1 moments=2",
  ])
}

test "a skipped line changes nothing, even one that's only out of order" with scenarios {
  input = """
    5 attach zed mill 8 8
    5 attach zed nowhere 8 0
    5 attach ann mill 0 0
    5 attach ann mill 1000000001 0
    5 detach zed
    5 detach ann mill
    5 capacity mill -1
    5 capacity nowhere 1
    5 voice ann
    4 attach zed mill 8 0
    4 capacity mill 0
    4 detach ann
    6 voice zed
    21 answer ann mill
    """
  stdout = """
    5 start ann voice
    20 page ann mill
    21 found ann mill priority=voice arrivals=1 moments=16

    """
  file = json.encode(west([1, 1, 1], [ann()]))
  scenarios.run(main.main, autostart: false, files: [("net", file.bytes)], () => {
    result = run_command("replay net -", input: input)
    expect result.exit_code == 1 and result.stdout == stdout
    expect result.stderr.count(" is skipped: ") == 12
  })
}
