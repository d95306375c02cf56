// These tests run the real main on a simulated machine.
import server/scenarios { CommandResult, run_command }
import ./samples { town_json, town_json_with_rest }

fn with_tool(scene: fn()) {
  twins = town_json.replace("bob", "ann")
  (restful, restless) = (town_json_with_rest("1000000000"), town_json_with_rest("-1"))
  files = [
    ("town", town_json.bytes),
    ("twins", twins.bytes),
    ("restful", restful.bytes),
    ("restless", restless.bytes),
  ]
  scenarios.run(main, autostart: false, files: files, scene)
}

test "check counts a good network, and says what's wrong with a bad one" with scenarios {
  with_tool(() => {
    expect run_command("check town") == CommandResult { stdout: "4 towers, 5 phones\n" }
    expect run_command("check twins")
      == CommandResult { exit_code: 2, stderr: "pager: twins: two phones are named ann\n" }
    expect run_command("check restless") == CommandResult {
      exit_code: 2,
      stderr: "pager: restless: \"timing.rest\": must be 0 to 1000000000\n",
    }

    expect run_command("check x")
      == CommandResult { exit_code: 2, stderr: "pager: \"x\": no such file or folder\n" }
  })
}

const unanswered_call = """
  0 start ann voice
  1 page ann a
  4 widen ann neighbors
  5 page ann a
  5 page ann b
  8 widen ann area
  9 page ann a
  9 page ann b
  9 page ann c
  12 give_up ann no_answer priority=voice arrivals=1 moments=12

  """

test "replay finishes the searches that are open when its input ends" with scenarios {
  with_tool(() => {
    expect run_command("replay town -", input: "# A comment\n\n0 voice ann")
      == CommandResult { stdout: unanswered_call }
    expect run_command("replay town -") == CommandResult {}
  })
}

test "replay jumps over idle time, and an answer at the timeout is in time" with scenarios {
  input = "1000000000000 data ann\n1000000000004 answer ann a\n"
  stdout = """
    1000000000000 start ann data
    1000000000001 page ann a
    1000000000004 found ann a priority=data arrivals=1 moments=4

    """
  with_tool(() => {
    expect run_command("replay town -", input: input) == CommandResult { stdout }
  })
}

test "replay skips a bad line, says why, and exits with 1" with scenarios {
  input = concat(["5 answer ann b\n9 voice zed\n4 voice ann\n", [u8(255)], "\n5 answer bob c\n"])
  stderr = """
    pager: line 2 is skipped: no phone is named zed
    pager: line 3 is skipped: its moment is before that of an earlier line
    pager: line 4 is skipped: it isn't UTF-8

    """
  with_tool(() => {
    expect run_command("replay town -", input: input)
      == CommandResult { exit_code: 1, stdout: "5 seen ann b\n5 seen bob c\n", stderr }
  })
}

test "an attach that's skipped adds no phone, and uses up no id" with scenarios {
  input = "5 attach yan a 4 0\n4 attach zed a 4 0\n5 detach zed\n5 attach xu b 4 0\n5 detach xu\n"
  stderr = """
    pager: line 2 is skipped: its moment is before that of an earlier line
    pager: line 3 is skipped: no phone is named zed

    """
  stdout = "5 attached yan a\n5 attached xu b\n5 detached xu\n"
  with_tool(() => {
    expect run_command("replay town -", input: input)
      == CommandResult { exit_code: 1, stdout, stderr }
  })
}

test "simulate repeats for one seed, and refuses a rate that isn't one" with scenarios {
  with_tool(() => {
    first = run_command("simulate town --moments 50 --seed 7")
    expect first.exit_code == 0 and first.stdout.contains(" found ")
    expect run_command("simulate town --moments 50 --seed 7") == first
    expect run_command("simulate town --moments 50 --seed 8") != first
    for rate in ["-1", "nan", "1e9"] {
      expect run_command("simulate town --rate {rate}").exit_code == 2
    }
  })
}

test "a summary counts the searches that the same run prints" with scenarios {
  with_tool(() => {
    lines = run_command("simulate town").stdout.lines().map(line => copy line)
    voice = lines.filter(line => line.contains(" priority=voice "))
    found = voice.count(line => line.contains(" found "))
    printed = run_command("simulate town --summary").stdout
    expect printed.lines()[1].words().list()[..3] == ["voice", "{voice.size}", "{found}"]
  })
}

test "a summary counts each arrival that a rest ends as one search with no answer" with scenarios {
  with_tool(() => {
    lines = run_command("simulate restful --rate 0.5").stdout.lines().map(line => copy line)
    rows = run_command("simulate restful --rate 0.5 --summary").stdout.lines().map(row => copy row)
    for (at, priority) in [(1, "voice"), (2, "data"), (3, "background")] {
      ends = lines.filter(line => line.contains(" priority={priority} "))
      unanswered = ends.filter(line => line.contains(" no_answer "))
      expect unanswered.any(line => line.ends_with(" arrivals=1 moments=0"))
        == (priority != "voice")
      [_, searches, _, no_answer, ..] = rows[at].words().list() else panic("a row has six columns")
      expect searches == "{ends.size}" and no_answer == "{unanswered.size}"
    }
  })
}
