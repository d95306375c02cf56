// These tests run the real main on a simulated machine.
import server/scenarios { CommandResult, run_command }
import ./samples { town_json }

fn with_tool(scene: fn()) {
  twins = town_json.replace("bob", "ann")
  files = [("town", town_json.bytes), ("twins", twins.bytes)]
  scenarios.run(main, autostart: false, files: files, scene)
}

test "check counts a good network, and says what's wrong with a bad one" with scenarios {
  with_tool(() => {
    expect run_command("check town") == CommandResult { stdout: "4 towers, 5 phones\n" }
    expect run_command("check twins")
      == CommandResult { exit_code: 2, stderr: "pager: twins: two phones are named ann\n" }
    expect run_command("check x")
      == CommandResult { exit_code: 2, stderr: "pager: \"x\": no such file or folder\n" }
  })
}
