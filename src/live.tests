// These tests run the real main on a simulated machine, where a moment of the sample takes 1 s.
import tasks
import server/scenarios { CommandResult, run_command, start_command }
import ./main
import ./samples { town_json }

fn with_worker(scene: fn()) {
  scenarios.run(main.main, autostart: false, files: [("town", town_json.bytes)], scene)
}

fn pause(time: Duration) { _ = tasks.sleep(time) }

test "a page waits for its moment, and an answer while the worker waits cancels the rest"
    with scenarios {
  with_worker(() => {
    worker = start_command("run town")
    pause(2.5s)
    worker.type_text("voice ann\n")
    pause(2s)
    expect worker.stdout() == "2 start ann voice\n"
    pause(1s)
    expect worker.stdout() == "2 start ann voice\n5 page ann a\n"

    // Half a line doesn't stop the clock.
    worker.type_text("answer a")
    pause(3s)
    expect worker.stdout().ends_with("8 widen ann neighbors\n")
    worker.type_text("nn c\n")
    worker.close_input()
    expect worker.wait_for_exit(1s) == 0
    expect worker.stdout()
      .ends_with("neighbors\n9 found ann c priority=voice arrivals=1 moments=7\n")
  })
}

test "searches that run at the same time go as they do in a replay" with scenarios {
  lines = ["background ann", "data bob", "voice cy", "voice di", "background ed", "data ann"]
  with_worker(() => {
    expect run_command("run town", input: lines.join("\n") + "\n")
      == run_command("replay town -", input: lines.map(line => "0 {line}\n").join(""))
  })
}

test "a bad line is skipped, and the searches go on" with scenarios {
  with_worker(() => {
    expect run_command("run town", input: "data di\nfax di\n") == CommandResult {
      exit_code: 1,
      stdout: "0 start di data\n8 give_up di overload priority=data arrivals=1 moments=8\n",
      stderr: "pager: line 2 is skipped: {events.Problem.not_an_event}\n",
    }
  })
}

test "more events than the queue holds all get through" with scenarios {
  with_worker(() => {
    result = run_command("run town", input: "data di\n".repeat(inbox_size + 10))
    expect result.stdout.contains("arrivals={inbox_size + 10} ") and result.exit_code == 0
  })
}

test "a signal ends each open search with a report, whether or not the input has ended"
    with scenarios {
  with_worker(() => {
    worker = start_command("run town")
    worker.type_text("voice ed\ndata di\n")
    if each(true, false) { worker.close_input() }
    pause(2.5s)
    worker.signal(:term)
    expect worker.wait_for_exit(1s) == 143 and worker.stderr() == ""

    // Moment 2 has been run for di, so the first one that's still open is 3.
    expect worker.stdout().lines()[2..] == [
      "3 give_up ed stopped priority=voice arrivals=1 moments=3",
      "3 give_up di stopped priority=data arrivals=1 moments=3",
    ]
  })
}

test "the worker stops once nobody reads its output" with scenarios {
  with_worker(() => {
    worker = start_command("run town")
    worker.close_output()
    worker.type_text("voice ann\n")
    expect worker.wait_for_exit(1s) == 2
  })
}
