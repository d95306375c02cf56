// These tests run the real main on a simulated machine, where a moment of the sample takes 1 s.
import tasks
import unix { SignalKind }
import server/scenarios { CommandResult, HostProcess, run_command, start_command }
import ./main
import ./samples { town_json, town_json_with_rest }
import ./search { Priority }

fn with_worker(scene: fn()) {
  restful = town_json_with_rest("100")
  files = [("town", town_json.bytes), ("restful", restful.bytes)]
  scenarios.run(main.main, autostart: false, files: files, scene)
}

// This many lines take several reads.
const many = 4096

fn pause(time: Duration) { _ = tasks.sleep(time) }

test "a page waits for its moment, and an answer while the worker waits cancels the rest"
    with scenarios {
  with_worker(() => {
    worker = start_command("run town")
    pause(2.5s)
    worker.type_text("voice ann\n")
    pause(2s)
    expect worker.stdout() == "2 start ann voice\n"
    pause(1s)
    expect worker.stdout() == "2 start ann voice\n5 page ann a\n"

    // Half a line doesn't stop the clock.
    worker.type_text("answer a")
    pause(3s)
    expect worker.stdout().ends_with("8 widen ann neighbors\n")
    worker.type_text("nn c\n")
    worker.close_input()
    expect worker.wait_for_exit(1s) == 0
    expect worker.stdout()
      .ends_with("neighbors\n9 found ann c priority=voice arrivals=1 moments=7\n")
  })
}

test "searches that run at the same time go as they do in a replay" with scenarios {
  lines = ["background ann", "data bob", "voice cy", "voice di", "background ed", "data ann"]
  with_worker(() => {
    expect run_command("run town", input: lines.join("\n") + "\n")
      == run_command("replay town -", input: lines.map(line => "0 {line}\n").join(""))
  })
}

test "a bad line is skipped, and the searches go on" with scenarios {
  stdout = """
    0 start di data
    3 widen di neighbors
    4 page di c
    7 widen di area
    8 page di c
    11 give_up di no_answer priority=data arrivals=1 moments=11

    """
  with_worker(() => {
    expect run_command("run town", input: "data di\nfax di\n") == CommandResult {
      exit_code: 1,
      stdout,
      stderr: "pager: line 2 is skipped: {events.Problem.not_an_event}\n",
    }
  })
}

test "lines are split and numbered as in a replay, and the last needs no newline" with scenarios {
  comment = "#".repeat(3 * many)
  with_worker(() => {
    result = run_command("run town", input: "\u{feff}data di\r\n\n{comment}\ndata zed\nvoice ed")
    expect result.stderr == "pager: line 4 is skipped: no phone is named zed\n"
    expect result == run_command(
      "replay town -",
      input: "\u{feff}0 data di\r\n\n{comment}\n0 data zed\n0 voice ed",
    )
  })
}

test "more events than one read takes all get through" with scenarios {
  with_worker(() => {
    result = run_command("run town", input: "data di\n".repeat(many + 10))
    expect result.stdout.contains("arrivals={many + 10} ") and result.exit_code == 0
  })
}

test "a new phone can be called in the same read as its attach" with scenarios {
  lines = List.filled_by(many, at => "attach p{at} b 1 0\nvoice p{at}\ndetach p{at}")
  with_worker(() => {
    result = run_command("run town", input: lines.join("\n") + "\n")
    expect result.exit_code == 0 and result.stderr == ""
    expect result.stdout.count(" detached priority=voice arrivals=1 ") == many
  })
}

test "a rest passes on the clock, and the worker doesn't wait for one to be over" with scenarios {
  with_worker(() => {
    worker = start_command("run restful")
    worker.type_text("capacity d 1\ndata di\n")
    pause(111.5s)
    expect worker.stdout()
      .ends_with("11 give_up di no_answer priority=data arrivals=1 moments=11\n")

    seen = worker.stdout().size
    worker.type_text("data di\n")
    pause(1s)
    worker.type_text("background di\n")
    worker.close_input()
    expect worker.wait_for_exit(12s) == 0
    expect worker.stdout()[seen..].lines() == [
      "111 start di data",
      "111 give_up di no_answer priority=data arrivals=1 moments=0",
      "112 start di background",
      "112 page di d",
      "115 widen di neighbors",
      "116 page di d",
      "116 page di c",
      "119 widen di area",
      "120 page di d",
      "120 page di c",
      "123 give_up di no_answer priority=background arrivals=1 moments=11",
    ]
  })
}

test "a signal ends each open search with a report, whether or not the input has ended"
    with scenarios {
  with_worker(() => {
    worker = start_command("run town")
    worker.type_text("voice ed\ndata di\n")
    if each(true, false) { worker.close_input() }
    pause(3.5s)
    (signal, exit_code) = each((SignalKind.hup, 129), (SignalKind.int, 130), (SignalKind.term, 143))
    worker.signal(signal)
    expect worker.wait_for_exit(1s) == exit_code and worker.stderr() == ""

    // Moment 3 has been run, so the first one that's still open is 4.
    expect worker.stdout().lines()[2..] == [
      "3 widen ed neighbors",
      "3 widen di neighbors",
      "4 give_up ed stopped priority=voice arrivals=1 moments=4",
      "4 give_up di stopped priority=data arrivals=1 moments=4",
    ]
  })
}

test "a search that's stopped while it waits ends in the present moment" with scenarios {
  with_worker(() => {
    worker = start_command("run town")
    worker.type_text("voice ed\n")
    pause(7.5s)
    worker.signal(:term)
    expect worker.wait_for_exit(1s) == 143
    expect worker.stdout()
      == "0 start ed voice\n3 widen ed neighbors\n7 give_up ed stopped priority=voice arrivals=1 moments=7\n"
  })
}

type Who = ann | bob | cy | di
type Where = a | b | c | d

type Action =
  | call(Who, Priority)
  | answer_at_b(Who)
  | attach(Who, Where)
  | detach(Who)
  | set_service(Where, Bool)
  | wait_a_moment

type Actions = List<Action> where it.size <= 24

fn moment_of(line: Str) -> Int {
  line.cut(' ').0.to_int() else panic("a line has its moment first")
}

// A reply has a second line if an attach or a detach ends a search, or a detached phone is called.
fn reply_size(action: Action, printed: Str) -> Int {
  has_two = match action {
    :attach(_, _) | :detach(_) => printed.lines()[0].contains(" arrivals=")
    :call(_, _) => printed.contains(" detached ")
    else => false
  }

  if has_two { 2 } else { 1 }
}

// Waits until partway through the next moment, which is `moment`, and expects only its lines.
fn pass_a_moment(worker: HostProcess, moment: Int) {
  seen = worker.stdout().size
  pause(1s)
  expect worker.stdout()[seen..].lines().all(line => moment_of(line) == moment)
}

test "events at any time go as in a replay, and each page is printed in its moment" (
  actions: Actions,
) with scenarios {
  with_worker(() => {
    worker = start_command("run town")
    var now = 0, typed = List<Text>()
    pause(200ms)
    for action in actions + List.filled(45, Action.wait_a_moment) {
      event = match action {
        :call(who, priority) => "{priority.name} {who.name}\n"
        :answer_at_b(who) => "answer {who.name} b\n"
        :attach(who, tower) => "attach {who.name} {tower.name} 3 2\n"
        :detach(who) => "detach {who.name}\n"
        :set_service(tower, is_working) => "capacity {tower.name} {Int(is_working)}\n"
        :wait_a_moment => {
          now += 1
          pass_a_moment(worker, now)
          continue
        }
      }

      // The event gets its reply, in this moment or the next, and no later moment is run yet.
      seen = worker.stdout().size
      worker.type_text(event)
      pause(20ms)
      printed = copy worker.stdout()[seen..]
      moment = moment_of(printed)
      expect moment == now or moment == now + 1
      expect printed.lines()[reply_size(action, printed)..].all(line => moment_of(line) == now)
      typed.push("{moment} {event}")
    }

    worker.close_input()
    expect worker.wait_for_exit(100ms) == 0
    expect run_command("replay town -", input: typed.join(""))
      == CommandResult { stdout: worker.stdout() }
  })
}

test "the worker stops once nobody reads its output" with scenarios {
  with_worker(() => {
    worker = start_command("run town")
    worker.close_output()
    worker.type_text("voice ann\n")
    expect worker.wait_for_exit(1s) == 2
  })
}
