// Returns whether pages would wait for this backlog in each of these turns, with 10 ms moments.
fn waits_in(turns: [Bool], backlog: Int) -> List<Bool> {
  var inbox = Inbox {
    buffer: [],
    lines: LineReader.new(system.no_limit),
    quick_bytes: 10 * piece_size,
    backlog,
  }

  turns.map(is_behind => {
    inbox.note_pace(is_behind)
    inbox.pages_wait_for_backlog()
  })
}

test "pages always wait for a backlog that's quick to handle" (turns: List<Bool>) {
  expect waits_in(turns, backlog: 10 * piece_size).all(waits => waits)
}

test "pages wait for a flood just after a hold-up, but not twice running" {
  expect waits_in([false, true, true, true, false, false], backlog: 10 * piece_size + 1)
    == [false, true, false, true, false, false]
}
