// Runs a list of timed events as fast as it can. The same events always give the same output.
import io
import ./events { Problem }
import ./network { Network }
import ./pager { Pager }
import ./reports

// Returns how many lines were skipped.
pub fn run(net: Network, take input: io.Reader) -> Int {
  var pager = Pager.new(net), skipped = 0
  io.with_stdout(print => {
    skipped = events.each_line(edit input, words => {
      (moment, event) = events.parse_timed(net, words)
      if moment < pager.now { fail Problem.out_of_order }
      run_until(edit pager, moment, print)
      print(pager.handle(event).line(net))
    })

    while pager.next_due() is some(due) { run_until(edit pager, due + 1, print) }
  })

  skipped
}

// Runs each moment before `end` that has work in it.
fn run_until(edit pager: Pager, end: Int, print: fn([u8]) fails io.Error) {
  while pager.next_due() is some(due) and due < end {
    pager.skip_to(due)
    told = pager.run_moment()
    print(reports.lines(pager.net, told))
  }

  pager.skip_to(end)
}
