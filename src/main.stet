// pager COMMAND NETWORK
//
// Finds idle phones in a simulated mobile network. README.md describes the commands.
import cli
import io
import system
import ./live
import ./network { Network, Span }
import ./replay
import ./simulation { Rate, Traffic }
import ./summary { Summary }

// Finds idle phones by paging them in widening areas.
data Options { command: Command }

Options is cli.Cli { command as "COMMAND" }

type Command =
  | run(network: cli.File)  // work in real time, on events from standard input
  | replay(network: cli.File, events: cli.FileOrDash)  // run timed events, without waiting
  | simulate(network: cli.File, Simulate)  // make up traffic, and phones that answer
  | check(network: cli.File)  // check a network's file

data Simulate {
  moments: Span = 1000,  // how long traffic keeps arriving
  rate: Rate = 1.0,      // arrivals for each moment
  seed: Int = 1,         // the same seed gives the same run
  summary: Bool,         // print a table of how the searches ended, and not each line
}

Simulate is cli.Cli

type BadNetwork { message: Text }

fn load(file: cli.File) -> Network {
  source = io.read(file.path())
  network.parse(source) catch e { fail BadNetwork { message: "{file}: {e}" } }
}

fn check(net: Network) -> u8 {
  towers = net.towers.size.with_noun("tower", "towers")
  phones = net.phones.size.with_noun("phone", "phones")
  io.with_stdout(print => print("{towers}, {phones}\n"))
  0
}

fn simulate(file: cli.File, options: Simulate) -> u8 {
  traffic = Traffic { moments: options.moments, rate: options.rate, seed: options.seed }
  io.with_stdout(print => {
    net = load(file)  // The pager takes this, and one from outside the closure would be copied.
    if options.summary {
      var totals = Summary.new()
      simulation.run(net, traffic, (_, report) => if report.news is :ended(ending) {
        totals.add(ending)
      })

      print(totals.to_table())
    } else {
      simulation.run(net, traffic, (about, report) => print(report.line(about)))
    }
  })

  0
}

fn exit_code(skipped_lines: Int) -> u8 {
  if skipped_lines == 0 { 0 } else { 1 }
}

fn run(command: Command) -> u8 {
  match command {
    :run(file) => exit_code(live.run(load(file)))
    :replay(file, events) => exit_code(replay.run(load(file), io.reader_or_stdin(events.path())))
    :simulate(file, options) => simulate(file, options)
    :check(file) => check(load(file))
  }
}

fn main() -> u8 {
  options = cli.read<Options>("pager") catch e { return cli.report(e) }
  run(options.command) catch failure {
    match failure {
      BadNetwork(e) => io.report(2, "pager: {system.unquoted_line(e.message)}")
      io.Error(e) => io.report(2, "pager: {e}")
      live.Broken(_) => 2
    }
  }
}
