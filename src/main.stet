// pager COMMAND NETWORK
//
// Finds idle phones in a simulated mobile network. README.md describes the commands.
import cli
import io
import system
import ./network { Network }

// Finds idle phones by paging them in widening areas.
data Options { command: Command }

Options is cli.Cli { command as "COMMAND" }

type Command =
  | check(network: cli.File)  // check a network's file

// Why a command couldn't do its work.
type Failure { message: Text }

fn load(file: cli.File) -> Network {
  source = io.read(file.path()) catch e { fail Failure { message: "{e}" } }
  network.parse(source) catch e { fail Failure { message: "{file}: {e}" } }
}

fn check(net: Network) -> u8 {
  towers = net.towers.size.with_noun("tower", "towers")
  Console.print("{towers}, {net.phones.size.with_noun("phone", "phones")}")
  0
}

fn run(command: Command) -> u8 {
  match command {
    :check(file) => check(load(file))
  }
}

fn main() -> u8 {
  options = cli.read<Options>("pager") catch e { return cli.report(e) }
  run(options.command) catch e { io.report(2, "pager: {system.unquoted_line(e.message)}") }
}
