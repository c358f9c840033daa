import cli
import ./board
import ./setup

// Tortoises Have Right of Way: a delivery race against the computer.
data Options {}

Options is cli.Cli

fn main() -> u8 {
  _ = cli.read<Options>("tortoises") catch e { return cli.report(e) }
  for line in board.show(setup.numbered_race(1)) { Console.print(line) }
  0
}
