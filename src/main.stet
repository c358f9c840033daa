import cli
import io
import ./session { Session }
import ./setup

// Tortoises Have Right of Way: a delivery race against the computer.
data Options {
  race: Int?,  // play race N, which always starts the same way, and not a random one
}

Options is cli.Cli { race as "--race N" }

fn print_lines(lines: [Text]) {
  for line in lines { Console.print(line) }
}

fn play(number: Int) {
  var game = Session(setup.numbered_race(number)), input = io.stdin()
  print_lines(["TORTOISES HAVE RIGHT OF WAY, race {number}", ""])
  print_lines(game.opening())
  while not game.has_quit {
    Console.print(game.prompt())
    line = input.read_line() else return
    print_lines(game.reply(line.utf8_lossy()))
  }
}

fn main() -> u8 {
  options = cli.read<Options>("tortoises") catch e { return cli.report(e) }
  number = options.race else (1 + Random.below(99_999))
  play(number) catch e { return io.report(2, "tortoises: {e}") }
  0
}
