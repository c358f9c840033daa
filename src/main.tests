// These tests run the real main on a simulated machine.
import server/scenarios { CommandResult, run_command }
import ./texts

fn with_game(scene: fn()) { scenarios.run(main, autostart: false, scene) }

test "a race is played to its end, and the prompt follows the result" with scenarios {
  with_game(() => {
    run = run_command("--race 1", input: "go\n".repeat(20))
    expect run.exit_code == 0 and run.stdout.starts_with("TORTOISES HAVE RIGHT OF WAY, race 1\n")
    (_, rest) = run.stdout.cut_text("The rival wins by 5 turns. The tortoises had a lovely day.\n")
    prompt = "Your move: undo, back or quit.\n"
    refused = run.stdout.count("The race is over.")
    expect refused > 0 and rest == prompt + "The race is over.\n{prompt}".repeat(refused)
  })
}

test "going back reopens a race that's over" with scenarios {
  with_game(() => {
    (_, some(board)) = run_command("--race 5").stdout.cut_text("\nTurn 1\n") else panic("no board")
    expect board.ends_with(
      "\nYour move: Enter, go, n, e, s, w, wait, toss, try, hint, undo or help.\n"
    )
    run = run_command("--race 5", input: "go 99\nhint\n\nundo\nquit\n")
    ending = """
      A dead heat! The tortoises are declared the winners.
      Your move: undo, back or quit.
      The race is over.
      Your move: undo, back or quit.
      The race is over.
      Your move: undo, back or quit.
      Back to turn 1.

      Turn 1
      {board}You leave the island to the tortoises.
      """
    expect run.exit_code == 0 and run.stdout.ends_with("{ending}\n")
  })
}

test "quitting, or the end of input, ends the game" with scenarios {
  with_game(() => {
    quit = run_command("", input: "quit\ngo\n")
    expect quit.exit_code == 0 and quit.stdout.ends_with("You leave the island to the tortoises.\n")
    late = run_command("--race 5", input: "go 99\nquit\nundo\n")
    expect late.exit_code == 0 and late.stdout.ends_with("You leave the island to the tortoises.\n")
    silent = run_command("")
    expect silent.exit_code == 0 and silent.stdout.ends_with("{texts.prompt}\n")
  })
}

test "a bad option is refused" with scenarios {
  with_game(() => {
    run = run_command("--race x")
    expect run is CommandResult { exit_code: 2, stdout: "", .. } and run.stderr.contains("integer")
  })
}

const readme: Str = embed "../README.md"

// The indented block that follows this text in README.md.
fn shown_after(text: Str) -> Text {
  (_, some(rest)) = readme.cut_text("{text}\n\n") else panic("README.md has that text")
  lines = rest.lines()
  end = lines.find_where(line => not line.is_empty() and not line.starts_with("    "))
  block = lines[..(end else panic("text follows the block")) - 1]
  block.map(line => "{line.trim_prefix("    ")}\n").join("")
}

// Runs a command from README.md, which pipes quoted lines into a numbered race.
fn run_as_shown(command: Str) -> Text {
  (typed, some(options)) = command.trim_end().cut_text("' | tmp/main ") else panic("not a pipe")
  lines = typed.trim_prefix(`printf '%s\n' '`).replace("' '", "\n")
  run_command(options, input: "{lines}\n").stdout
}

test "the examples in README.md print what it shows" with scenarios {
  with_game(() => {
    won = run_as_shown(shown_after("This command plays the whole race:"))
    expect won.contains(shown_after("race 27 shows this:"))
    expect won.contains(shown_after("so type `toss 1`:"))
    expect won.ends_with(shown_after("It ends like this:"))

    hinted = run_as_shown(shown_after("ranks tosses by theirs:"))
    expect hinted.contains(shown_after("The hint there is:"))
  })
}
