// These tests run the real main on a simulated machine.
import server/scenarios { CommandResult, run_command }

fn with_game(scene: fn()) { scenarios.run(main, autostart: false, scene) }

test "a race is played to its end, and what follows isn't read" with scenarios {
  with_game(() => {
    run = run_command("--race 1", input: "go\n".repeat(20))
    expect run.exit_code == 0 and run.stdout.starts_with("TORTOISES HAVE RIGHT OF WAY, race 1\n")
    expect run.stdout.ends_with("The rival wins by 5 turns. The tortoises had a lovely day.\n")
  })
}

test "quitting, or the end of input, ends the game" with scenarios {
  with_game(() => {
    quit = run_command("", input: "quit\ngo\n")
    expect quit.exit_code == 0 and quit.stdout.ends_with("You leave the island to the tortoises.\n")
    silent = run_command("")
    expect silent.exit_code == 0 and silent.stdout.ends_with("{texts.prompt}\n")
  })
}

test "a bad option is refused" with scenarios {
  with_game(() => {
    expect run_command("--race x") is CommandResult { exit_code: 2, stdout: "", .. }
  })
}
