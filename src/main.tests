// These tests run the real main on a simulated machine.
import server/scenarios { CommandResult, becomes_true, run_command, start_command }

test "a line is answered as soon as it's typed" with scenarios {
  scenarios.run(main, autostart: false, () => {
    game = start_command("")
    game.type_text("recipe steak\n")
    expect becomes_true(1s, () => game.stdout().contains("It holds for 6 minutes."))
    game.type_text("quit\n")
    expect game.wait_for_exit(1s) == 0
  })
}

test "bytes that aren't text are refused, and the game goes on" with scenarios {
  scenarios.run(main, autostart: false, () => {
    outcome = run_command("", input: concat(["recipe ", [0xff, 0x1b], "\r\nrecipes"]))
    expect outcome.exit_code == 0
    expect outcome.stdout.contains("'\u{fffd}\u{fffd}' isn't a dish.\n")
    expect outcome.stdout.contains("souffle")
  })
}

test "the seed decides who comes" with scenarios {
  scenarios.run(main, autostart: false, () => {
    outcome = run_command("--seed 1", input: "menu steak bream risotto\nprep auto\nopen\n")
    expect outcome.stdout.ends_with("Next at 19:09: 4 guests, hungry. 6 tables still to come.\n")
  })
}
