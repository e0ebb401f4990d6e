// These tests run the real main on a simulated machine.
import server/scenarios { run_command }

test "plays until the user quits" with scenarios {
  scenarios.run(main, autostart: false, () => {
    game = run_command("--seed 1", input: "enter 3e\nnext\nquit\nnext\n")
    expect game.exit_code == 0 and game.stderr == "" and game.stdout.contains("ranked 200th")
    expect game.stdout.contains("Accepted for week 3: Canberra")
      and not game.stdout.contains("Season 1, week 2")
    expect run_command("--seed many").exit_code == 2
  })
}
