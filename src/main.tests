// These tests run the real main on a simulated machine.
import server/scenarios { run_command }

test "prints the rankings" with scenarios {
  scenarios.run(main, autostart: false, () => { expect run_command("").stdout.lines().size == 500 })
}
