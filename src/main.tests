// These tests run the real main on a simulated machine.
import server/scenarios { run_command }

fn with_tool(scene: fn()) { scenarios.run(main, autostart: false, scene) }

test "it introduces both companions" with scenarios {
  with_tool(() => { expect run_command("7").stdout.lines().size == 2 })
}

test "a seed has to be a whole number" with scenarios {
  with_tool(() => { expect run_command(each("", "beet", "1.5")).exit_code == 2 })
}
