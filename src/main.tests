// These tests run the real main on a simulated machine.
import server/scenarios { CommandResult, run_command, start_command }

fn with_tool(scene: fn()) { scenarios.run(main, autostart: false, scene) }

test "layout prints the template" with scenarios {
  with_tool(() => {
    expect run_command("layout") == CommandResult { stdout: layout_file.template() }
    expect run_command("--help").stdout.contains("usage")
    expect run_command("").exit_code == 2
  })
}

test "output that's lost is reported" with scenarios {
  with_tool(() => {
    process = start_command("layout")
    process.close_output()
    expect process.wait_for_exit(1m) == 3
  })
}
