// These tests run the real main on a simulated machine.
import server/scenarios { CommandResult, run_command }

fn with_tool(scene: fn()) { scenarios.run(main, autostart: false, scene) }

fn refusal(message: Str) -> CommandResult {
  CommandResult { exit_code: 2, stderr: "csl: {message} (see --help)\n" }
}

const twin_report: Str = embed "../test/twin.out"

test "silicon's twin" with scenarios {
  with_tool(() => {
    expect run_command("exact 3 1 1 1 --lattice fcc") == CommandResult { stdout: twin_report }
  })
}

test "crystals that aren't rotated share every site" with scenarios {
  with_tool(() => {
    expect run_command("exact -2 0 0 0").stdout
      .starts_with("Class:         Σ1, 0°, quaternion 1 0 0 0\nShared sites:  all\n")
  })
}

test "a quaternion that isn't a whole-number rotation is refused" with scenarios {
  with_tool(() => {
    expect run_command("exact 0 0 0 0") == refusal("the quaternion can't be zero")
    expect run_command("exact 1.5 0 0 1") == refusal("W must be a whole number")
    expect run_command("exact 3 1 1") == refusal("too few arguments for W X Y Z: expected 4")
  })
}
