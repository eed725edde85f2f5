// These tests run the real main on a simulated machine, for what all the commands share. Each
// command's own tests use the helpers here:
// - build.tests has `build`, and inspect.tests has `check`, `show` and `trace`.
// - collect.tests has `collect`, and tidied.tests has it on workbooks that have been rearranged.
import server/scenarios { CommandResult, run_command, start_command, write_file }
import ./plans { growth_plan }

// The machine starts with `growth_plan` in m.hc.
pub fn with_tool(scene: fn()) {
  scenarios.run(main, autostart: false, files: [("m.hc", growth_plan)], scene)
}

pub fn printed(text: Str) -> CommandResult { CommandResult { stdout: "{text}\n" } }

pub fn refused(exit_code: u8, message: Str) -> CommandResult {
  CommandResult { exit_code, stderr: "{message}\n" }
}

test "mistakes say where they are, and have their own exit codes" with scenarios {
  with_tool(() => {
    write_file("bad.hc", "a = 1\nb = a + c\n")
    expect run_command("check bad.hc") == refused(1, "bad.hc:2:9: `c` isn't defined")
    expect run_command("check x") == refused(2, "headcount: x: no such file or folder")
    expect run_command("show m.hc x") == refused(2, "headcount: `x` isn't defined")
    expect run_command("").exit_code == 2
  })
}

// No model is known to fail its audit, so no run reaches this.
expect Exit.bug.code == 4

test "a reader that goes away ends the tool with 141" with scenarios {
  with_tool(() => {
    process = start_command("show m.hc")
    process.close_output()
    expect process.wait_for_exit(1m) == 141
  })
}
