// Helpers for the tests in end_to_end/, which run the real main on a simulated machine.
import server/scenarios { CommandResult, run_command }

pub fn with_tool(scene: fn()) { scenarios.run(main, autostart: false, scene) }

// Checks all that a script prints, and that it exits with 2 if it prints an error.
pub fn check_script(input: Str, stdout: Str, error: Str = "") {
  with_tool(() => {
    exit_code = if error.is_empty() { 0 } else { 2 }
    expect run_command("--script", input: input)
      == CommandResult { exit_code, stdout, stderr: error }
  })
}
