// Helpers for the tests in end_to_end/, which run the real main on a simulated machine. Each file
// there has one subject: a command, or something that spans commands. Its own helpers come first.
import server/scenarios { CommandResult }

pub fn with_tool(scene: fn()) { scenarios.run(main, autostart: false, scene) }

// For a wrong command line.
pub fn refusal(message: Str) -> CommandResult {
  CommandResult { exit_code: 2, stderr: "csl: {message} (see --help)\n" }
}

// For a map that's faulty or unreadable.
pub fn map_refusal(message: Str) -> CommandResult {
  CommandResult { exit_code: 2, stderr: "csl: {message}\n" }
}
