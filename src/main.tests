// What the tests in commands/ need to run the real main on a simulated machine. That folder has a
// file for each subject.
import server/scenarios { CommandResult }

pub fn with_tool(scene: fn()) { scenarios.run(main, autostart: false, scene) }

const printouts = embed "commands/printouts/"

// What a command should print, where that's too long to write out in its test.
pub fn printout(file: Str) -> Text {
  (_, bytes) =
    printouts.first_where(((name, _)) => name == file) else panic("there's no printout {file}")
  bytes.utf8() else panic("a printout is text")
}

pub fn refusal(exit_code: u8, message: Str) -> CommandResult {
  CommandResult { exit_code, stderr: "cpi: {message}\n" }
}
