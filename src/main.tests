// Runs the real main on a simulated machine, for the tests in src/command/.
import server/scenarios { CommandResult }
import ./space { Point }

// The machine starts with no files. Keep all of a test's runs in one scene, since `--thorough` only
// damages the inputs of the first.
pub fn on_machine(scene: fn()) { scenarios.run(main, autostart: false, scene) }

pub fn printed(lines: Str) -> CommandResult { CommandResult { stdout: "{lines}\n" } }

pub fn refused(exit_code: u8, message: Str) -> CommandResult {
  CommandResult { exit_code, stderr: "voxels: {message}\n" }
}

pub fn refused_as_doubled(at: Point) -> CommandResult {
  refused(1, "the model has a piece whose faces are all listed twice, at ({at.x}, {at.y}, {at.z})")
}

pub fn warned(outcome: CommandResult, warnings: [Text]) -> CommandResult {
  CommandResult { ..outcome, stderr: warnings.map(text => "voxels: warning: {text}\n").join("") }
}
