// Runs the real main, and the real C library, on a simulated machine. The tests that do so are in
// end_to_end/, with a file for each subject.
import server/scenarios { CommandResult, run_command, write_file }

// Runs a scene on a machine that has the tool and these files, which are given by name.
pub fn with_files(files: Map<Text, Text>, scene: fn()) {
  scenarios.run(main, autostart: false, () => {
    for name, text in files { write_file(name, text) }
    scene()
  })
}

// Runs the tool once on these files.
pub fn run_on(files: Map<Text, Text>, arguments: Str) -> CommandResult {
  var outcome = CommandResult {}
  with_files(files, () => { outcome = run_command(arguments) })
  outcome
}
