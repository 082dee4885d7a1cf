// Helpers that run the real main on a simulated machine. The tests that use them are in scenes/,
// in one file for each subject.
import server/scenarios { CommandResult, main_host, run_command }
import ./disks { make_file }

// Runs `scene` on a machine with these rules, and with the files that `build` makes.
pub fn with_site(text: Str, build: fn() fails io.Error, scene: fn()) {
  scenarios.run(main, autostart: false, files: [("rules", text)], () => {
    main_host().run_function(() => build() catch e { panic("{e}") })
    scene()
  })
}

// Runs `scene` on a machine that has files of these sizes.
pub fn with_files(text: Str, files: [(Str, Int)], scene: fn()) {
  with_site(text, () => for (path, bytes) in files { make_file(path, bytes) }, scene)
}

// Runs the command with those rules, as if at this time on January 7, 2030.
pub fn dangle(arguments: Str, at: Str = "12:00") -> CommandResult {
  run_command("--now 2030-01-07T{at} rules {arguments}")
}
