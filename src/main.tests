// Helpers for the tests in scenes/, which run the real main on a simulated machine and have a file
// for each subject. The scripts in test/ use real processes.
import exec { Script }
import sim
import server/scenarios { start_command }
import ./helpers { variable_of }

with scenarios

// Two failures in a row decide, and so do 73 passes.
pub const usual = "measure --acceptable 1% --unacceptable 5% --budget 100 --timeout 1m"

// One failure decides, and so do 29 passes.
pub const strict = "measure --acceptable 0 --unacceptable 10% --budget 100 --timeout 1m"

// Runs a scene in which the program `check` passes after 10 seconds, unless a test says otherwise.
pub fn with_tool(scene: fn()) {
  scenarios.run(main, autostart: false, files: [("/tmp/other", "")], () => {
    Exec.only_scripts = true
    Exec.register("check", lasting(10s))
    scene()
  })
}

pub fn seed_of_run(index: Int) -> Text { variable_of(Exec.start_settings[index], "FLAKY_SEED") }

// A run that prints nothing, and exits after this time.
pub fn lasting(time: Duration, code: Int = 0, ignores_signals: Bool = false) -> Script {
  Script { steps: [:sleep(time)], code, ignores_signals }
}

// Has the next runs of `check` play these scripts.
pub fn script_runs(scripts: [Script]) {
  for script in scripts { Exec.register_once("check", script) }
}

// Starts the command on `check`, whose first runs play these scripts.
pub fn start_runs(command: Str, scripts: [Script] = []) -> scenarios.HostProcess {
  script_runs(scripts)
  start_command("{command} check")
}

// Starts a measurement with `--jobs`. Runs that start together take the scripts in order.
pub fn start_jobs(command: Str, jobs: Int, scripts: [Script]) -> scenarios.HostProcess {
  sim.set_max_delay(0ms)
  start_runs("{command} --jobs {jobs}", scripts)
}

pub fn is_folder(path: Str) -> Bool {
  scenarios.main_host().edit_disk(disk => disk.is_folder(path))
}

// Puts a file in a run's folder, by default the latest's, and returns the folder.
pub fn use_folder(run: Int? = none) -> Text {
  folder = variable_of(Exec.start_settings[run else Exec.calls.size - 1], "FLAKY_DIR")
  scenarios.write_file("{folder}/deep/file", "")
  expect is_folder(folder)
  folder
}

pub fn is_cleared_up() -> Bool {
  Exec.start_settings.all(start => not is_folder(variable_of(start, "FLAKY_DIR")))
}
