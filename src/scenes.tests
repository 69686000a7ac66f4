// Helpers for the tests that run the real main on a simulated machine.
import server/scenarios { run_command }
import ./main
import ./samples { menu_json }

pub fn in_kitchen(scene: fn()) {
  scenarios.run(main.main, autostart: false, files: [("menu.json", menu_json.utf8_lossy())], scene)
}

// Runs a command that has to succeed, and returns what it printed, without the last newline.
pub fn chase(arguments: Str) -> Text {
  result = run_command(arguments)
  expect (result.exit_code, result.stderr) == (0, "")
  result.stdout.trim_suffix("\n")
}

// Runs a command that has to be refused, and returns why.
pub fn refusal(arguments: Str) -> Text {
  result = run_command(arguments)
  expect (result.exit_code, result.stdout) == (1, "")
  result.stderr.trim()
}

// Has one cook finish all that a station has, and returns what it printed.
pub fn cook_all(station: Str) -> Text { chase("station {station} --timer --until-idle") }

// Has a cook claim a station's next ticket, and walk away from it.
pub fn start_one(station: Str) {
  expect run_command("station {station} --until-idle", input: "\n").stdout.contains("started #")
}
