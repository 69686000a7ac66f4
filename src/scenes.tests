// Helpers for the tests that run the real main on a simulated machine.
import sim
import server/scenarios { run_command }
import ./main
import ./samples { menu_json }

// The two kinds of cook at the fryer. One who goes by hand takes no time, which suits `cut_in`,
// since a file operation fails if it's paused for minutes.
pub const fry_by_timer = "station fryer --timer --until-idle"
pub const fry_by_hand = "station fryer --until-idle"

pub fn in_kitchen(scene: fn()) {
  scenarios.run(main.main, autostart: false, files: [("menu.json", menu_json.utf8_lossy())], scene)
}

// Runs a command that has to succeed, and returns what it printed, without the last newline.
pub fn chase(arguments: Str) -> Text {
  result = run_command(arguments)
  expect (result.exit_code, result.stderr) == (0, "")
  result.stdout.trim_suffix("\n")
}

// Runs a command that has to be refused, and returns why.
pub fn refusal(arguments: Str) -> Text {
  result = run_command(arguments)
  expect (result.exit_code, result.stdout) == (1, "")
  result.stderr.trim()
}

pub fn revision_of(name: Str) -> Int {
  words = run_command("show {name}").stdout.words().map(word => copy word)
  words[2].trim_suffix(":").to_int() else panic("the revision follows the name")
}

// Has one cook finish all that a station has, and returns what it printed.
pub fn cook_all(station: Str) -> Text { chase("station {station} --timer --until-idle") }

// Has a cook claim a station's next ticket, and walk away from it.
pub fn start_one(station: Str) {
  expect run_command("station {station} --until-idle", input: "\n").stdout.contains("started #")
}

// Runs the test once for each file operation of `first`, which is paused there while `second` runs,
// and with no `second` too. `limit` has to be more operations than `first` has.
pub fn cut_in<A, B>(
  limit: Int,
  first: concurrent fn() -> A,
  second: concurrent fn() -> B,
) -> (A, B?) {
  operation = each(1..=limit)
  results = sim.pause_at_file_operation(operation, 1m, first, _ => second())
  if operation == limit { expect results.1 is none }  // So no operation was left out.
  results
}
