// Helpers for the tests that run the real main on a simulated machine.
import json
import sim
import server/scenarios { run_command, wait, write_file }
import ./food { Recipe }
import ./main
import ./samples { menu_json, requests }

// The two kinds of cook at the fryer. One who goes by hand takes no time, which suits `cut_in`,
// since a file operation fails if it's paused for minutes.
pub const fry_by_timer = "station fryer --timer --until-idle"
pub const fry_by_hand = "station fryer --until-idle"

pub fn in_kitchen(scene: fn()) {
  scenarios.run(main.main, autostart: false, files: [("menu.json", menu_json.utf8_lossy())], scene)
}

// Runs a command that has to succeed, and returns what it printed, without the last newline.
pub fn chase(arguments: Str) -> Text {
  result = run_command(arguments)
  expect (result.exit_code, result.stderr) == (0, "")
  result.stdout.trim_suffix("\n")
}

// Runs a command that has to be refused, and returns why.
pub fn refusal(arguments: Str) -> Text {
  result = run_command(arguments)
  expect (result.exit_code, result.stdout) == (1, "")
  result.stderr.trim()
}

pub fn revision_of(name: Str) -> Int {
  words = run_command("show {name}").stdout.words().map(word => copy word)
  words[2].trim_suffix(":").to_int() else panic("the revision follows the name")
}

// Has one cook finish all that a station has, and returns what it printed.
pub fn cook_all(station: Str) -> Text { chase("station {station} --timer --until-idle") }

// Has a cook claim a station's next ticket, and walk away from it.
pub fn start_one(station: Str) {
  expect run_command("station {station} --until-idle", input: "\n").stdout.contains("started #")
}

// Runs the test once for each file operation of `first`, which is paused there while `second` runs,
// and with no `second` too. `limit` has to be more operations than `first` has.
pub fn cut_in<A, B>(
  limit: Int,
  first: concurrent fn() -> A,
  second: concurrent fn() -> B,
) -> (A, B?) {
  operation = each(1..=limit)
  results = sim.pause_at_file_operation(operation, 1m, first, _ => second())
  if operation == limit { expect results.1 is none }  // So no operation was left out.
  results
}

// Fills each folder as a terminal might have left it on dying ten minutes ago. It has tickets in
// each part of the book and at each stage, but the file of #9 is gone, and #10 has been served.
pub fn abandon_kitchens(folders: [Str]) {
  for folder in folders { write_abandoned_kitchen(folder) }
  wait(10m)
}

fn write_abandoned_kitchen(folder: Str) {
  (fries, salad) = (recipe_json("fries"), recipe_json("salad"))
  dishes = [(1, "fries"), (2, "fries"), (3, "fries"), (4, "salad"), (9, "salad")].map(
    ((number, title)) => """
      \{"title":"{title}",
      "parts":[\{"recipe":{recipe_json(title)},"ticket":{ticket_json(number, title)}}]}
      """
  )

  dropped = [5, 6, 7].map(number => "\{\"order\":\"t2\",\"ticket\":{ticket_json(number, "fries")}}")
  write_file("{folder}/menu.json", menu_json)
  write_file(
    "{folder}/book.json",
    """
      \{"stet_version":2,"next_ticket":11,"waste":\{},"closed_revision":1,
      "orders":[\{"name":"t1","revision":1,"dishes":[{dishes.join(",")}]}],
      "dropped":[{dropped.join(",")}],
      "spares":[\{"order":"t3","ticket":{ticket_json(8, "salad")}}]}
      """,
  )

  for name in [
    "1.done", "2.cooking", "3.waiting", "5.waiting", "6.withdrawn", "7.cooking", "10.done",
  ] {
    write_file("{folder}/stations/fryer/{name}", fries)
  }

  for name in ["4.draft", "8.done"] { write_file("{folder}/stations/larder/{name}", salad) }
}

// Fills the kitchen as the build before places would have, with orders t1, t2 and so on, which have
// one dish each. Their tickets, and then t3's spares, are numbered from 1, and have these stages.
pub fn write_old_kitchen(dishes: Str, spares: Str, stages: Str) {
  var count = 0, orders = List<Text>()
  for at, request in requests(dishes) {
    parts = request.recipes.map(recipe => {
      held = write_old_ticket(edit count, recipe, stages)
      "\{\"recipe\":{json.encode(recipe)},\"ticket\":{held}}"
    })

    orders.push("""
      \{"name":"t{at + 1}","revision":1,
      "dishes":[\{"title":"{request.title}","parts":[{parts.join(",")}]}]}
      """)
  }

  left = requests(spares).map(request => {
    "\{\"order\":\"t3\",\"ticket\":{write_old_ticket(edit count, request.recipes[0], stages)}}"
  })

  write_file(
    "book.json",
    """
      \{"stet_version":2,"next_ticket":{count + 1},"orders":[{orders.join(",")}],
      "dropped":[],"spares":[{left.join(",")}],"waste":\{},"closed_revision":0}
      """,
  )
}

fn write_old_ticket(edit count: Int, recipe: Recipe, stages: Str) -> Text {
  stage = stages.words().get(count) else "waiting"
  count += 1
  write_file("stations/{recipe.station}/{count}.{stage}", json.encode(recipe))
  "\{\"number\":{count},\"recipe\":{json.encode(recipe)}}"
}

fn recipe_json(dish: Str) -> Text { json.encode(requests(dish)[0].recipes[0]) }

fn ticket_json(number: Int, dish: Str) -> Text {
  "\{\"number\":{number},\"recipe\":{recipe_json(dish)}}"
}
