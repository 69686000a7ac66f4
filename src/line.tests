// Places in line, as waiters and cooks see them.
import server/scenarios { read_file, remove_file, run_command, start_command, wait, write_file }
import ./samples { menu_json, menu_with_spare_seconds }
import ./scenes {
  chase, cook_all, cut_in, fry_by_hand, fry_by_timer, in_kitchen, revision_of, start_one,
}

with scenarios

// Has one cook finish all that a station has, and returns the numbers in the order they were taken.
fn cooking_order(station: Str) -> List<Int> {
  cook_all(station).lines().filter(row => not row.starts_with("done")).map(row => number_in(row))
}

fn number_in(row: Str) -> Int {
  (_, some(rest)) = row.cut('#') else panic("the row names a ticket")
  rest.cut(' ').0.to_int() else panic("a number follows the sign")
}

test "a lost ticket's replacement is timed and cooked in its place" {
  in_kitchen(() => {
    for name in ["t1", "t2", "t3"] { _ = chase("order {name} fries") }
    remove_file("stations/fryer/2.waiting")
    result = run_command("show t2")
    expect result.exit_code == 0 and result.stderr.contains("since its file is gone")
    expect result.stdout == """
      t2, revision 1: due in 6 min
        fries       not ready
          #4 fries  waiting at fryer

      """
    expect chase("show t3").starts_with("t3, revision 1: due in 9 min")
    expect cooking_order("fryer") == [1, 4, 3]
  })
}

// Leaves #2 in the second place and #3 in the first.
fn order_two_out_of_turn() {
  for name in ["t1", "t2"] { _ = chase("order {name} fries") }
  remove_file("stations/fryer/1.waiting")
  expect run_command("show").stderr.contains("ordered  #3")
}

test "wherever a cook comes free while tickets are shown, the earliest of them is started" {
  in_kitchen(() => {
    order_two_out_of_turn()
    _ = chase("amend t1 fries fries")

    // They're ordered again as #5, #6 and #7, in the first, third and second places.
    for number in 2..=4 { remove_file("stations/fryer/{number}.waiting") }
    (_, cook) = cut_in(
      360,
      () => run_command("show"),
      () => run_command(fry_by_hand, input: "\n5\n\n").stdout,
    )

    started = (cook else "").lines().filter(row => row.starts_with("started"))
    expect [5, 7][..started.size] == started.map(row => number_in(row))
  })
}

test "a damaged ticket doesn't hold up those before it" {
  in_kitchen(() => {
    order_two_out_of_turn()
    write_file("stations/fryer/2.waiting", "fries")
    result = run_command(fry_by_timer)
    expect result.stdout == "started #3 fries\ndone #3 fries\n"
    expect result.exit_code == 1 and result.stderr.contains("2.waiting is damaged")
  })
}

test "a guest who changes her steak keeps her place, and only her extra dish joins the back" {
  in_kitchen(() => {
    _ = chase("order t1 steak-frites+rare")
    for name in ["t2", "t3"] { _ = chase("order {name} steak-frites+well-done") }
    was_started = each(false, true)
    if was_started { start_one("grill") }
    _ = chase("amend t1 steak-frites+medium burger")
    expect cooking_order("grill") == if was_started { [1, 7, 3, 5, 8] } else { [7, 3, 5, 8] }
    expect cooking_order("fryer") == [2, 4, 6, 10]
  })
}

test "the earliest place goes to the first listed, and one that's left over is gone" {
  in_kitchen(() => {
    _ = chase("order t1 fries")
    _ = chase("order t2 fries")
    _ = chase("amend t1 fries fries")
    _ = chase("order t3 fries")
    _ = chase("amend t1 fries+no-salt")
    _ = chase("amend t1 fries+no-salt fries")
    expect cooking_order("fryer") == [5, 2, 4, 6]
  })
}

test "an order keeps the waiting ticket that's earliest in line, and lists the rest by number" {
  in_kitchen(() => {
    _ = chase("order t1 fries fries fries")
    for number in [2, 1] {
      remove_file("stations/fryer/{number}.waiting")
      _ = run_command("show")
    }

    // The line is now #5, #4, #3.
    expect chase("amend t1 fries").starts_with("""
      caught  #3 fries  withdrawn from t1 before cooking
      caught  #4 fries  withdrawn from t1 before cooking
      t1, revision 2
      """)
    expect cooking_order("fryer") == [5]
  })
}

test "a place isn't passed to another station" {
  in_kitchen(() => {
    _ = chase("order t1 fries")
    write_file("menu.json", menu_json.replace("fryer", "wok"))
    _ = chase("order t2 fries")
    _ = chase("amend t1 fries+no-salt")
    expect cooking_order("wok") == [2, 3]
  })
}

test "another table is only told of a change in the minutes that it's shown" {
  in_kitchen(() => {
    _ = chase("order t1 salad salad")
    _ = chase("order t2 steak-salad")
    _ = chase("order t3 salad")

    // The salad of t2 is sooner too, but her steak isn't.
    expect chase("amend t1 fries").ends_with("""
      delay: 1 min more
      delay for t3: 2 min less
      wasted: nothing
      """)
    expect not chase("cancel t2").contains("delay")
  })
}

type Table = t1 | t2 | t3

table Meal | dishes: Str {
  fries    | "fries"
  sides    | "fries+no-salt salad fries"
  rare     | "steak-frites+rare"
  medium   | "steak-salad+medium burger"
}

type Step = ask(Table, Meal) | add(Table, Meal) | cook_fries | cook_meat | bin(u8) | lose(u8)
type Steps = List<Step> where it.size <= 8

// Picks one of the tickets whose rows on the board have these words.
fn pick_ticket(words: Str, choice: u8) -> Int? {
  rows = run_command("show").stdout.lines().filter(row => row.contains(words)).map(row => copy row)
  if rows.is_empty() { none } else { number_in(rows[Int(choice) % rows.size]) }
}

fn take_step(step: Step) {
  match step {
    :ask(guests, meal) => expect run_command("amend {guests.name} {meal.dishes}").exit_code == 0
    :add(guests, meal) => {
      result = run_command("add {guests.name} {meal.dishes} --revision {revision_of(guests.name)}")
      expect result.exit_code == 0 and not result.stdout.contains("delay for")
    }
    :cook_fries => _ = cook_all("fryer")
    :cook_meat => _ = cook_all("grill")
    :bin(choice) => if pick_ticket("done at", choice) is some(number) { _ = chase("bin {number}") }
    :lose(choice) => if pick_ticket("waiting at fryer", choice) is some(number) {
      remove_file("stations/fryer/{number}.waiting")
    }
  }
}

fn without_first_additions(saved: Str) -> Text {
  (before, some(rest)) = saved.cut_text(`"additions":`) else panic("each order has them")
  before + (rest.cut('}').1 else panic("they end the order"))
}

// Takes the steps in a new kitchen, and then gives t1 this meal too, by `add` or by `amend`.
// Returns the answer, and the book that was saved, apart from its note of what t1 has had added.
fn after_extra_meal(steps: Steps, meal: Meal, verb: Str) -> (Text, Text?) {
  var outcome: (Text, Text?) = ("", none)
  in_kitchen(() => {
    write_file("menu.json", menu_with_spare_seconds(60_000))
    for guests in Table.all { _ = chase("order {guests.name} steak-frites fries") }
    for step in steps { take_step(step) }

    status = run_command("show t1").stdout
    rows = status.lines().filter(row => row.starts_with("  ") and not row.contains("#"))
    had = if verb == "add" { "" } else { rows.map(row => row.trim().cut(' ').0).join(" ") }
    answer = chase("{verb} t1 {had} {meal.dishes} --revision {revision_of("t1")}")
    outcome = (answer, read_file("book.json").map(saved => without_first_additions(saved)))
  })

  outcome
}

test "adding prints and saves what typing the whole order again would" (steps: Steps, meal: Meal) {
  set_time_limit(120s)
  expect after_extra_meal(steps, meal, "add") == after_extra_meal(steps, meal, "amend")
}

// Returns 0 if the order is ready.
fn minutes_due(guests: Table) -> Int {
  status = run_command("show {guests.name}").stdout
  if status.contains(": ready") { return 0 }
  (_, some(rest)) = status.cut_text(": due in ") else panic("no cook is late")
  rest.cut(' ').0.to_int() else panic("it's a number of minutes")
}

// The cooks go by the tickets' files, and the times by the book.
test "whatever was changed, lost or binned, each table is ready in the minute that it's due" (
  steps: Steps,
) {
  set_time_limit(120s)
  in_kitchen(() => {
    // A spare that expired between two commands would be reported by the second.
    write_file("menu.json", menu_with_spare_seconds(60_000))
    for guests in Table.all { _ = chase("order {guests.name} steak-frites") }
    for step in steps { take_step(step) }

    due = Table.all.map(guests => (minutes_due(guests), guests.name)).sorted()
    _cooks = ["grill", "fryer", "larder", "larder"].map(at => start_command("station {at} --timer"))
    wait(5s)
    var minute = 0
    for checked in Set.of(due.flat_map(((minutes, _)) => [max(minutes - 1, 0), minutes]))
        .keys()
        .sorted() {
      wait(1m * (checked - minute))
      minute = checked
      board = chase("show")
      for (minutes, name) in due {
        is_ready = board.lines().any(row => row.starts_with(name) and row.ends_with(": ready"))
        expect is_ready == (minutes <= minute)
      }
    }
  })
}
