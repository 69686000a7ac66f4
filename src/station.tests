import tasks
import server/scenarios { becomes_true, remove_file, run_command, start_command, wait, write_file }
import ./samples { menu_json }
import ./scenes { chase, cook_all, cut_in, fry_by_hand, in_kitchen, refusal, start_one }

with scenarios

test "a cook takes the oldest ticket, and finishes it only by its number" {
  in_kitchen(() => {
    _ = chase("order t4 fries+no-salt fries")
    cook = start_command("station fryer")
    wait(1s)
    expect chase("show").contains("#1 fries+no-salt  waiting")

    cook.type_text("\n\n2\n")
    wait(1s)
    expect chase("show").contains("#1 fries+no-salt  cooking")

    cook.type_text("1\n")
    cook.close_input()
    expect cook.wait_for_exit(1s) == 0
    expect cook.stdout() == """
      press Enter for the next ticket
      started #1 fries+no-salt
      type 1 when it's done
      type 1 when it's done
      type 1 when it's done
      done #1 fries+no-salt
      press Enter for the next ticket

      """
    expect chase("show").contains("#1 fries+no-salt  done")
  })
}

test "an idle station starts a new ticket at once, and its timer finishes it" {
  in_kitchen(() => {
    cook = start_command("station fryer --timer")
    wait(100ms)
    _ = chase("order t4 fries")
    expect becomes_true(500ms, () => cook.stdout() == "started #1 fries\n")
    wait(178s)
    expect not chase("show").contains(": ready")
    wait(3s)
    expect chase("show").contains(": ready")
  })
}

test "a ticket is taken over once its cook has died, and not before" {
  in_kitchen(() => {
    _ = chase("order t4 fries")
    first = start_command("station fryer --timer")
    wait(1s)
    second = start_command("station fryer --timer")
    wait(100s)
    expect second.stdout() == ""

    first.signal(:kill)
    expect becomes_true(3s, () => second.stdout() == "took over #1 fries\n")
    wait(80s)
    expect second.stdout() == "took over #1 fries\ndone #1 fries\n"
  })
}

test "a cook who takes over an order's last ticket gets it served" {
  in_kitchen(() => {
    _ = chase("order t1 burger+cheese")
    for station in ["grill", "larder"] { _ = cook_all(station) }
    start_one("fryer")
    expect refusal("serve t1") == "chase: order t1 isn't ready"

    cook = run_command(fry_by_hand, input: "\n\n2\n3\n\n")
    expect cook.exit_code == 0
    expect cook.stdout == """
      press Enter for the next ticket
      took over #3 fries
      type 3 when it's done
      type 3 when it's done
      type 3 when it's done
      done #3 fries
      press Enter for the next ticket

      """
    expect chase("serve t1") == """
      t1, revision 1: served
        burger+cheese      ready
          #1 patty+cheese  done at grill
          #2 bun           done at larder
          #3 fries         done at fryer
      """
  })
}

test "cooks who work at once never share a ticket" {
  in_kitchen(() => {
    _ = chase("order t4 salad salad salad")
    results = simulate(only: [], () => {
      tasks.map_index(3, _ => run_command("station larder --timer --until-idle"))
    })

    lines = results.flat_map(result => result.stdout.lines().map(line => copy line))
    expect lines.sorted()
      == ["done", "started"].flat_map(verb => [1, 2, 3].map(number => "{verb} #{number} salad"))
  })
}

// Has a cook finish ticket 1 at once if it can be taken, and returns what was said of it.
fn cook_first_fries() -> Text {
  result = run_command(fry_by_hand, input: "\n1\n")
  expect (result.exit_code, result.stderr) == (0, "")
  result.stdout.lines().filter(line => line.contains("#")).join("\n")
}

test "wherever one cook cuts into another's claim or takeover, the food is cooked once" {
  in_kitchen(() => {
    _ = chase("order t4 fries")
    is_abandoned = each(false, true)
    if is_abandoned { start_one("fryer") }

    (paused, other) = cut_in(60, cook_first_fries, cook_first_fries)
    verb = if is_abandoned { "took over" } else { "started" }
    expect paused + (other else "") == "{verb} #1 fries\ndone #1 fries"
  })
}

test "a station says what it can't do" {
  in_kitchen(() => {
    expect refusal("station oven") == "chase: the menu has no station oven"
    _ = chase("order t4 fries salad")
    write_file("stations/fryer/1.waiting", "fries")
    expect refusal("station fryer --timer").contains("is damaged")

    cook = start_command("station larder --timer --until-idle")
    wait(1s)
    remove_file("stations/larder/2.cooking")
    expect cook.wait_for_exit(3m) == 0
    expect cook.stdout() == "started #2 salad\nlost #2 salad, since its file is gone\n"
  })
}

test "a station that has left the menu opens until its tickets are finished" {
  in_kitchen(() => {
    _ = chase("order t4 fries")
    write_file("menu.json", menu_json.replace("fryer", "wok"))
    expect cook_all("fryer") == "started #1 fries\ndone #1 fries"
    expect refusal("station fryer") == "chase: the menu has no station fryer"
    expect chase("serve t4").contains("#1 fries  done at fryer")
  })
}

const prompt = "press Enter for the next ticket\n"

test "a cook who has left an empty station doesn't claim the next ticket" {
  in_kitchen(() => {
    cook = start_command("station fryer")
    cook.type_text("\n")
    wait(1s)
    cook.close_input()
    wait(2s)
    _ = chase("order t1 fries")
    wait(1s)
    expect chase("cancel t1").starts_with("caught  #1 fries")
    expect (cook.wait_for_exit(1s), cook.stdout()) == (0, prompt)
  })
}

test "whatever was typed, an idle station leaves when its input ends, and claims nothing" {
  set_time_limit(120s)
  in_kitchen(() => {
    cook = start_command("station fryer")
    cook.type_text("\n" + each("", "1\n\n"))
    wait(each(100ms, 1100ms, 9900ms))
    cook.type_text(each("", "\n", "1", "1\n".repeat(50_000)))
    cook.close_input()

    is_ordered_at_once = each(false, true)
    if is_ordered_at_once { _ = chase("order t1 fries") }
    expect (cook.wait_for_exit(1500ms), cook.stdout(), cook.stderr()) == (0, prompt, "")
    expect chase("order t1 fries").contains("#1 fries  waiting")
  })
}

test "what an idle cook types ahead still counts, as long as the input stays open" {
  in_kitchen(() => {
    cook = start_command("station fryer")
    for typed in ["\n", "1", "\n\n"] {
      cook.type_text(typed)
      wait(3s)
    }

    _ = chase("order t1 fries")
    wait(1s)
    cook.close_input()
    expect cook.wait_for_exit(2s) == 0
    expect cook.stdout()
      == "{prompt}started #1 fries\ntype 1 when it's done\ndone #1 fries\n{prompt}"
  })
}

test "a timer carries on when its input ends" {
  in_kitchen(() => {
    cook = start_command("station fryer --timer")
    cook.close_input()
    wait(5s)
    _ = chase("order t1 fries")
    expect becomes_true(500ms, () => cook.stdout() == "started #1 fries\n")
  })
}

type Fryer = fryer | wok | pan
type Table = t1 | t2

type Step =
  | order(Table)
  | add_salad(Table)
  | cancel(Table)
  | start_and_leave(Fryer)
  | rename_station(Fryer)

type Steps = List<Step> where it.size <= 8

// A step may be refused, as when its table has no order.
fn take_step(step: Step) {
  _ = match step {
    :order(guests) => run_command("order {guests.name} fries")
    :add_salad(guests) => run_command("amend {guests.name} fries salad")
    :cancel(guests) => run_command("cancel {guests.name}")
    :start_and_leave(at) => run_command("station {at.name} --until-idle", input: "\n")
    :rename_station(to) => return write_file("menu.json", menu_json.replace("fryer", to.name))
  }
}

test "however the stations change, all that's on the board can be cooked and served" (
  steps: Steps,
) {
  set_time_limit(120s)
  in_kitchen(() => {
    for step in steps { take_step(step) }
    board = run_command("show").stdout
    for at in ["larder", "fryer", "wok", "pan"] {
      if board.contains("waiting at {at}") or board.contains("cooking at {at}") { _ = cook_all(at) }
    }

    for guests in Table.all {
      if board.contains("{guests.name}, revision") {
        expect run_command("serve {guests.name}").stdout.contains(": served")
      }
    }

    expect not run_command("show").stdout.contains("cooking at")
  })
}
