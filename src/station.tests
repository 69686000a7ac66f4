import sim
import tasks
import server/scenarios { becomes_true, remove_file, run_command, start_command, wait, write_file }
import ./samples { menu_json }
import ./scenes { chase, cook_all, in_kitchen, refusal, start_one }

with scenarios

test "a cook takes the oldest ticket, and finishes it only by its number" {
  in_kitchen(() => {
    _ = chase("order t4 fries+no-salt fries")
    cook = start_command("station fryer")
    wait(1s)
    expect chase("show").contains("#1 fries+no-salt  waiting")

    cook.type_text("\n\n2\n")
    wait(1s)
    expect chase("show").contains("#1 fries+no-salt  cooking")

    cook.type_text("1\n")
    cook.close_input()
    expect cook.wait_for_exit(1s) == 0
    expect cook.stdout() == """
      press Enter for the next ticket
      started #1 fries+no-salt
      type 1 when it's done
      type 1 when it's done
      type 1 when it's done
      done #1 fries+no-salt
      press Enter for the next ticket

      """
    expect chase("show").contains("#1 fries+no-salt  done")
  })
}

test "an idle station starts a new ticket at once, and its timer finishes it" {
  in_kitchen(() => {
    cook = start_command("station fryer --timer")
    wait(100ms)
    _ = chase("order t4 fries")
    expect becomes_true(500ms, () => cook.stdout() == "started #1 fries\n")
    wait(178s)
    expect not chase("show").contains(": ready")
    wait(3s)
    expect chase("show").contains(": ready")
  })
}

test "a ticket is taken over once its cook has died, and not before" {
  in_kitchen(() => {
    _ = chase("order t4 fries")
    first = start_command("station fryer --timer")
    wait(1s)
    second = start_command("station fryer --timer")
    wait(100s)
    expect second.stdout() == ""

    first.signal(:kill)
    expect becomes_true(3s, () => second.stdout() == "took over #1 fries\n")
    wait(80s)
    expect second.stdout() == "took over #1 fries\ndone #1 fries\n"
  })
}

test "cooks who work at once never share a ticket" {
  in_kitchen(() => {
    _ = chase("order t4 salad salad salad")
    results = simulate(only: [], () => {
      tasks.map_index(3, _ => run_command("station larder --timer --until-idle"))
    })

    lines = results.flat_map(result => result.stdout.lines().map(line => copy line))
    expect lines.sorted()
      == ["done", "started"].flat_map(verb => [1, 2, 3].map(number => "{verb} #{number} salad"))
  })
}

// Has a cook finish ticket 1 at once if it can be taken, and returns what was said of it.
fn cook_first_fries() -> Text {
  result = run_command("station fryer --until-idle", input: "\n1\n")
  expect (result.exit_code, result.stderr) == (0, "")
  result.stdout.lines().filter(line => line.contains("#")).join("\n")
}

test "wherever one cook cuts into another's claim or takeover, the food is cooked once" {
  in_kitchen(() => {
    _ = chase("order t4 fries")
    is_abandoned = each(false, true)
    if is_abandoned { start_one("fryer") }

    operation = each(1..=60)
    (paused, other) =
      sim.pause_at_file_operation(operation, 1m, cook_first_fries, _ => cook_first_fries())

    if operation == 60 { expect other is none }  // So no operation was left out.
    verb = if is_abandoned { "took over" } else { "started" }
    expect paused + (other else "") == "{verb} #1 fries\ndone #1 fries"
  })
}

test "a station says what it can't do" {
  in_kitchen(() => {
    expect refusal("station oven") == "chase: the menu has no station oven"
    _ = chase("order t4 fries salad")
    write_file("stations/fryer/1.waiting", "fries")
    expect refusal("station fryer --timer").contains("is damaged")

    cook = start_command("station larder --timer --until-idle")
    wait(1s)
    remove_file("stations/larder/2.cooking")
    expect cook.wait_for_exit(3m) == 0
    expect cook.stdout() == "started #2 salad\nlost #2 salad, since its file is gone\n"
  })
}

test "a station that has left the menu opens until its tickets are finished" {
  in_kitchen(() => {
    _ = chase("order t4 fries")
    write_file("menu.json", menu_json.replace("fryer", "wok"))
    expect cook_all("fryer") == "started #1 fries\ndone #1 fries"
    expect refusal("station fryer") == "chase: the menu has no station fryer"
    expect chase("serve t4").contains("#1 fries  done at fryer")
  })
}
