// Tickets that have several files at their station, as when a backup is copied over the kitchen.
import server/scenarios {
  power_loss, read_file, remove_file, run_command, start_command, wait, write_file,
}
import ./scenes { chase, cook_all, cut_in, fry_by_hand, fry_by_timer, in_kitchen }

with scenarios

// Returns what's in the ticket's file.
fn order_fries() -> Text {
  _ = chase("order t1 fries")
  read_file("stations/fryer/1.waiting") else panic("an order writes its tickets")
}

test "a restored ticket isn't started while its first cook has it" {
  in_kitchen(() => {
    backup = order_fries()
    first = start_command(fry_by_timer)
    wait(1s)
    write_file("stations/fryer/1.waiting", backup)
    expect cook_all("fryer") == ""
    expect first.wait_for_exit(3m) == 0
    expect first.stdout() == "started #1 fries\ndone #1 fries\n"
  })
}

test "a restored ticket that was finished isn't cooked again, or called caught" {
  in_kitchen(() => {
    backup = order_fries()
    _ = cook_all("fryer")
    write_file("stations/fryer/1.waiting", backup)
    expect run_command("station fryer", input: "\n\n").stdout == "press Enter for the next ticket\n"
    expect chase("cancel t1") == """
      too late  #1 fries  of t1, since fryer had started it
      t1: canceled
      wasted: #1 fries, unless an order wants it in time
      """
  })
}

// Started food is further along than a withdrawal, which can't undo the cooking.
const stages: List<Text> = ["draft", "waiting", "withdrawn", "cooking", "done"]

fn order_fries_with_files(names: [Text]) {
  contents = order_fries()
  remove_file("stations/fryer/1.waiting")
  for name in names { write_file("stations/fryer/1.{name}", contents) }
}

// Returns how each command ends, in a kitchen where #1 has these files.
fn outcomes(names: [Text], commands: Str) -> List<Text> {
  var results = List<Text>()
  in_kitchen(() => {
    order_fries_with_files(names)
    for command in commands.split(',') {
      result = run_command(command)
      results.push("{result.exit_code} {result.stderr} {result.stdout}")
    }
  })

  results
}

test "whichever files a ticket has, all goes as if it had just the one that's furthest along" {
  set_time_limit(120s)
  names = stages.filter(_ => each(false, true))
  furthest = names.last() else return
  commands = each(
    "{fry_by_timer},show,{fry_by_timer},serve t1,{fry_by_timer},show",
    "cancel t1,{fry_by_timer},order t2 fries fries,{fry_by_timer},serve t2,show",
    "amend t1 salad,bin 1,{fry_by_timer},bin 1,{fry_by_timer},show",
  )

  expect outcomes(names, commands) == outcomes([furthest], commands)
}

fn answer_to(command: Str) -> Text {
  result = run_command(command, input: "\n1\n")
  expect (result.exit_code, result.stderr) == (0, "")
  result.stdout
}

test "wherever serving and a cook cut into each other, no copy of the served ticket is cooked" {
  set_time_limit(120s)
  in_kitchen(() => {
    order_fries_with_files(["waiting", "cooking", "done"])
    (paused, other, limit) = each(("serve t1", fry_by_hand, 200), (fry_by_hand, "serve t1", 40))
    (first, second) = cut_in(limit, () => answer_to(paused), () => answer_to(other))
    expect not (first + (second else "")).contains("when it's done")
  })
}

test "whatever fails while a ticket is served, no copy of it is left to be cooked" {
  in_kitchen(() => {
    order_fries_with_files(["waiting", "cooking", "done"])
    _ = simulate(() => run_command("serve t1"))
    power_loss()
    expect cook_all("fryer") == ""
  })
}

test "wherever a claim and a restore cut into a cook or a waiter, the ticket is started once" {
  set_time_limit(120s)
  in_kitchen(() => {
    backup = order_fries()
    (paused, limit) = each(("cancel t1", 200), (fry_by_hand, 80))
    (first, second) = cut_in(
      limit,
      () => answer_to(paused),
      () => {
        said = answer_to(fry_by_hand)
        if said.contains("started") { write_file("stations/fryer/1.waiting", backup) }
        said
      },
    )

    told = first + (second else "") + cook_all("fryer")
    expect told.count("started #1") + told.count("caught") == 1
  })
}

test "a ticket with files at two stations goes by its own station's" {
  in_kitchen(() => {
    write_file("stations/deep/1.done", order_fries())
    expect chase("show") == """
      t1, revision 1: due in 3 min
        fries       not ready
          #1 fries  waiting at fryer
      """
    expect read_file("stations/deep/1.done") is none
  })
}
