// Terminals and stations that run at the same time, and that die at any point.
import tasks
import server/scenarios {
  CommandResult, check_all_or_nothing, check_concurrent, power_loss, run_command,
}
import ./scenes { chase, cook_all, cut_in, fry_by_hand, fry_by_timer, in_kitchen }

with scenarios

// Whether a line of the output begins with this word and is about this ticket.
fn says(output: Str, word: Str, number: Int) -> Bool {
  output.lines()
    .any(line => line.trim_prefix("meanwhile: ").starts_with(word) and line.contains(" #{number} "))
}

// Has the other command cut into the paused one, or run after it if that has ended.
fn race(limit: Int, paused: Str, other: Str) -> (CommandResult, CommandResult) {
  (first, second) =
    cut_in(limit, () => run_command(paused, input: "\n"), () => run_command(other, input: "\n"))
  (first, second else run_command(other, input: "\n"))
}

fn check_one_winner(waiter: CommandResult, cook: CommandResult) {
  expect waiter.exit_code == 0 and cook.exit_code == 0
  was_started = says(cook.stdout, "started", 1)
  expect says(waiter.stdout, "caught", 1) == not was_started
  expect says(waiter.stdout, "too late", 1) == was_started
  expect says(waiter.stdout, "wasted", 1) == was_started
}

test "wherever a claim cuts into an amendment, just one of them gets the ticket" {
  in_kitchen(() => {
    _ = chase("order t4 fries")
    (waiter, cook) = race(150, "amend t4 salad", fry_by_hand)
    check_one_winner(waiter, cook)
  })
}

test "wherever an amendment cuts into a claim, just one of them gets the ticket" {
  in_kitchen(() => {
    _ = chase("order t4 fries")
    (cook, waiter) = race(40, fry_by_hand, "amend t4 salad")
    check_one_winner(waiter, cook)
  })
}

// The fries of t1 are done, and those of t2 are waiting.
fn with_fries_to_reuse(scene: fn()) {
  in_kitchen(() => {
    _ = chase("order t1 fries")
    _ = cook_all("fryer")
    _ = chase("order t2 fries salad")
    scene()
  })
}

test "a spare only replaces a ticket that was caught" {
  with_fries_to_reuse(() => {
    (waiter, cook) = race(150, "cancel t1", fry_by_hand)
    was_started = says(cook.stdout, "started", 2)
    expect says(waiter.stdout, "reused", 1) == not was_started
    expect says(waiter.stdout, "wasted", 1) == was_started
    expect chase("show t2")
      .contains(if was_started { "#2 fries  cooking" } else { "#1 fries  done" })
  })
}

table Change         | arguments: Str {
  amend_first        | "amend t1 salad+no-nuts"
  amend_if_unchanged | "amend t1 salad --revision 1"
  amend_second       | "amend t2 fries+no-salt"
  add                | "add t1 salad"
  cancel             | "cancel t1"
  serve              | "serve t1"
  bin                | "bin 1"
  order              | "order t3 fries"
}

test "two terminals at once act as if one went first" (first: Change, second: Change) {
  set_time_limit(120s)
  with_fries_to_reuse(() => check_concurrent(first.arguments, second.arguments, reads: ["show"]))
}

test "food that one waiter bins is never served, reused or binned by another" {
  set_time_limit(120s)
  other = each("serve t1", "cancel t1", "bin 1")
  with_fries_to_reuse(() => check_concurrent("bin 1", other, reads: ["show"]))
}

test "an added dish never undoes what another waiter does at the same moment" {
  set_time_limit(120s)
  other = each("add t1 salad", "add t1 fries --revision 1", "amend t1 fries+no-salt", "serve t1")
  with_fries_to_reuse(() => check_concurrent("add t1 salad", other, reads: ["show"]))
}

test "whatever fails, an amendment happens whole or not at all" {
  with_fries_to_reuse(() => check_all_or_nothing("amend t1 salad+no-nuts", reads: ["show"]))
}

test "a waiter isn't left to think that an accepted amendment was refused" {
  in_kitchen(() => {
    _ = chase("order t4 fries")
    result = simulate(() => run_command("amend t4 salad"))
    status = run_command("show").stdout
    if result.stderr.contains("was carried out") {
      expect status.starts_with("t4, revision 2")
    } else if result.exit_code == 1 and not result.stderr.contains("may have been accepted") {
      expect status.starts_with("t4, revision 1")
    }
  })
}

test "whatever fails, canceling or serving happens whole or not at all" {
  with_fries_to_reuse(() => check_all_or_nothing(each("cancel t2", "serve t1"), reads: ["show"]))
}

test "whatever fails in a race, nothing is both caught and cooked, and the guest gets her food" {
  in_kitchen(() => {
    _ = chase("order t4 fries")
    amend = "amend t4 fries+no-salt"
    commands: [Str] = [amend, fry_by_timer]
    results = simulate(() => tasks.map_index(2, at => run_command(commands[at])))
    power_loss()

    // The waiter tries again, and a cook comes back.
    retry = run_command(amend)
    expect retry.exit_code == 0
    output =
      (results + [retry]).map(result => result.stdout + result.stderr).join("") + cook_all("fryer")

    was_cooked = says(output, "started", 1) or says(output, "took over", 1)
    expect not (was_cooked and says(output, "caught", 1))
    expect if says(output, "too late", 1) { was_cooked }
    for number in 1..=2 { expect output.count("started #{number} ") <= 1 }
    expect not output.contains("#3")

    expect run_command("serve t4").stdout.contains("#2 fries+no-salt  done")
    board = chase("show")
    expect was_cooked == (board.contains("spare: #1") or board.contains("thrown away: 1 x fries"))
  })
}

test "a power cut doesn't hide an accepted order from its station" {
  in_kitchen(() => {
    _ = chase("order t4 fries")
    power_loss()
    expect cook_all("fryer") == "started #1 fries\ndone #1 fries"
  })
}
