// Food that was left unfinished for too long.
import server/scenarios { move_clock, power_loss, run_command, start_command, wait, write_file }
import ./samples { menu_json, menu_with_spare_seconds }
import ./scenes { chase, cook_all, cut_in, fry_by_timer, in_kitchen, start_one }

with scenarios

const binned = "meanwhile: binned  #1 fries  from t1, since it's too old to reuse\n"

test "last night's fries are binned, even if a cook has just finished them" {
  in_kitchen(() => {
    _ = chase("order t1 fries")
    start_one("fryer")
    _ = chase("cancel t1")
    move_clock(12h)
    if each(false, true) {
      expect cook_all("fryer") == "took over #1 fries\ndone #1 fries"
    }

    result = run_command("order t2 fries")
    expect (result.exit_code, result.stderr) == (0, binned)
    expect result.stdout == """
      t2, revision 2: due in 3 min
        fries       not ready
          #2 fries  waiting at fryer

      """
    expect cook_all("fryer") == "started #2 fries\ndone #2 fries"
    expect chase("show").ends_with("#2 fries  done at fryer\nthrown away: 1 x fries")
  })
}

// Fries take 3 minutes, and the menu keeps spares for 10. It only says so once the cook has
// started.
test "whenever food is finished and given up, it's reused just if it's neither stale nor expired" {
  set_time_limit(120s)
  in_kitchen(() => {
    write_file("menu.json", menu_with_spare_seconds(60_000))
    _ = chase("order t1 fries")
    cook = start_command("station fryer")
    cook.type_text("\n")
    wait(1s)
    is_canceled_early = each(false, true)
    if is_canceled_early { _ = chase("cancel t1") }

    unfinished_for = each(1m, 11m, 775s, 780s, 12h)
    move_clock(unfinished_for)
    finisher = each("nobody", "its cook", "another")
    if finisher == "its cook" { cook.type_text("1\n") }
    if finisher == "another" { cook.close_input() }
    wait(1s)
    if finisher == "another" { _ = run_command("station fryer", input: "\n1\n") }

    finished_for = if finisher == "nobody" { 0s } else { each(0s, 595s, 600s) }
    move_clock(finished_for)
    write_file("menu.json", menu_json)
    if not is_canceled_early { _ = chase("cancel t1") }

    is_good = unfinished_for < 13m and finished_for < 10m
    expect run_command("order t2 fries").stdout.contains("#1 fries") == is_good

    // A cook who still has binned food can't bring it back.
    if finisher == "nobody" { cook.type_text("1\n") }
    wait(1s)
    board = chase("show")
    expect board.contains("#1 fries") == is_good
    expect board.ends_with("\nthrown away: 1 x fries") == not is_good
  })
}

test "an order keeps its own stale food, until it gives it up" {
  in_kitchen(() => {
    _ = chase("order t1 fries")
    start_one("fryer")
    move_clock(12h)
    expect chase("amend t1 salad fries").contains("#1 fries  cooking")
    _ = cook_all("fryer")
    expect chase("amend t1 fries").contains("t1, revision 3: ready")
    expect chase("amend t1 salad").ends_with("\nwasted: #1 fries")
    expect chase("amend t1 fries").contains("#4 fries  waiting")
  })
}

fn with_stale_spare(scene: fn()) {
  in_kitchen(() => {
    _ = chase("order t1 fries")
    start_one("fryer")
    _ = chase("cancel t1")
    move_clock(12h)
    scene()
    expect run_command("order t2 fries").stdout.contains("#2 fries  waiting")
    expect chase("show").ends_with("#2 fries  waiting at fryer\nthrown away: 1 x fries")
  })
}

test "whatever fails while stale food is finished or binned, it's wasted once and never reused" {
  with_stale_spare(() => {
    command = each(fry_by_timer, "show")
    _ = simulate(() => run_command(command))
    power_loss()
    _ = cook_all("fryer")
  })
}

test "wherever finishing and binning cut into each other, stale food is wasted once" {
  set_time_limit(120s)
  with_stale_spare(() => {
    (paused, other, limit) = each((fry_by_timer, "show", 80), ("show", fry_by_timer, 240))
    (first, second) =
      cut_in(limit, () => run_command(paused).exit_code, () => run_command(other).exit_code)
    expect first == 0 and second is none | some(0)
  })
}
