// What housekeeping in the kitchen's folder does to the food.
import file_details
import system { FileTime }
import server/scenarios { main_host, power_loss, read_file, run_command, wait, write_file }
import ./kitchens { abandon_kitchens }
import ./samples { menu_json, menu_with_spare_seconds }
import ./scenes { chase, cook_all, cut_in, fry_by_hand, in_kitchen, refusal, start_one }

with scenarios

test "a chmod doesn't make an expired spare fresh" {
  in_kitchen(() => {
    write_file("menu.json", menu_with_spare_seconds(2))
    _ = chase("order t1 fries")
    _ = cook_all("fryer")
    _ = chase("cancel t1")
    wait(4s)
    main_host().run_function(() => file_details.chmod("stations/fryer/1.done", 0o664))
    result = run_command("order t2 fries")
    expect result.stderr == "meanwhile: binned  #1 fries  from t1, since it's too old to reuse\n"
    expect result.stdout.contains("#2 fries  waiting")
  })
}

test "a chmod doesn't start a steak's time again" {
  in_kitchen(() => {
    _ = chase("order t1 steak-frites")
    wait(5m)
    start_one("grill")
    wait(61s)
    main_host().run_function(() => file_details.chmod("stations/grill/1.cooking", 0o664))
    expect chase("show").starts_with("t1, revision 1: due in 7 min")
  })
}

type Chore = chmod | chown | back_up | drop_backups | look | cut_power | pause
type Chores = List<Chore> where it.size <= 6

// Does the chores to the steak's file, and returns how long they paused for.
fn keep_house(chores: Chores, stage: Stage) -> Duration {
  file = Rail.of(".", "grill").file(1, stage)
  for at, chore in chores {
    match chore {
      :chmod => main_host().run_function(() => file_details.chmod(file, 0o664))
      :chown => main_host().run_function(() => file_details.chown(file, 1000, 1000))
      :back_up => main_host().run_function(() => {
        io.make_folders("backups")
        file_details.make_hard_link(file, "backups/{at}.{stage.name}")
      })
      :drop_backups => main_host().run_function(() => io.remove_tree("backups"))
      :look => _ = chase("show")
      :cut_power => power_loss()
      :pause => wait(100s)
    }
  }

  100s * chores.count(chore => chore is :pause)
}

test "whatever the chores, food is timed from when its cook started it and finished it" (
  while_waiting: Chores,
  while_cooking: Chores,
  when_done: Chores,
) {
  set_time_limit(120s)
  in_kitchen(() => {
    write_file("menu.json", menu_with_spare_seconds(250).replace(`"steak", "fries"`, `"steak"`))
    _ = chase("order t1 steak-frites")
    _ = keep_house(while_waiting, :waiting)

    start_one("grill")
    left = 480s - keep_house(while_cooking, :cooking)
    due = if left > 0s { "due in {left.seconds().ceil_div(60)} min" } else { "due now" }
    expect chase("show").starts_with("t1, revision 1: {due}")

    // A cook who takes it over and leaves doesn't start it again.
    expect run_command("station grill", input: "\n").stdout.contains("took over #1")
    expect chase("show").starts_with("t1, revision 1: {due}")

    expect run_command("station grill", input: "\n1\n").stdout.contains("done #1")
    age = keep_house(when_done, :done)
    _ = chase("cancel t1")
    expect chase("order t2 steak-frites").starts_with("reused  #1") == (age < 250s)
  })
}

test "a cook who loses a ticket to another doesn't alter its time" {
  in_kitchen(() => {
    write_file("menu.json", menu_with_spare_seconds(30))
    _ = chase("order t1 fries")
    (_, other) = cut_in(
      60,
      () => run_command(fry_by_hand, input: "\n1\n"),
      () => {
        result = run_command(fry_by_hand, input: "\n1\n")
        wait(40s)
        result.stdout
      },
    )

    if other is some(said) and said.contains("done #1") {
      expect chase("cancel t1").ends_with("wasted: #1 fries")
    }
  })
}

// Older builds left the modification time as it was, and went by the change time.
test "food that an older build finished is never fresher than its rename" {
  in_kitchen(() => {
    _ = chase("order t1 fries")
    main_host().run_function(() => {
      written = FileTime.of(Clock.now() + each(-1m, 0s, 1h))
      file_details.set_times("stations/fryer/1.waiting", written, written)
      io.rename("stations/fryer/1.waiting", "stations/fryer/1.done")
    })

    expect chase("cancel t1").ends_with("wasted: #1 fries, unless an order wants it in time")
    wait(600s)
    expect run_command("order t2 fries").stdout.contains("#2 fries  waiting")
  })
}

fn rename(from: Path, to: Path) { main_host().run_function(() => io.rename(from, to)) }

test "renaming a station's folder stops the terminals until it's renamed back" {
  in_kitchen(() => {
    _ = chase("order t1 fries")
    start_one("fryer")
    rename("stations/fryer", "stations/deep")
    write_file("menu.json", menu_json.replace("fryer", "deep"))
    expect refusal("show")
      == "chase: ticket #1 belongs at fryer, but its file is at deep, so move it back"
    expect read_file("stations/deep/1.cooking") is not none

    rename("stations/deep", "stations/fryer")
    expect chase("show") == """
      t1, revision 1: due in 3 min
        fries       not ready
          #1 fries  cooking at fryer
      """
  })
}

test "a station's folder that's moved inside another stops the terminals too" {
  in_kitchen(() => {
    _ = chase("order t1 fries")
    _ = cook_all("fryer")
    folder = each("deep/fryer", "fryer/deep")
    if folder == "deep/fryer" {
      write_file("menu.json", menu_json.replace("fryer", "deep"))
      _ = chase("show")
      rename("stations/fryer", "stations/deep/fryer")
    } else {
      rename("stations/fryer", "stations/deep")
      _ = cook_all("fryer")
      rename("stations/deep", "stations/fryer/deep")
    }

    expect refusal("show")
      == "chase: ticket #1 belongs at fryer, but its file is at {folder}, so move it back"
  })
}

fn all_files() -> Map<Text, List<u8>> { main_host().edit_disk(disk => copy disk.files) }

fn rails() -> List<Rail> { main_host().run_function(() => all(".")) }

fn entries(at: Rail) -> List<Entry> { main_host().run_function(() => at.list()) }

test "wherever in stations/ a ticket is moved, no command changes a file until it's back" {
  set_time_limit(120s)
  in_kitchen(() => {
    abandon_kitchens([".", "twin"])
    number = each(1..=8)
    home = rails().first_where(at => entries(at).any(entry => entry.number == number))
      else panic("it has a file")
    stage =
      entries(home).first_where(entry => entry.number == number)?.stage else panic("it has a file")
    other = each("annex", "grill", "wok", "grill/fryer", "fryer/larder", ".old/a/b/c", "stations/")
    stations: Path = "stations"
    folder = if other == "stations/" {
      stations
    } else {
      stations.inside(other) else panic("it's a path")
    }

    moved: Path = "{folder}/{number}.{stage.name}"
    main_host().run_function(() => io.make_folders(folder))
    rename(home.file(number, stage), moved)

    before = all_files()
    for command in [
      "show", "show t1", "order t4 fries", "amend t1 salad", "add t1 salad", "bin 1", "cancel t1",
      "serve t1",
    ] {
      expect refusal(command)
        == "chase: ticket #{number} belongs at {home.station}, but its file is at {other}, so move it back"
      expect all_files() == before
    }

    rename(moved, home.file(number, stage))
    expect run_command("show") == run_command("-k twin show")
  })
}

test "wherever the renaming of a folder cuts into a command, no food is lost or ordered again" {
  set_time_limit(120s)
  in_kitchen(() => {
    _ = chase("order t1 fries")
    start_one("fryer")
    _ = chase("order t2 fries")
    is_nested = each(false, true)
    moved: Path = if is_nested { "stations/grill/fryer" } else { "stations/deep" }
    (_, renamed) =
      cut_in(200, () => run_command("cancel t1"), () => rename("stations/fryer", moved))
    if renamed is not none {
      main_host().run_function(() => io.remove("stations/fryer"))
      rename(moved, "stations/fryer")
    }

    _ = run_command("cancel t1")
    expect cook_all("fryer") == "took over #1 fries\ndone #1 fries"
    expect chase("serve t2").contains("#1 fries  done")
  })
}

test "a deeper file is left alone, and stops nothing, unless its own ticket is missing" {
  in_kitchen(() => {
    _ = chase("order t1 fries salad")
    copies = ["fryer/old/1.done", "fryer/old/9.done", "fryer/old/2.done/notes", "1.done"]
    for name in copies { write_file("stations/{name}", "x") }
    main_host().run_function(() => io.remove("stations/larder/2.waiting"))
    result = run_command("show")
    expect result.stdout.contains("#1 fries  waiting") and result.stderr.contains("ordered  #3")
    for name in copies { expect read_file("stations/{name}") == "x" }
  })
}
