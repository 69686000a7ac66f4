// Throwing away food that's been dropped or burnt.
import server/scenarios {
  check_all_or_nothing, move_clock, power_loss, read_file, run_command, write_file,
}
import ./kitchens { write_kitchen }
import ./samples { menu_json }
import ./scenes { chase, cook_all, in_kitchen, refusal, start_one }

with scenarios

test "spoiled food is replaced by a spare or a new ticket, in the place that it had" {
  in_kitchen(() => {
    write_kitchen([
      :ordered("t1", "steak-frites+rare", "1.done 2.done"),
      :ordered("t2", "steak-salad+medium", "3.waiting 4.done"),
      :spare("t3", "fries", "5.done"),
      :spare("t3", "salad+no-nuts", "6.done"),
    ])

    expect chase("bin 2 1 2") == """
      binned   #1 steak+rare  from t1, since it was spoiled
      binned   #2 fries       from t1, since it was spoiled
      reused   #5 fries       from t3, for t1
      ordered  #7 steak+rare  for t1
      t1, revision 1: due in 8 min
        steak-frites+rare  not ready
          #7 steak+rare    waiting at grill
          #5 fries         done at fryer
      delay: 8 min more
      delay for t2: 8 min more
      wasted: #1 steak+rare
      wasted: #2 fries
      """
    expect refusal("bin 5 7 1") == "chase: #7 isn't finished food, so nothing was binned"
    expect chase("bin 6") == """
      binned  #6 salad+no-nuts  from t3, since it was spoiled
      wasted: #6 salad+no-nuts
      """
    expect chase("show") == """
      t1, revision 1: due in 8 min
        steak-frites+rare  not ready
          #7 steak+rare    waiting at grill
          #5 fries         done at fryer
      t2, revision 1: due in 16 min
        steak-salad+medium  not ready
          #3 steak+medium   waiting at grill
          #4 salad          done at larder
      thrown away: 1 x steak+rare
      thrown away: 1 x fries
      thrown away: 1 x salad+no-nuts
      """
    expect cook_all("grill").starts_with("started #7")
  })
}

test "nothing is binned unless every number is finished food that's still in the kitchen" {
  in_kitchen(() => {
    _ = chase("order t1 salad")
    _ = chase("order t2 salad salad burger")
    _ = chase("order t3 fries+no-salt")
    _ = cook_all("larder")
    _ = chase("serve t1")
    _ = chase("bin 3")
    start_one("grill")
    _ = chase("cancel t3")

    // These are served, binned, cooking, waiting, caught, and then never issued.
    board = chase("show")
    for number in [1, 3, 4, 6, 7, 9, 0, -2] {
      expect refusal("bin 2 {number} 99").starts_with("chase: #{number} isn't")
    }

    for words in ["bin", "bin two", "bin 2 #5", "bin 2.0"] {
      expect run_command(words).exit_code == 2
    }

    expect chase("show") == board
  })
}

test "a spare can only be binned once it's finished, and its old order isn't shown" {
  in_kitchen(() => {
    _ = chase("order t1 fries")
    start_one("fryer")
    _ = chase("amend t1 salad")
    expect refusal("bin 1").starts_with("chase: #1 isn't")
    _ = cook_all("fryer")
    expect chase("bin 1") == "binned  #1 fries  from t1, since it was spoiled\nwasted: #1 fries"
    expect chase("order t2 fries").contains("#3 fries  waiting")
  })
}

test "a spare that has just expired isn't counted again" {
  in_kitchen(() => {
    write_kitchen([:spare("t3", "fries", "1.done")])
    move_clock(10m)
    expect refusal("bin 1").ends_with("\nchase: #1 isn't finished food, so nothing was binned")
    expect chase("show") == "no open orders\nthrown away: 1 x fries"
  })
}

test "the oldest order gets the one spare that isn't spoiled too" {
  in_kitchen(() => {
    write_kitchen([
      :ordered("t1", "fries", "1.done"),
      :ordered("t2", "fries", "2.done"),
      :spare("t3", "fries", "3.done"),
      :spare("t3", "fries", "4.done"),
    ])

    expect chase("bin 3 2 1") == """
      binned   #1 fries  from t1, since it was spoiled
      binned   #2 fries  from t2, since it was spoiled
      binned   #3 fries  from t3, since it was spoiled
      reused   #4 fries  from t3, for t1
      ordered  #5 fries  for t2
      t1, revision 1: ready
        fries       ready
          #4 fries  done at fryer
      delay: none
      t2, revision 1: due in 3 min
        fries       not ready
          #5 fries  waiting at fryer
      delay: 3 min more
      wasted: #1 fries
      wasted: #2 fries
      wasted: #3 fries
      """
  })
}

test "food is made again as it was ordered, whatever the menu says and wherever it came from" {
  in_kitchen(() => {
    _ = chase("order t1 fries")
    _ = cook_all("fryer")
    write_file("menu.json", menu_json.replace("fryer", "wok"))
    _ = chase("order t2 fries")
    _ = chase("order t3 fries")
    expect chase("cancel t1").contains("reused    #1 fries  from t1, for t2")
    write_file("menu.json", menu_json.replace("fries", "chips").replace("180", "60"))
    expect chase("bin 1").ends_with("""
          #4 fries  waiting at wok
      delay: 3 min more
      delay for t3: 3 min more
      wasted: #1 fries
      """)
    expect cook_all("wok").starts_with("started #4 fries")
  })
}

test "whatever fails, food is binned whole or not at all" {
  in_kitchen(() => {
    write_kitchen([
      :ordered("t1", "fries", "1.done"),
      :ordered("t2", "salad", "2.done"),
      :spare("t3", "fries", "3.done"),
      :spare("t3", "salad", "4.done"),
    ])

    check_all_or_nothing("bin 1 2 4", reads: ["show"])
  })
}

test "whatever fails, spoiled food is wasted once, made again once and never served" {
  in_kitchen(() => {
    _ = chase("order t1 fries")
    _ = cook_all("fryer")
    _ = chase("order t2 fries+no-salt")
    first = simulate(() => run_command("bin 1"))
    power_loss()

    retry = run_command("bin 1")
    expect retry.exit_code == 0 or retry.stderr.contains("#1 isn't finished food")
    if first.exit_code == 0 { expect retry.exit_code == 1 }
    expect refusal("serve t1") == "chase: order t1 isn't ready"
    expect cook_all("fryer").lines().filter(row => row.starts_with("done"))
      == ["done #3 fries", "done #2 fries+no-salt"]
    expect chase("serve t1").contains("#3 fries  done")
    expect chase("show").ends_with("done at fryer\nthrown away: 1 x fries")
    expect read_file("stations/fryer/1.done") is none
  })
}
