// Adding dishes to an open order.
import server/scenarios { check_all_or_nothing, power_loss, read_file, run_command, write_file }
import ./samples { menu_json }
import ./scenes { chase, cook_all, in_kitchen, refusal, revision_of }

with scenarios

test "added dishes go at the end of the order in one revision, and join the back of the lines" {
  in_kitchen(() => {
    _ = chase("order t1 steak-frites+rare")
    _ = chase("order t2 burger")
    expect chase("add t1 salad burger+cheese") == """
      ordered  #6 salad         for t1
      ordered  #7 patty+cheese  for t1
      ordered  #8 bun           for t1
      ordered  #9 fries         for t1
      t1, revision 2: due in 18 min
        steak-frites+rare  not ready
          #1 steak+rare    waiting at grill
          #2 fries         waiting at fryer
        salad              not ready
          #6 salad         waiting at larder
        burger+cheese      not ready
          #7 patty+cheese  waiting at grill
          #8 bun           waiting at larder
          #9 fries         waiting at fryer
      delay: 10 min more
      wasted: nothing
      """
    cook = run_command("station grill --until-idle", input: "\n1\n\n3\n\n7\n\n")
    expect cook.exit_code == 0
    expect cook.stdout.lines().filter(row => row.starts_with("done"))
      == ["done #1 steak+rare", "done #3 patty", "done #7 patty+cheese"]
  })
}

test "an added dish gets a matching spare" {
  in_kitchen(() => {
    _ = chase("order t1 salad")
    _ = chase("order t3 steak-frites+rare")
    _ = cook_all("grill")
    _ = chase("cancel t3")
    expect chase("add t1 steak-salad+rare") == """
      reused   #2 steak+rare  from t3, for t1
      ordered  #4 salad       for t1
      t1, revision 2: due in 2 min
        salad             not ready
          #1 salad        waiting at larder
        steak-salad+rare  not ready
          #2 steak+rare   done at grill
          #4 salad        waiting at larder
      delay: none
      wasted: nothing
      """
  })
}

test "a ready order waits for a second guest's fries, and a third's" {
  in_kitchen(() => {
    _ = chase("order t1 fries salad")
    for station in ["fryer", "larder"] { _ = cook_all(station) }
    expect chase("add t1 fries") == """
      ordered  #3 fries  for t1
      t1, revision 2: due in 3 min
        fries       ready
          #1 fries  done at fryer
        salad       ready
          #2 salad  done at larder
        fries       not ready
          #3 fries  waiting at fryer
      delay: 3 min more
      wasted: nothing
      """
    expect refusal("serve t1") == "chase: order t1 isn't ready"
    expect chase("add t1 fries --revision 2")
      .starts_with("ordered  #4 fries  for t1\nt1, revision 3")
    _ = cook_all("fryer")
    expect chase("serve t1").count("done at fryer") == 3
  })
}

test "ordered dishes stay as they were, added ones go by today's menu, and a refusal adds none" {
  in_kitchen(() => {
    _ = chase("order t1 burger steak-frites+rare")
    write_file(
      "menu.json",
      menu_json
        .replace(`"bun", "fries"]`, `"bun"]`)
        .replace(`"steak-frites": ["steak", "fries"],`, ""),
    )

    expect chase("add t1 burger --revision 1") == """
      ordered  #6 patty  for t1
      ordered  #7 bun    for t1
      t1, revision 2: due in 18 min
        burger             not ready
          #1 patty         waiting at grill
          #2 bun           waiting at larder
          #3 fries         waiting at fryer
        steak-frites+rare  not ready
          #4 steak+rare    waiting at grill
          #5 fries         waiting at fryer
        burger             not ready
          #6 patty         waiting at grill
          #7 bun           waiting at larder
      delay: 5 min more
      wasted: nothing
      """

    saved = read_file("book.json")
    for (words, reason) in [
      ("add t1 salad steak-frites+rare", "the menu has no steak-frites"),
      ("add t1 fries salad+cheese", "no part of salad takes the modification cheese"),
      ("add t1 salad --revision 1", "order t1 is at revision 2, so look at it again"),
      ("add t1 burger --revision 1", "order t1 is at revision 2, so look at it again"),
      ("add t1 salad --revision 3", "order t1 is at revision 2, so look at it again"),
      ("add t9 salad", "there's no open order t9"),
    ] {
      expect refusal(words) == "chase: {reason}"
    }

    for words in ["add", "add t1", "add t1 --revision 2"] {
      expect run_command(words).exit_code == 2
    }

    expect read_file("book.json") == saved
  })
}

test "the help lists add" {
  in_kitchen(() => { expect chase("--help").contains("\n  add NAME DISHES...") })
}

test "whatever fails, dishes are added all or none" {
  in_kitchen(() => {
    _ = chase("order t1 fries")
    check_all_or_nothing("add t1 fries salad --revision 1", reads: ["show"])
  })
}

fn added_already(revision: Int) -> Text {
  "chase: these dishes were added already to order t1, and --revision {revision} adds them again"
}

test "typing an add again is refused, and says how to add the dishes once more" {
  in_kitchen(() => {
    _ = chase("order t1 fries")
    expect chase("add t1 fries salad+no-nuts").contains("t1, revision 2: due in 6 min")
    saved = read_file("book.json")
    expect refusal("add t1 salad+no-nuts fries") == added_already(2)
    expect read_file("book.json") == saved
    expect chase("add t1 fries salad+no-nuts --revision 2").starts_with("""
      ordered  #4 fries          for t1
      ordered  #5 salad+no-nuts  for t1
      t1, revision 3: due in 9 min
      """)
  })
}

test "whatever fails, a waiter who tries an add again gets its dish cooked once" {
  set_time_limit(120s)
  in_kitchen(() => {
    _ = chase("order t1 salad")
    has_added = each(false, true)
    if has_added { _ = chase("add t1 fries+no-salt") }

    seen = revision_of("t1")
    (plain, with_revision) = ("add t1 fries", "add t1 fries --revision {seen}")
    (words, words_again, reason) = each(
      (plain, plain, added_already(seen + 1)),
      (with_revision, plain, added_already(seen + 1)),
      (plain, with_revision, "chase: order t1 is at revision {seen + 1}, so look at it again"),
    )

    first = simulate(() => run_command(words))
    power_loss()

    is_unsure = first.stderr.contains("may have been accepted")
    if is_unsure { expect first.stderr.contains("so run the command again: ") }

    // Any other failure has added nothing, so it isn't taken for a repeat.
    is_done = first.exit_code == 0 or first.stderr.contains("was carried out")
    if first.exit_code == 1 and not is_unsure and not is_done {
      _ = chase(plain)
    } else {
      retry = run_command(words_again)
      if is_done or retry.exit_code != 0 {
        expect retry.exit_code == 1 and retry.stderr.trim().ends_with(reason)
      }
    }

    foods = if has_added { ["#2 fries+no-salt", "#3 fries"][..] } else { ["#2 fries"][..] }
    expect cook_all("fryer") == foods.map(food => "started {food}\ndone {food}").join("\n")
  })
}

// Those of one kind are just the same dishes.
table Extra | words: Str                           | kind: Int {
  fries     | "fries"                              | 1
  two_fries | "fries fries"                        | 2
  unsalted  | "fries+no-salt"                      | 3
  meal      | "burger+cheese+no-salt fries"        | 4
  reworded  | "fries burger+no-salt+cheese+cheese" | 4
}

type Step = add(Extra) | insist(Extra) | amend(Extra) | reopen(Extra) | add_elsewhere(Extra)
type Steps = List<Step> where it.size <= 8

test "a plain add is refused just if an add has given this very order the same dishes" (
  steps: Steps,
) {
  set_time_limit(120s)
  in_kitchen(() => {
    for name in ["t1", "t2"] { _ = chase("order {name} fries") }
    var added = Set<Int>()
    for step in steps + Extra.all.map(extra => Step.add(extra)) {
      revision = revision_of("t1")
      match step {
        :add(extra) => if added.add(extra.kind) {
          _ = chase("add t1 {extra.words}")
        } else {
          saved = read_file("book.json")
          expect refusal("add t1 {extra.words}") == added_already(revision)
          expect read_file("book.json") == saved
        }
        :insist(extra) => {
          _ = chase("add t1 {extra.words} --revision {revision}")
          added.add(extra.kind)
        }
        :amend(extra) => _ = chase("amend t1 {extra.words}")
        :reopen(extra) => {
          _ = chase("cancel t1")
          _ = chase("order t1 {extra.words}")
          added = Set()
        }
        :add_elsewhere(extra) => _ = chase("add t2 {extra.words} --revision {revision_of("t2")}")
      }
    }
  })
}

test "a waiter who tries again is told that her dish was added, whatever the menu says now" {
  in_kitchen(() => {
    _ = chase("order t1 salad")
    _ = chase("add t1 burger")
    (from, to) = each((`"bun", "fries"]`, `"bun"]`), ("burger", "slider"))
    write_file("menu.json", menu_json.replace(from, to))
    expect refusal("add t1 burger") == added_already(2)
  })
}
