// Amendments, as a waiter sees them.
import server/scenarios { move_clock, remove_file, run_command, start_command, wait, write_file }
import ./kitchens { abandon_kitchens, write_kitchen }
import ./menu
import ./samples { menu_json }
import ./scenes { chase, cook_all, in_kitchen, refusal, start_one }

with scenarios

test "an amendment catches what's waiting, keeps what still fits and orders the rest" {
  in_kitchen(() => {
    _ = chase("order t4 steak-frites+rare salad")
    start_one("grill")
    expect chase("amend t4 steak-frites+medium") == """
      too late  #1 steak+rare    of t4, since grill had started it
      caught    #3 salad         withdrawn from t4 before cooking
      ordered   #4 steak+medium  for t4
      t4, revision 2: due in 16 min
        steak-frites+medium  not ready
          #4 steak+medium    waiting at grill
          #2 fries           waiting at fryer
      delay: 8 min more
      wasted: #1 steak+rare, unless an order wants it in time
      """
    expect cook_all("larder") == ""
    expect chase("show").ends_with("spare: #1 steak+rare from t4, cooking at grill")
  })
}

test "a ready dish stops being ready when it's amended, until its new food is done" {
  in_kitchen(() => {
    _ = chase("order t4 salad")
    _ = cook_all("larder")
    _ = chase("amend t4 salad+no-nuts")
    expect refusal("serve t4") == "chase: order t4 isn't ready"
    expect cook_all("larder") == "started #2 salad+no-nuts\ndone #2 salad+no-nuts"
    expect chase("serve t4").contains("#2 salad+no-nuts  done")
  })
}

test "of two portions, the order keeps the one that's further along" {
  in_kitchen(() => {
    _ = chase("order t4 fries fries")
    start_one("fryer")
    answer = chase("amend t4 fries")
    expect answer.starts_with("caught  #2 fries")
      and answer.ends_with("delay: 3 min less\nwasted: nothing")
  })
}

test "canceling chases every ticket" {
  in_kitchen(() => {
    _ = chase("order t4 steak-frites")
    _ = cook_all("fryer")
    expect chase("cancel t4") == """
      caught    #1 steak  withdrawn from t4 before cooking
      too late  #2 fries  of t4, since fryer had started it
      t4: canceled
      wasted: #2 fries, unless an order wants it in time
      """
    expect chase("show") == "no open orders\nspare: #2 fries from t4, done at fryer"
    expect refusal("cancel t4") == "chase: there's no open order t4"
    expect refusal("amend t4 fries") == "chase: there's no open order t4"
  })
}

test "an amendment can be repeated, and needn't overwrite one that its waiter hasn't seen" {
  in_kitchen(() => {
    _ = chase("order t4 fries")
    _ = chase("amend t4 salad --revision 1")
    expect chase("amend t4 salad --revision 1").starts_with("nothing has changed")
    expect refusal("amend t4 burger --revision 1")
      == "chase: order t4 is at revision 2, so look at it again"
    expect refusal("amend t4 salad+cheese")
      == "chase: no part of salad takes the modification cheese"
    expect run_command("amend t4").exit_code == 2
    expect chase("show").starts_with("t4, revision 2")
  })
}

test "a revision that the order hasn't reached is refused too" {
  in_kitchen(() => {
    _ = chase("order t3 fries")
    expect refusal("amend t3 salad --revision 2")
      == "chase: order t3 is at revision 1, so look at it again"
  })
}

test "a closed order's revision doesn't fit the next order of that name" {
  in_kitchen(() => {
    expect chase("order t4 salad").starts_with("t4, revision 1")
    _ = cook_all("larder")
    _ = chase(each("cancel t4", "serve t4"))
    _ = chase("order t4 salad+no-nuts")
    expect refusal("amend t4 salad fries --revision 1")
      == "chase: order t4 is at revision 2, so look at it again"
  })
}

const menu_without_steak = """
  \{"spare_seconds": 600,
  "stations": \{"grill": \{"cooks": 1}, "fryer": \{"cooks": 1}, "larder": \{"cooks": 2}},
  "components": \{
    "fries": \{"station": "fryer", "seconds": 180, "options": [["no-salt"]]},
    "bun": \{"station": "larder", "seconds": 30, "options": [["gluten-free"]]},
    "salad": \{"station": "larder", "seconds": 120, "options": [["no-nuts"]]}},
  "dishes": \{"fries": ["fries"], "salad": ["salad"]}}
  """

test "a guest keeps a dish that has left the menu, but can't have another" {
  in_kitchen(() => {
    _ = chase("order t1 steak-frites+rare+no-salt")
    write_file("menu.json", menu_without_steak)
    status = """
      t1, revision 2: due in 8 min
        steak-frites+no-salt+rare  not ready
          #1 steak+no-salt+rare    waiting at grill
          #2 fries+no-salt         waiting at fryer
        salad                      not ready
          #3 salad                 waiting at larder
      """
    expect chase("amend t1 steak-frites+rare+no-salt salad")
      == "ordered  #3 salad  for t1\n{status}\ndelay: none\nwasted: nothing"
    for refused in [
      "amend t1 steak-frites+rare+no-salt steak-frites+rare+no-salt salad",
      "amend t1 steak-frites+medium+no-salt salad",
      "order t2 steak-frites+rare+no-salt",
    ] {
      expect refusal(refused) == "chase: the menu has no steak-frites"
    }

    // A salad now comes with a bun, which only the second one gets.
    write_file("menu.json", menu_without_steak.replace(`["salad"]`, `["salad", "bun"]`))
    expect chase("order t1 steak-frites+no-salt+rare salad")
      == "nothing has changed, since the order has these dishes already\n{status}"
    expect chase("amend t1 salad steak-frites+no-salt+rare salad") == """
      ordered  #4 salad  for t1
      ordered  #5 bun    for t1
      t1, revision 3: due in 8 min
        salad                      not ready
          #3 salad                 waiting at larder
        steak-frites+no-salt+rare  not ready
          #1 steak+no-salt+rare    waiting at grill
          #2 fries+no-salt         waiting at fryer
        salad                      not ready
          #4 salad                 waiting at larder
          #5 bun                   waiting at larder
      delay: none
      wasted: nothing
      """
  })
}

test "a burger keeps its fries once the menu's burgers have none" {
  in_kitchen(() => {
    _ = chase("order t1 burger")
    write_file("menu.json", menu_json.replace(`"bun", "fries"]`, `"bun"]`))
    answer = chase("amend t1 burger salad")
    expect answer.starts_with("ordered  #4 salad  for t1\nt1, revision 2")
    expect answer.contains("#3 fries  waiting at fryer")
  })
}

// Each edition is the example menu with one edit.
table Edition     | from: Str                    | to: Str {
  unedited        | "burger"                     | "burger"
  no_burger       | `"burger"`                   | `"slider"`
  no_fries        | `"bun", "fries"]`            | `"bun"]`
  side_salad      | `"bun", "fries"]`            | `"bun", "fries", "salad"]`
  no_cheese       | `["cheese"], `               | ""
  cheese_is_salty | `["cheese"], ["no-salt"]`    | `["cheese", "no-salt"]`
  salted_fries    | `, "options": [["no-salt"]]` | ""
  moved           | "fryer"                      | "wok"
}

// Those with the same title are the same dish.
table Wish | words: Str                     | title: Str {
  plain    | "burger"                       | "burger"
  cheese   | "burger+cheese"                | "burger+cheese"
  both     | "burger+cheese+no-salt"        | "burger+cheese+no-salt"
  reworded | "burger+no-salt+cheese+cheese" | "burger+cheese+no-salt"
  side     | "fries+no-salt"                | "fries+no-salt"
}

type Wishes = List<Wish> where 1 <= it.size <= 4
type Rounds = List<(Edition, Wishes)> where it.size <= 5

// Returns each dish of t1 as its title, followed by its foods.
fn dishes_on_board() -> List<List<Text>> {
  var dishes = List<List<Text>>()
  for line in run_command("show t1").stdout.lines().filter(row => row.starts_with("  ")) {
    words = line.words().list()
    if words[0].starts_with("#") {
      dishes[dishes.size - 1].push(words[1])
    } else {
      dishes.push([words[0]])
    }
  }

  dishes
}

// Returns what a guest who has these dishes should end up with, or none if she should be refused.
fn dishes_due(had: [List<Text>], wishes: Wishes, today: Menu) -> List<List<Text>>? {
  var unpaired = copy had, due = List<List<Text>>()
  for wish in wishes {
    if unpaired.find_where(dish => dish[0] == wish.title) is some(at) {
      due.push(unpaired.remove(at))
    } else {
      request = today.split(wish.words) catch _ { return none }
      due.push([request.title] + request.recipes.map(recipe => recipe.food.title()))
    }
  }

  due
}

test "however the menu is edited, ordered dishes stay as they were and others follow it" (
  rounds: Rounds,
) {
  set_time_limit(120s)
  in_kitchen(() => {
    var had = List<List<Text>>()
    for (edition, wishes) in rounds {
      edited = menu_json.replace(edition.from, edition.to)
      write_file("menu.json", edited)
      if not had.is_empty() {
        own = had.map(dish => copy dish[0]).join(" ")
        for verb in ["order", "amend"] {
          expect chase("{verb} t1 {own}").starts_with("nothing has changed")
        }
      }

      verb = if had.is_empty() { "order" } else { "amend" }
      result = run_command("{verb} t1 {wishes.map(wish => wish.words).join(" ")}")
      due = dishes_due(had, wishes, menu.parse(edited))
      expect result.exit_code == if due is none { 1 } else { 0 }
      if due is some(dishes) { had = dishes }
      expect dishes_on_board() == had
    }
  })
}

test "finished food goes to the oldest order that wants exactly the same" {
  in_kitchen(() => {
    _ = chase("order t1 steak-frites+rare+no-salt")
    _ = cook_all("grill")
    _ = chase("order t2 steak-frites+rare")
    _ = chase("order t3 steak-salad+no-salt+rare+no-nuts")
    _ = chase("order t4 steak-frites+rare+no-salt")
    expect chase("amend t1 fries+no-salt") == """
      too late  #1 steak+no-salt+rare  of t1, since grill had started it
      caught    #5 steak+no-salt+rare  withdrawn from t3 before cooking
      reused    #1 steak+no-salt+rare  from t1, for t3
      t1, revision 2: due in 3 min
        fries+no-salt       not ready
          #2 fries+no-salt  waiting at fryer
      delay: none
      delay for t3: 14 min less
      delay for t4: 8 min less
      wasted: nothing
      """
    expect cook_all("grill").lines().filter(line => line.starts_with("done"))
      == ["done #3 steak+rare", "done #7 steak+no-salt+rare"]
  })
}

test "a spare waits for an exact match, and is given out once" {
  in_kitchen(() => {
    _ = chase("order t1 fries+no-salt")
    _ = cook_all("fryer")
    _ = chase("cancel t1")
    expect chase("order t2 fries").starts_with("t2, revision 2: due in 3 min")
    expect chase("order t3 fries+no-salt")
      .starts_with("reused  #1 fries+no-salt  from t1, for t3\nt3, revision 2: ready")
    expect chase("order t4 fries+no-salt").contains("#3 fries+no-salt  waiting")
  })
}

test "a guest who changes her mind back gets the steak that's on the grill" {
  in_kitchen(() => {
    _ = chase("order t4 steak-frites+rare")
    start_one("grill")
    _ = chase("amend t4 steak-frites+medium")
    expect chase("amend t4 steak-frites+rare").starts_with("""
      caught  #3 steak+medium  withdrawn from t4 before cooking
      reused  #1 steak+rare    from t4, for t4
      """)
    expect not chase("show").contains("spare")
  })
}

test "a spare that's too old is binned and counted, and never reused" {
  in_kitchen(() => {
    _ = chase("order t1 fries")
    _ = cook_all("fryer")
    _ = chase("cancel t1")
    move_clock(595s)
    expect chase("show").contains("spare: #1 fries")

    move_clock(5s)
    result = run_command("order t2 fries")
    expect result.stderr == "meanwhile: binned  #1 fries  from t1, since it's too old to reuse\n"
    expect result.stdout.contains("#2 fries  waiting")
    expect chase("show").ends_with("\nthrown away: 1 x fries")
  })
}

test "food that's already too old when it's dropped is wasted at once" {
  in_kitchen(() => {
    _ = chase("order t1 fries")
    _ = cook_all("fryer")
    _ = chase("order t2 fries")
    move_clock(1h)
    expect chase("cancel t1").ends_with("t1: canceled\nwasted: #1 fries")
    expect chase("show t2").contains("#2 fries  waiting")
  })
}

test "a spare whose file was removed is counted as waste, and never reused" {
  in_kitchen(() => {
    _ = chase("order t1 fries")
    _ = cook_all("fryer")
    _ = chase("cancel t1")
    remove_file("stations/fryer/1.done")
    result = run_command("order t2 fries")
    expect result.stderr == "meanwhile: lost  #1 fries  of t1, since its file is gone\n"
    expect result.stdout.contains("#2 fries  waiting")
    expect chase("show").ends_with("\nthrown away: 1 x fries")
  })
}

test "a command says that it has passed on the fries of an order that a dead terminal canceled" {
  in_kitchen(() => {
    write_kitchen([:dropped("t1", "fries", "1.cooking"), :ordered("t2", "fries", "2.waiting")])
    result = run_command("show")
    expect result.exit_code == 0
    expect result.stdout == """
      t2, revision 1: due in 3 min
        fries       not ready
          #1 fries  cooking at fryer

      """
    expect result.stderr == """
      meanwhile: too late  #1 fries  of t1, since fryer had started it
      meanwhile: caught    #2 fries  withdrawn from t2 before cooking
      meanwhile: reused    #1 fries  from t1, for t2

      """
  })
}

test "every command reports each kind of thing that it finishes for an earlier one, once" {
  in_kitchen(() => {
    abandon_kitchens(["."])
    result = run_command(
      each("show", "order t4 burger", "amend t1 burger", "add t1 burger", "cancel t1", "serve t1")
    )
    expect result.stderr.starts_with("""
      meanwhile: lost      #9 salad   of t1, since its file is gone
      meanwhile: caught    #5 fries   withdrawn from t2 before cooking
      meanwhile: caught    #6 fries   withdrawn from t2 before cooking
      meanwhile: too late  #7 fries   of t2, since fryer had started it
      meanwhile: binned    #8 salad   from t3, since it's too old to reuse
      meanwhile: caught    #3 fries   withdrawn from t1 before cooking
      meanwhile: reused    #7 fries   from t2, for t1
      meanwhile: ordered   #11 salad  for t1

      """)
    expect result.stderr.count("meanwhile:") == 8
    _ = chase("show")
  })
}

type MenuDish = steak_frites | burger | fries | salad
type Dishes = List<MenuDish> where 1 <= it.size <= 3

fn typed(dishes: Dishes) -> Text { dishes.map(dish => dish.name.replace("_", "-")).join(" ") }

// The cooks are the model here, so it also checks that the forecast and the stations agree on
// which ticket comes next.
test "an amended order is ready in the very minute that its waiter was told" (
  ahead: Dishes,
  first: Dishes,
  second: Dishes,
  half_minutes: u8,
) {
  set_time_limit(120s)
  in_kitchen(() => {
    _ = chase("order t1 {typed(ahead)}")
    _ = chase("order t2 {typed(first)}")
    _cooks = ["grill", "fryer", "larder", "larder"].map(at => start_command("station {at} --timer"))

    // The menu's times are in half minutes, so the extra seconds keep clear of every finish.
    wait(30s * (Int(half_minutes) % 16) + 10s)
    answer = chase("amend t2 {typed(second)}")
    (_, due) = answer.cut_text(": due in ")
    if due is some(rest) {
      minutes = rest.cut(' ').0.to_int() else panic("it's a number of minutes")
      wait(1m * (minutes - 1))
      expect refusal("serve t2").ends_with("chase: order t2 isn't ready")
      wait(1m + 5s)
    }

    // Either `serve` may first say that it has binned a spare.
    expect run_command("serve t2").stdout.contains(": served")
  })
}
