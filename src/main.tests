// These tests run the real main on a simulated machine.
import json
import server/scenarios {
  check_all_or_nothing, move_clock, read_file, remove_file, run_command, write_file,
}
import ./kitchens { write_kitchen }
import ./samples { menu_json }
import ./scenes { chase, cook_all, in_kitchen, refusal, start_one }

with scenarios

test "the menu lists each dish's components and modifications" {
  in_kitchen(() => {
    expect chase("menu") == """
      steak-frites  steak, fries       [+rare|medium|well-done] [+no-salt]
      steak-salad   steak, salad       [+rare|medium|well-done] [+no-salt] [+no-nuts]
      burger        patty, bun, fries  [+cheese] [+no-salt] [+gluten-free]
      fries         fries              [+no-salt]
      salad         salad              [+no-nuts]
      """
  })
}

test "the kitchen can be another folder" {
  in_kitchen(() => {
    dishes = chase("menu")
    remove_file("menu.json")
    write_file("east/menu.json", menu_json)
    expect chase("--kitchen east menu") == dishes
  })
}

test "a folder without a menu isn't a kitchen" {
  in_kitchen(() => {
    expect refusal("-k cellar menu") == `chase: "cellar/menu.json": no such file or folder`
  })
}

test "an order puts a ticket for each component on its station's rail" {
  in_kitchen(() => {
    expect chase("show") == "no open orders"
    expect chase("order t4 steak-frites+rare salad") == """
      t4, revision 1: due in 8 min
        steak-frites+rare  not ready
          #1 steak+rare    waiting at grill
          #2 fries         waiting at fryer
        salad              not ready
          #3 salad         waiting at larder
      """
    expect read_file("stations/grill/1.waiting")
      == `{"food":{"component":"steak","modifications":["rare"]},"station":"grill","seconds":480,"place":1}`
    expect chase("show t4") == chase("show")
  })
}

test "an order that's sent again isn't cooked twice" {
  in_kitchen(() => {
    status = chase("order t4 fries")
    expect chase("order t4 fries")
      == "nothing has changed, since the order has these dishes already\n{status}"
    expect refusal("order t4 salad") == "chase: order t4 is already open with other dishes"
    expect refusal("order t5 salad soup") == "chase: the menu has no soup"
    expect refusal("show t5") == "chase: there's no open order t5"
    expect chase("show") == status
  })
}

test "a ticket whose file was removed is ordered again" {
  in_kitchen(() => {
    _ = chase("order t4 fries")
    remove_file("stations/fryer/1.waiting")
    expect run_command("show").stderr == """
      meanwhile: lost     #1 fries  of t4, since its file is gone
      meanwhile: ordered  #2 fries  for t4

      """
    expect chase("show").contains("#2 fries  waiting")
  })
}

test "a book that's damaged or older than the tickets stops the terminals" {
  in_kitchen(() => {
    _ = chase("order t4 fries")
    write_file("book.json", "\{")
    expect refusal("order t5 salad").starts_with("chase: book.json: ")
    remove_file("book.json")
    expect refusal("order t5 salad") == "chase: book.json is older than ticket #1 at fryer"
  })
}

test "stations are tidied in turn, as far as the first ticket that the book is older than" {
  in_kitchen(() => {
    _ = chase("order t1 fries salad")
    _ = cook_all("larder")
    _ = chase("order t2 fries salad")
    _ = cook_all("fryer")
    _ = chase("serve t1")
    for name in ["fryer/1.done", "larder/2.done", "larder/6.done", "larder/7.draft"] {
      write_file("stations/{name}", "x")
    }

    expect refusal("show") == "chase: book.json is older than ticket #6 at larder"
    for name in ["fryer/1.done", "larder/2.done"] { expect read_file("stations/{name}") is none }
    for name in ["6.done", "7.draft"] { expect read_file("stations/larder/{name}") == "x" }
  })
}

test "a book that's valid JSON is still refused if it would share a portion, a number or a place" {
  in_kitchen(() => {
    _ = chase("order t1 fries")
    _ = chase("order t2 fries")
    _ = cook_all("fryer")
    whole = read_file("book.json") else panic("an order saves the book")
    for (damaged, reason) in [
      (whole.replace(`"number":2`, `"number":1`), "ticket #1 is there twice"),
      (whole.replace(`"next_ticket":3`, `"next_ticket":2`), "ticket #2 hasn't been issued yet"),
      (whole.replace(`"place":2`, `"place":1`), "place 1 is there twice"),
      (whole.replace(`"next_place":3`, `"next_place":2`), "place 2 hasn't been issued yet"),
      (whole.replace(`"next_ticket":3,`, ""), `"next_ticket": is needed`),
    ] {
      write_file("book.json", damaged)
      message = refusal("order t3 fries+no-salt")
      expect message.starts_with("chase: book.json: ") and message.contains(reason)
    }

    // The refusals removed nothing.
    write_file("book.json", whole)
    expect chase("serve t1").contains("#1 fries  done")
    expect chase("serve t2").contains("#2 fries  done")
  })
}

test "a book that has lost its orders is refused, and their tickets are kept" {
  in_kitchen(() => {
    _ = chase("order t1 fries")
    start_one("fryer")
    whole = read_file("book.json") else panic("an order saves the book")
    var damaged = json.parse(whole).tree()
    _ = damaged.remove("orders")
    write_file("book.json", damaged.json())
    expect refusal("show").starts_with(`chase: book.json: "orders"`)

    write_file("book.json", whole)
    expect chase("show").contains("#1 fries  cooking")
  })
}

test "a book that has no ticket numbers left is refused" {
  in_kitchen(() => {
    write_kitchen([], next_ticket: Int.max_value())
    expect refusal("order t2 fries") == "chase: book.json: 9223372036854775807 is too large a count"
  })
}

test "whichever number in the book is extreme, a command works or refuses the book untouched" {
  in_kitchen(() => {
    // The book gets an open order, some waste and a spare that's about to be binned.
    _ = chase("order t1 fries fries")
    _ = cook_all("fryer")
    move_clock(10m)
    _ = chase("amend t1 fries")
    _ = chase("amend t1 fries fries")
    _ = cook_all("fryer")
    _ = chase("amend t1 fries")
    move_clock(10m)

    whole = read_file("book.json") else panic("an order saves the book")
    var starts = List<Int>()
    for at in 1..whole.size {
      if whole[at - 1] == ':' and whole[at].is_digit() { starts.push(at) }
    }

    start = starts[each(0..starts.size)]
    end = whole.skip(start, ascii_set("0123456789"))
    damaged = "{whole[..start]}{each(Int.min_value(), Int.max_value())}{whole[end..]}"
    write_file("book.json", damaged)
    result = run_command(each("order t2 salad", "amend t1 salad"))
    if result.exit_code != 0 {
      expect result.exit_code == 1 and result.stderr.starts_with("chase: book.json")
      expect read_file("book.json") == damaged
    }
  })
}

test "a draft that a dead terminal left is never cooked, though its number goes to other food" {
  in_kitchen(() => {
    write_kitchen([:not_in_book("fries", "1.draft"), :not_in_book("fries", "2.draft")])
    expect cook_all("fryer") == ""

    _ = chase("order t4 fries+no-salt salad")
    expect cook_all("fryer") == "started #1 fries+no-salt\ndone #1 fries+no-salt"
    expect read_file("stations/fryer/2.draft") is none
  })
}

test "a file that only looks like a ticket's isn't cooked, counted as done or removed" {
  in_kitchen(() => {
    _ = chase("order t4 fries")
    strays = ["01.done", "+1.done", "1.done.bak", "02.waiting", "notes"]
    for name in strays { write_file("stations/fryer/{name}", "x") }
    expect refusal("serve t4") == "chase: order t4 isn't ready"
    expect cook_all("fryer") == "started #1 fries\ndone #1 fries"
    _ = chase("serve t4")
    for name in strays { expect read_file("stations/fryer/{name}") == "x" }
  })
}

test "whatever fails, an order is taken whole or not at all" {
  in_kitchen(() => check_all_or_nothing("order t4 steak-frites", reads: ["show"]))
}

test "an order is served once, and only when all of it is ready" {
  in_kitchen(() => {
    _ = chase("order t4 fries salad")
    _ = cook_all("fryer")
    expect refusal("serve t4") == "chase: order t4 isn't ready"

    _ = cook_all("larder")
    expect chase("serve t4") == """
      t4, revision 1: served
        fries       ready
          #1 fries  done at fryer
        salad       ready
          #2 salad  done at larder
      """
    expect refusal("serve t4") == "chase: there's no open order t4"
    expect read_file("stations/fryer/1.done") is none

    // The name is free again, but the tickets' numbers aren't.
    expect chase("order t4 fries").contains("#3 fries  waiting")
  })
}
