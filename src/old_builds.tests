// Kitchens that older builds left. The format is the point here, so each file is written out.
import server/scenarios { check_all_or_nothing, read_file, run_command, write_file }
import ./scenes { chase, cook_all, in_kitchen, refusal }

with scenarios

// An older build's ticket file has just its recipe, which is also what the book has.
table Recipe | json: Str {
  steak      | `{"food":{"component":"steak","modifications":["rare"]},"station":"grill","seconds":480}`
  fries      | `{"food":{"component":"fries","modifications":[]},"station":"fryer","seconds":180}`
}

// In the book, STEAK and FRIES stand for those recipes.
fn write_old_kitchen(book: Str, steaks: Str, fries: Str) {
  write_file(
    "book.json",
    book.replace("STEAK", Recipe.steak.json).replace("FRIES", Recipe.fries.json),
  )
  for name in steaks.words() { write_file("stations/grill/{name}", Recipe.steak.json) }
  for name in fries.words() { write_file("stations/fryer/{name}", Recipe.fries.json) }
}

test "a book in the first format is carried on with" {
  in_kitchen(() => {
    book = `
      {"next_ticket":7,
      "orders":[{"name":"t1","revision":3,"dishes":[{"title":"fries","parts":[
        {"recipe":FRIES,"ticket":{"number":1,"recipe":FRIES}}]}]}],
      "dropped":[{"order":"t1","ticket":{"number":3,"recipe":FRIES}}],
      "spares":[{"order":"t2","ticket":{"number":2,"recipe":FRIES}}],
      "waste":{"salad":2}}
      `
    write_old_kitchen(book, "", "1.done 2.done 3.waiting")

    result = run_command("show")
    expect result.stderr == "meanwhile: caught  #3 fries  withdrawn from t1 before cooking\n"
    expect result.stdout == """
      t1, revision 3: ready
        fries       ready
          #1 fries  done at fryer
      spare: #2 fries from t2, done at fryer
      thrown away: 2 x salad

      """
    expect chase("order t2 salad").contains("#7 salad")
  })
}

// The second format is from before there were places in line.
const three_steaks = `
  {"stet_version":2,"next_ticket":7,"dropped":[],"spares":[],"waste":{},"closed_revision":0,
  "orders":[
    {"name":"t1","revision":1,"dishes":[{"title":"steak-frites+rare","parts":[
      {"recipe":STEAK,"ticket":{"number":1,"recipe":STEAK}},
      {"recipe":FRIES,"ticket":{"number":2,"recipe":FRIES}}]}]},
    {"name":"t2","revision":1,"dishes":[{"title":"steak-frites+rare","parts":[
      {"recipe":STEAK,"ticket":{"number":3,"recipe":STEAK}},
      {"recipe":FRIES,"ticket":{"number":4,"recipe":FRIES}}]}]},
    {"name":"t3","revision":1,"dishes":[{"title":"steak-frites+rare","parts":[
      {"recipe":STEAK,"ticket":{"number":5,"recipe":STEAK}},
      {"recipe":FRIES,"ticket":{"number":6,"recipe":FRIES}}]}]}]}
  `

test "in an older build's kitchen, a guest keeps her place and the other tables are told" {
  in_kitchen(() => {
    write_old_kitchen(
      three_steaks,
      "1.waiting 3.waiting 5.waiting",
      "2.waiting 4.waiting 6.waiting",
    )
    expect chase("amend t1 steak-frites+medium") == """
      caught   #1 steak+rare    withdrawn from t1 before cooking
      ordered  #7 steak+medium  for t1
      t1, revision 2: due in 8 min
        steak-frites+medium  not ready
          #7 steak+medium    waiting at grill
          #2 fries           waiting at fryer
      delay: none
      wasted: nothing
      """
    expect run_command("station grill", input: "\n").stdout
      == "press Enter for the next ticket\nstarted #7 steak+medium\ntype 7 when it's done\n"
    expect chase("amend t1 steak-frites+well-done burger") == """
      too late  #7 steak+medium     of t1, since grill had started it
      ordered   #8 steak+well-done  for t1
      ordered   #9 patty            for t1
      ordered   #10 bun             for t1
      ordered   #11 fries           for t1
      t1, revision 3: due in 37 min
        steak-frites+well-done  not ready
          #8 steak+well-done    waiting at grill
          #2 fries              waiting at fryer
        burger                  not ready
          #9 patty              waiting at grill
          #10 bun               waiting at larder
          #11 fries             waiting at fryer
      delay: 29 min more
      delay for t2: 8 min more
      delay for t3: 8 min more
      wasted: #7 steak+medium, unless an order wants it in time
      """
    expect chase("amend t2 steak-frites+medium") == """
      caught  #3 steak+rare    withdrawn from t2 before cooking
      reused  #7 steak+medium  from t1, for t2
      t2, revision 2: due in 8 min
        steak-frites+medium  not ready
          #7 steak+medium    cooking at grill
          #4 fries           waiting at fryer
      delay: 16 min less
      delay for t1: 8 min less
      delay for t3: 8 min less
      wasted: nothing
      """
  })
}

test "in an older build's kitchen, added food joins the back, and binned food keeps its place" {
  in_kitchen(() => {
    write_old_kitchen(three_steaks, "1.done 3.waiting 5.waiting", "2.done 4.waiting 6.waiting")
    expect chase("add t1 fries")
      .starts_with("ordered  #7 fries  for t1\nt1, revision 2: due in 9 min")
    expect refusal("add t1 fries").contains("added already")
    expect chase("bin 2").contains("ordered  #8 fries  for t1")
    expect cook_all("fryer").lines().filter(row => row.starts_with("done"))
      == ["done #8 fries", "done #4 fries", "done #6 fries", "done #7 fries"]
  })
}

// The terminal died once it had saved the canceling of t2.
const half_canceled = `
  {"stet_version":2,"next_ticket":5,"waste":{"salad":2},"closed_revision":4,
  "orders":[{"name":"t1","revision":1,"dishes":[{"title":"fries","parts":[
    {"recipe":FRIES,"ticket":{"number":2,"recipe":FRIES}}]}]}],
  "dropped":[
    {"order":"t2","ticket":{"number":1,"recipe":FRIES}},
    {"order":"t2","ticket":{"number":4,"recipe":STEAK}}],
  "spares":[{"order":"t3","ticket":{"number":3,"recipe":STEAK}}]}
  `

test "the work that an older build's terminal left is finished, and its counts are kept" {
  in_kitchen(() => {
    write_old_kitchen(half_canceled, "3.done 4.waiting", "1.cooking 2.waiting")
    result = run_command("show")
    expect result.stderr == """
      meanwhile: too late  #1 fries       of t2, since fryer had started it
      meanwhile: caught    #4 steak+rare  withdrawn from t2 before cooking
      meanwhile: caught    #2 fries       withdrawn from t1 before cooking
      meanwhile: reused    #1 fries       from t2, for t1

      """
    expect result.stdout.ends_with(
      "spare: #3 steak+rare from t3, done at grill\nthrown away: 2 x salad\n"
    )
    expect chase("order t2 salad").starts_with("t2, revision 5")
  })
}

test "a command that refuses a moved ticket leaves an older build's book as it is" {
  in_kitchen(() => {
    write_old_kitchen(half_canceled, "1.cooking 3.done 4.waiting", "2.waiting")
    saved = read_file("book.json")
    expect refusal("show").contains("ticket #1 belongs at fryer, but its file is at grill")
    expect read_file("book.json") == saved
  })
}

test "whatever fails, an older build's kitchen is changed whole or not at all" {
  in_kitchen(() => {
    write_old_kitchen(three_steaks, "1.done 3.waiting 5.waiting", "2.done 4.waiting 6.waiting")
    check_all_or_nothing("bin 1 2", reads: ["show"])
  })
}

test "what a build with the third format added doesn't count" {
  in_kitchen(() => {
    _ = chase("order t1 salad")
    _ = chase("add t1 fries")
    saved = read_file("book.json") else panic("an order saves the book")
    expect saved.starts_with(`{"stet_version":4`)
    write_file(
      "book.json",
      saved.replace(`"stet_version":4`, `"stet_version":3`).replace(`,"additions":[["fries"]]`, ""),
    )
    expect chase("add t1 fries").starts_with("ordered  #3 fries  for t1\nt1, revision 3")
  })
}
