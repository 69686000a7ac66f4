// Tickets that have several files at their station, as when a backup is copied over the kitchen.
import server/scenarios { read_file, run_command, start_command, wait, write_file }
import ./scenes { chase, cook_all, in_kitchen }

with scenarios

// Returns what's in the ticket's file.
fn order_fries() -> Text {
  _ = chase("order t1 fries")
  read_file("stations/fryer/1.waiting") else panic("an order writes its tickets")
}

test "a restored ticket isn't started while its first cook has it" {
  in_kitchen(() => {
    backup = order_fries()
    first = start_command("station fryer --timer --until-idle")
    wait(1s)
    write_file("stations/fryer/1.waiting", backup)
    expect cook_all("fryer") == ""
    expect first.wait_for_exit(3m) == 0
    expect first.stdout() == "started #1 fries\ndone #1 fries\n"
  })
}

test "a restored ticket that was finished isn't cooked again, or called caught" {
  in_kitchen(() => {
    backup = order_fries()
    _ = cook_all("fryer")
    write_file("stations/fryer/1.waiting", backup)
    expect run_command("station fryer --until-idle", input: "\n\n").stdout
      == "press Enter for the next ticket\n"
    expect chase("cancel t1") == """
      too late  #1 fries  of t1, since fryer had started it
      t1: canceled
      wasted: #1 fries, unless an order wants it in time
      """
  })
}
