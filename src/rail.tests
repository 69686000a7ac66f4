// What housekeeping in the kitchen's folder does to the food.
import file_details
import server/scenarios { main_host, run_command, wait, write_file }
import ./samples { menu_json }
import ./scenes { chase, cook_all, in_kitchen, start_one }

with scenarios

test "a chmod doesn't make a stale spare fresh" {
  in_kitchen(() => {
    write_file("menu.json", menu_json.replace("600", "2"))
    _ = chase("order t1 fries")
    _ = cook_all("fryer")
    _ = chase("cancel t1")
    wait(4s)
    main_host().run_function(() => file_details.chmod("stations/fryer/1.done", 0o664))
    result = run_command("order t2 fries")
    expect result.stderr == "meanwhile: binned  #1 fries  from t1, since it's too old to reuse\n"
    expect result.stdout.contains("#2 fries  waiting")
  })
}

test "a chmod doesn't start a steak's time again" {
  in_kitchen(() => {
    _ = chase("order t1 steak-frites")
    wait(5m)
    start_one("grill")
    wait(61s)
    main_host().run_function(() => file_details.chmod("stations/grill/1.cooking", 0o664))
    expect chase("show").starts_with("t1, revision 1: due in 7 min")
  })
}
