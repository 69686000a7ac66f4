// Food that was left unfinished for too long.
import server/scenarios { move_clock, run_command }
import ./scenes { chase, cook_all, in_kitchen, start_one }

with scenarios

const binned = "meanwhile: binned  #1 fries  from t1, since it's too old to reuse\n"

test "last night's fries are binned, even if a cook has just finished them" {
  in_kitchen(() => {
    _ = chase("order t1 fries")
    start_one("fryer")
    _ = chase("cancel t1")
    move_clock(12h)
    if each(false, true) {
      expect cook_all("fryer") == "took over #1 fries\ndone #1 fries"
    }

    result = run_command("order t2 fries")
    expect (result.exit_code, result.stderr) == (0, binned)
    expect result.stdout == """
      t2, revision 2: due in 3 min
        fries       not ready
          #2 fries  waiting at fryer

      """
    expect cook_all("fryer") == "started #2 fries\ndone #2 fries"
    expect chase("show").ends_with("#2 fries  done at fryer\nthrown away: 1 x fries")
  })
}
