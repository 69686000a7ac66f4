// These tests run the real main on a simulated machine.
import server/scenarios { CommandResult, run_command }
import ./samples { menu_json }

with scenarios

fn in_kitchen(scene: fn()) {
  scenarios.run(main, autostart: false, files: [("menu.json", menu_json.utf8_lossy())], scene)
}

// Runs a command that has to succeed, and returns what it printed, without the last newline.
fn chase(arguments: Str) -> Text {
  result = run_command(arguments)
  expect (result.exit_code, result.stderr) == (0, "")
  result.stdout.trim_suffix("\n")
}

// Runs a command that has to be refused, and returns why.
fn refusal(arguments: Str) -> Text {
  result = run_command(arguments)
  expect (result.exit_code, result.stdout) == (1, "")
  result.stderr.trim()
}

test "the menu lists each dish's components and modifications" {
  in_kitchen(() => {
    expect chase("menu") == """
      steak-frites  steak, fries       [+rare|medium|well-done] [+no-salt]
      steak-salad   steak, salad       [+rare|medium|well-done] [+no-salt] [+no-nuts]
      burger        patty, bun, fries  [+cheese] [+no-salt] [+gluten-free]
      fries         fries              [+no-salt]
      salad         salad              [+no-nuts]
      """
  })
}

test "a folder without a menu isn't a kitchen" {
  in_kitchen(() => {
    expect refusal("-k cellar menu") == `chase: "cellar/menu.json": no such file or folder`
  })
}
