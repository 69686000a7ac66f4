import ./samples { menu_json, sample_menu }

fn foods(dish: Str) -> Text {
  request = sample_menu().split(dish) catch e { return "{e}" }
  request.recipes.map(recipe => "{recipe.station}:{recipe.food.title()}").join(" ")
}

test "a modification goes to each component that takes it" {
  expect foods("burger") == "grill:patty larder:bun fryer:fries"
  expect foods("steak-frites+rare+no-salt") == "grill:steak+no-salt+rare fryer:fries+no-salt"
}

test "the order of modifications and their repeats don't matter" {
  expect sample_menu().split("steak-frites+rare+no-salt+rare")
    == sample_menu().split("steak-frites+no-salt+rare")
}

test "what the kitchen can't make is refused" {
  expect foods("soup") == "the menu has no soup"
  expect foods("") == `the menu has no ""`
  expect foods("burger+no-nuts") == "no part of burger takes the modification no-nuts"
  expect foods("burger+") == `no part of burger takes the modification ""`
  expect foods("steak-frites+rare+medium") == "one steak-frites can't be both medium and rare"
}

fn problem(from: Str, to: Str) -> Text {
  _ = parse(menu_json.replace(from, to)) catch e { return "{e}" }
  "none"
}

test "a mistake in the menu is named" {
  expect problem(`"fryer": `, `"oven": `) == "menu.json: fries needs the unknown station fryer"
  expect problem(`["salad"]`, `["soup"]`) == "menu.json: salad needs the unknown component soup"
  expect problem(`["salad"]`, "[]").contains("needs at least one component")
  expect problem("grill", "../grill").contains("has to be one word")
  expect problem(`"options"`, `"option"`).contains("option")
  expect problem("480", "-1").contains("seconds")
  expect problem(`"cooks": 2`, `"cooks": 0`).contains("cooks")
}
