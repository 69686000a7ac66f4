import ./samples { menu_json, sample_menu }

fn foods(dish: Str) -> Text {
  request = sample_menu().split(dish) catch e { return "{e}" }
  request.recipes.map(recipe => "{recipe.station}:{recipe.food.title()}").join(" ")
}

test "a modification goes to each component that takes it" {
  expect foods("burger") == "grill:patty larder:bun fryer:fries"
  expect foods("steak-frites+rare+no-salt") == "grill:steak+no-salt+rare fryer:fries+no-salt"
}

test "the order of modifications and their repeats don't matter" {
  expect sample_menu().split("steak-frites+rare+no-salt+rare")
    == sample_menu().split("steak-frites+no-salt+rare")
}

test "what the kitchen can't make is refused" {
  expect foods("soup") == "the menu has no soup"
  expect foods("") == `the menu has no ""`
  expect foods("burger+no-nuts") == "no part of burger takes the modification no-nuts"
  expect foods("burger+") == `no part of burger takes the modification ""`
  expect foods("steak-frites+rare+medium") == "one steak-frites can't be both medium and rare"
}

fn problem(from: Str, to: Str) -> Text {
  _ = parse(menu_json.replace(from, to)) catch e { return "{e}" }
  "none"
}

test "a mistake in the menu is named" {
  expect problem(`"fryer": `, `"oven": `) == "menu.json: fries needs the unknown station fryer"
  expect problem(`["salad"]`, `["soup"]`) == "menu.json: salad needs the unknown component soup"
  expect problem(`["salad"]`, "[]").contains("needs at least one component")
  expect problem("grill", "../grill").contains("has to be one word")
  expect problem(`"options"`, `"option"`).contains("option")
  expect problem("480", "-1").contains("seconds")
  expect problem(`"cooks": 2`, `"cooks": 0`).contains("cooks")
}

test "a name is one word that can't be taken for a path or an option" {
  for name in ["char grill", "a+b", "a/b", "bell\\u0007", ".hidden", "-x", ""] {
    expect problem("grill", name).contains("has to be one word")
  }
}

type Word = rare | medium | no_salt | no_nuts

// Written out from the example menu by hand.
test "however a dish is typed, each cook gets just the modifications for that component" (
  words: List<Word>,
) {
  typed = words.map(word => "+{word.name.replace("_", "-")}").join("")
  if words.has(:rare) and words.has(:medium) {
    expect foods("steak-salad{typed}") == "one steak-salad can't be both medium and rare"
    return
  }

  var steak = "steak"
  if words.has(:medium) { steak.add("+medium") }
  if words.has(:no_salt) { steak.add("+no-salt") }
  if words.has(:rare) { steak.add("+rare") }
  salad = if words.has(:no_nuts) { "salad+no-nuts" } else { "salad" }
  expect foods("steak-salad{typed}") == "grill:{steak} larder:{salad}"
}
