// The kitchen's menu.json, which says how each dish is split into components.
import error
import io
import json { Json }
import system
import ./food { Food, Name, Recipe, Request, Seconds }

pub type Menu {
  spare_seconds: Seconds,
  pub readonly stations: Map<Name, Station>,
  components: Map<Name, Component>,
  pub readonly dishes: Map<Name, Components>,
}

Menu is Json

pub data Station { cooks: Cooks }
pub type Cooks = Int where it >= 1
pub type Components = List<Name> where it.size > 0, "needs at least one component"

// Each list in `options` has modifications that rule each other out, such as rare and well-done.
data Component { station: Name, seconds: Seconds, options: List<List<Name>> = [] }

fn Component.takes(self, modification: Str) -> Bool {
  claim result == is_listed(self, modification)

  @options.any(choices => choices.any(choice => choice == modification))
}

pub fn load(kitchen: Path) -> Menu { parse(io.read("{kitchen}/menu.json")) }

pub fn parse(text: [u8]) -> Menu {
  menu = json.decode_strict<Menu>(text) catch e { fail error.other("menu.json: {e}") }
  for name, component in menu.components {
    if not menu.stations.has(component.station) {
      fail error.other("menu.json: {name} needs the unknown station {component.station}")
    }
  }

  for dish, components in menu.dishes {
    if components.first_where(name => not menu.components.has(name)) is some(unknown) {
      fail error.other("menu.json: {dish} needs the unknown component {unknown}")
    }
  }

  menu
}

// How long after it's finished a spare may still be reused.
pub fn Menu.spare_life(self) -> Duration { Duration.from_seconds(@spare_seconds) }

fn Menu.component(self, name: Str) -> read Component {
  @components.get(name) else panic("parse checks that a dish's components exist")
}

// Returns a dish's groups of modifications, of which a guest can have one from each.
pub fn Menu.options(self, components: [Name]) -> List<List<Name>> {
  claim every choices in result { has_group(self, components, choices) }
  claim every name in components {
    @components.get(name) is some(listed)
      and every choices in listed.options { result.has(choices) }
  }

  var groups = List<List<Name>>()
  for name in components {
    for choices in @component(name).options { groups.push_unique(choices) }
  }

  groups
}

// Splits a dish such as steak-frites+rare+no-salt. A modification goes to every component that
// takes it. One that none takes is refused, so that an allergy is never silently dropped.
pub fn Menu.split(self, text: Str) -> Request {
  spec typed = text.parts('+')
  claim if succeeds {
    @dishes.get(typed[0]) is some(names)
      and result.recipes.size == names.size
      and every i in 0..names.size { is_recipe_for(self, names[i], typed[1..], result.recipes[i]) }
  }

  claim if succeeds { result.title == food.dish_title(text) }

  // Whatever the guest said reaches a cook.
  claim if succeeds {
    every word in typed[1..] {
      any recipe in result.recipes { has_word(recipe.food.modifications, word) }
    }
  }

  // No cook is asked for two things that rule each other out.
  claim if succeeds {
    every recipe in result.recipes {
      @components.get(recipe.food.component) is some(listed)
        and every choices in listed.options { count_from(choices, recipe.food.modifications) <= 1 }
    }
  }

  // The only other reason to refuse a dish is a clash.
  claim if fails {
    check_clashes failed _
      or not (@dishes.get(typed[0]) is some(names)
        and every word in typed[1..] { is_offered(self, names, word) })
  }

  words = text.split('+').list()
  dish = words[0]
  components = @dishes.get(dish) else fail error.other("the menu has no {dish}")
  modifications = @modifications(dish, components, words[1..])
  check_clashes(dish, @options(components), modifications)
  Request {
    title: food.dish_title(text),
    recipes: components.map(name => @recipe(name, modifications)),
  }
}

// Returns the words in order, without repeats.
fn Menu.modifications(self, dish: Str, components: [Name], words: [Str]) -> List<Name> {
  claim succeeds == every word in words { is_offered(self, components, word) }
  claim if succeeds { result.is_sorted() and result.all_distinct(name => name) }
  claim if succeeds {
    every word in words { has_word(result, word) }
  }

  claim if succeeds {
    every name in result {
      any word in words { word == name }
    }
  }

  var modifications = List<Name>()
  for at, word in words {
    invariant every done in words[..at] {
      is_offered(self, components, done) and has_word(modifications, done)
    }

    invariant every name in modifications {
      any said in words { said == name }
    }

    if not components.any(name => @component(name).takes(word)) {
      fail error.other("no part of {dish} takes the modification {word}")
    }

    modifications.push_unique(word)
  }

  modifications.sort()
  modifications
}

fn check_clashes(dish: Str, groups: [List<Name>], modifications: [Name]) {
  claim succeeds == every choices in groups { count_from(choices, modifications) <= 1 }

  for choices in groups {
    if modifications.filter(name => choices.has(name)) is [first, second, ..] {
      fail error.other("one {dish} can't be both {first} and {second}")
    }
  }
}

fn Menu.recipe(self, name: Name, asked: [Name]) -> Recipe {
  claim every choices: List<Name> {
    count_from(choices, result.food.modifications) <= count_from(choices, asked)
  }

  component = @component(name)
  modifications = asked.filter(modification => component.takes(modification))
  Recipe {
    food: Food { component: name, modifications },
    station: component.station,
    seconds: component.seconds,
  }
}

// The claims use this and not `takes`, so that a slip there can't change them too.
spec fn is_listed(component: Component, word: [u8]) -> Bool {
  any choices in component.options { has_word(choices, word) }
}

spec fn has_word(names: [Name], word: [u8]) -> Bool {
  any name in names { name == word }
}

spec fn count_from(choices: [Name], names: [Name]) -> Int { names.count(name => choices.has(name)) }

spec fn has_group(offered: Menu, components: [Name], choices: List<Name>) -> Bool {
  any name in components {
    offered.components.get(name) is some(component) and component.options.has(choices)
  }
}

spec fn is_offered(offered: Menu, components: [Name], word: [u8]) -> Bool {
  any name in components {
    offered.components.get(name) is some(component) and is_listed(component, word)
  }
}

// It's the menu's component, with just those of the words that the menu lists for it.
spec fn is_recipe_for(offered: Menu, name: Name, words: [[u8]], recipe: Recipe) -> Bool {
  offered.components.get(name) is some(component)
    and recipe.food.component == name
    and recipe.station == component.station
    and recipe.seconds == component.seconds
    and (every word in words {
      if is_listed(component, word) { has_word(recipe.food.modifications, word) }
    })
    and every modification in recipe.food.modifications {
      is_listed(component, modification) and any word in words { word == modification }
    }
}
