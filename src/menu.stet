// The kitchen's menu.json, which says how each dish is split into components.
import error
import io
import json { Json }
import system
import ./food { Food, Name, Recipe, Request, Seconds }

pub type Menu {
  spare_seconds: Seconds,
  pub readonly stations: Map<Name, Station>,
  components: Map<Name, Component>,
  pub readonly dishes: Map<Name, Components>,
}

Menu is Json

pub data Station { cooks: Cooks }
pub type Cooks = Int where it >= 1
pub type Components = List<Name> where it.size > 0, "needs at least one component"

// Each list in `options` has modifications that rule each other out, such as rare and well-done.
data Component { station: Name, seconds: Seconds, options: List<List<Name>> = [] }

fn Component.takes(self, modification: Str) -> Bool {
  @options.any(choices => choices.any(choice => choice == modification))
}

pub fn load(kitchen: Path) -> Menu { parse(io.read("{kitchen}/menu.json")) }

pub fn parse(text: [u8]) -> Menu {
  menu = json.decode_strict<Menu>(text) catch e { fail error.other("menu.json: {e}") }
  for name, component in menu.components {
    if not menu.stations.has(component.station) {
      fail error.other("menu.json: {name} needs the unknown station {component.station}")
    }
  }

  for dish, components in menu.dishes {
    if components.first_where(name => not menu.components.has(name)) is some(unknown) {
      fail error.other("menu.json: {dish} needs the unknown component {unknown}")
    }
  }

  menu
}

// How long after it's finished a spare may still be reused.
pub fn Menu.spare_life(self) -> Duration { Duration.from_seconds(@spare_seconds) }

fn Menu.component(self, name: Str) -> read Component {
  @components.get(name) else panic("parse checks that a dish's components exist")
}

// Returns a dish's groups of modifications, of which a guest can have one from each.
pub fn Menu.options(self, components: [Name]) -> List<List<Name>> {
  var groups = List<List<Name>>()
  for name in components {
    for choices in @component(name).options { groups.push_unique(choices) }
  }

  groups
}

// Splits a dish such as steak-frites+rare+no-salt. A modification goes to every component that
// takes it. One that none takes is refused, so that an allergy is never silently dropped.
pub fn Menu.split(self, text: Str) -> Request {
  words = text.split('+').list()
  dish = words[0]
  components = @dishes.get(dish) else fail error.other("the menu has no {dish}")

  var modifications = List<Name>()
  for word in words[1..] {
    if not components.any(name => @component(name).takes(word)) {
      fail error.other("no part of {dish} takes the modification {word}")
    }

    modifications.push_unique(word)
  }

  modifications.sort()
  for choices in @options(components) {
    if modifications.filter(name => choices.has(name)) is [first, second, ..] {
      fail error.other("one {dish} can't be both {first} and {second}")
    }
  }

  Request {
    title: food.spell(dish, modifications),
    recipes: components.map(name => @recipe(name, modifications)),
  }
}

fn Menu.recipe(self, name: Name, asked: [Name]) -> Recipe {
  component = @component(name)
  modifications = asked.filter(modification => component.takes(modification))
  Recipe {
    food: Food { component: name, modifications },
    station: component.station,
    seconds: component.seconds,
  }
}
