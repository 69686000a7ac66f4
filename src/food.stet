// What a guest can ask for, and what the kitchen has to make for it.
import json { Json }

// The name of a station, a component, a modification, a dish or an order. A station's is also a
// folder's name, and a plus sign joins a dish to its modifications.
pub type Name = Text
  where is_name(it), "has to be one word, without + or /, and not start with . or -"

fn is_name(text: Str) -> Bool {
  if text.is_empty() or text.starts_with(".") or text.starts_with("-") { return false }
  for c in text.chars {
    if c.is_space() or c.is_unsafe_to_print() or c is '+' | '/' { return false }
  }

  true
}

pub type Seconds = Int where it >= 0

// One component, as the guest wants it. The menu sorts the modifications and drops repeats, so two
// foods are equal however the waiters typed them.
pub data Food { component: Name, modifications: List<Name> }

// A food, with where it's made and how long that takes. An order keeps its own copy, so editing the
// menu doesn't change what was accepted.
pub data Recipe { food: Food, station: Name, seconds: Seconds }

pub Recipe is Json

// A dish that a waiter asked for, split into its components.
pub data Request { title: Text, recipes: List<Recipe> }

// Sorts a typed dish's modifications and drops repeats, so that a dish has one title however it's
// typed. It needs no menu, since the dish may have left it.
pub fn dish_title(typed: Str) -> Text {
  words = typed.split('+').list()
  var modifications = words[1..].sorted()
  modifications.dedup()
  (words[..1] + modifications).join("+")
}

// Spells it as a waiter types it, as in steak+no-salt+rare.
pub fn Food.title(self) -> Text {
  var text: Text = copy @component
  for modification in @modifications { text.add("+{modification}") }
  text
}

pub fn Recipe.cooking_time(self) -> Duration { Duration.from_seconds(@seconds) }
