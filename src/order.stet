// An order as it was last accepted, and the ticket that stands behind each of its components.
import json { Json }
import ./food { Food, Name, Recipe, Request }
import ./ticket { Label, Progress, Rank, Standing, Ticket, count_in }

// One component of one dish. A ticket is moved into a part and out of it, and never shared. Its
// place in its station's line outlasts them all, and is only none until it has joined that line.
pub type Part {
  pub readonly recipe: Recipe,
  pub readonly place: Int?,
  pub readonly ticket: Ticket?,
}
  // Whether it's new, kept or reused, the food is exactly what was asked for.
  claim if @ticket is some(held) { held.recipe.food == @recipe.food }
  claim every method { @recipe == old @recipe }

pub data Dish { title: Text, parts: List<Part> }

pub data Order {
  name: Name,
  revision: Int,
  dishes: List<Dish>,
  // the sorted titles from each `add`, which outlast their dishes
  additions: List<List<Text>> = [],
}

pub Part is Json
pub Order is Json

pub fn Part.accepts(self, offered: Ticket) -> Bool {
  // No modification is missing, and none is added.
  claim if result {
    offered.recipe.food.component == @recipe.food.component and every name: Name {
      offered.recipe.food.modifications.has(name) == @recipe.food.modifications.has(name)
    }
  }

  offered.recipe.food == @recipe.food
}

pub fn Part.fill(edit self, take offered: Ticket) {
  require @ticket is none and @accepts(offered)
  claim @ticket == old offered

  @ticket = offered
}

pub fn Part.join_line(edit self, place: Int) { @place = place }

pub fn Part.clear(edit self) { @ticket = none }

pub fn Part.set_progress(edit self, progress: Progress) {
  if edit @ticket is some(held) { held.progress = progress }
}

// Takes over from the part that an earlier revision had for this food.
fn Part.carry_on(edit self, take earlier: Part) {
  require @ticket is none and earlier.recipe.food == @recipe.food

  @place = earlier.place
  @ticket = earlier.ticket
}

// Sorts the parts that are most worth keeping first.
fn Part.rank(self) -> Rank {
  if @ticket is some(held) { held.rank_in_line() } else { Standing.no_ticket.rank() }
}

pub fn Dish.is_ready(self) -> Bool {
  claim result == every part in @parts { is_finished_as_asked(part) }

  @parts.all(part => part.ticket is some(held) and held.progress is :done(_, _))
}

pub spec fn is_finished_as_asked(part: Part) -> Bool {
  part.ticket is some(held)
    and held.progress is :done(_, _)
    and held.recipe.food == part.recipe.food
}

fn Dish.new(request: Request) -> Dish {
  claim every part in result.parts { part.ticket is none and part.place is none }
  claim every place: Int { result.count_placed(place) == 0 }
  claim every label: Label { result.count(label) == 0 }

  Dish {
    title: request.title,
    parts: request.recipes.map(recipe => Part { recipe, place: none, ticket: none }),
  }
}

// Has each part of a new dish take over from the first of the unused parts that has its food.
fn Dish.carry_on(edit self, edit unused: List<Part>) {
  proved require is_untouched(self)
  claim @title == old @title and @parts.size == old @parts.size
  claim every i in 0..@parts.size { @parts[i].recipe == (old @parts)[i].recipe }
  claim if (old unused).is_empty() { is_untouched(self) }
  claim every had in unused { (old unused).has(had) }
  claim every part in @parts {
    part.ticket is none
      or any had in old unused { had.ticket == part.ticket and had.place == part.place }
  }

  claim every label: Label {
    @count(label) + unused.sum(had => had.count(label)) == (old unused).sum(had => had.count(label))
  }

  claim every place: Int {
    @count_placed(place) + unused.count(had => had.place == place)
      == (old unused).count(had => had.place == place)
  }

  claim every wanted: Food {
    count_food(unused, wanted)
      == max(count_food(old unused, wanted) - count_food(old @parts, wanted), 0)
  }

  for part_at, edit part in @parts {
    invariant every wanted: Food {
      count_food(unused, wanted)
        == max(count_food(old unused, wanted) - count_food((old @parts)[..part_at], wanted), 0)
    }

    if unused.find_where(had => had.recipe.food == part.recipe.food) is some(at) {
      part.carry_on(unused.remove(at))
    }
  }
}

// What it was ordered as, whatever the menu says now.
pub fn Dish.request(self) -> Request {
  Request { title: @title, recipes: @parts.map(part => part.recipe) }
}

fn Dish.is_for(self, request: Request) -> Bool {
  claim if result { is_dish_for(self, request) }

  @title == request.title
    and @parts.size == request.recipes.size
    and every i in 0..@parts.size { @parts[i].recipe.food == request.recipes[i].food }
}

// The claims use this and not `asks_for`, so that a slip there can't make them empty.
pub spec fn is_order_for(order: Order, requests: [Request]) -> Bool {
  order.dishes.size == requests.size
    and every i in 0..requests.size { is_dish_for(order.dishes[i], requests[i]) }
}

spec fn is_dish_for(dish: Dish, request: Request) -> Bool {
  dish.parts.size == request.recipes.size
    and every i in 0..dish.parts.size { dish.parts[i].recipe.food == request.recipes[i].food }
}

pub fn Order.new(name: Name, revision: Int, requests: [Request]) -> Order {
  claim result.name == name and is_order_for(result, requests)
  claim every label: Label { result.count(label) == 0 }

  claim every held: Ticket { not result.holds(held) }
  claim every place: Int { result.count_placed(place) == 0 }

  Order { name, revision, dishes: requests.map(request => Dish.new(request)) }
}

// Replaces the dishes, keeps the best of the parts that still fit, and returns the others' tickets.
pub fn Order.amend(edit self, requests: [Request]) -> List<Ticket> {
  claim @name == old @name and is_order_for(self, requests)
  claim every label: Label {
    @count(label) + count_in(result, label) == (old self).count(label)
  }

  claim every held: Ticket {
    if @holds(held) { (old self).holds(held) }
  }

  // No place is copied, and the food that's kept has the place that it had.
  claim every place: Int { @count_placed(place) <= (old self).count_placed(place) }
  claim every dish in @dishes {
    every part in dish.parts { part.ticket is none or (old self).had_in_place(part) }
  }

  claim @revision == old @revision + 1
  claim every i in 0..requests.size { is_ordered_as(@dishes[i], requests[i]) }

  // If it only adds dishes, nothing is given up, and they get nothing that the others had.
  spec only_adds = begins_with(requests, old @dishes)
  claim if only_adds {
    result.is_empty() and every i in (old @dishes.size)..@dishes.size { is_untouched(@dishes[i]) }
  }

  var unused = @parts().sorted_by(part => part.rank())
  @dishes = requests.map(request => Dish.new(request))
  for dish_at, edit dish in @dishes {
    invariant every had in unused { (old self).has_part(had) }
    invariant if only_adds {
      every wanted: Food {
        count_food(unused, wanted) == (old @dishes)[min(dish_at, old @dishes.size)..].sum(
          had => count_food(had.parts, wanted)
        )
      }
    }

    invariant if only_adds {
      every i in (old @dishes.size)..@dishes.size { is_untouched(@dishes[i]) }
    }

    invariant every label: Label {
      @count(label) + unused.sum(had => had.count(label)) == (old self).count(label)
    }

    invariant every place: Int {
      @count_placed(place) + unused.count(had => had.place == place)
        <= (old self).count_placed(place)
    }

    prove if only_adds and dish_at < old @dishes.size {
      every wanted: Food {
        count_food(dish.parts, wanted) == count_food((old @dishes)[dish_at].parts, wanted)
      }
    }

    proof has_some_food(unused)
    dish.carry_on(edit unused)
  }

  proof has_some_food(unused)
  @pass_on_places(unused)
  @revision += 1
  ranked_tickets(unused)
}

// Their tickets, with those that are furthest along first.
fn ranked_tickets(parts: [Part]) -> List<Ticket> {
  claim result.size <= parts.size
  claim every label: Label {
    count_in(result, label) == parts.sum(part => part.count(label))
  }

  parts.filter_map(part => part.ticket).sorted_by(held => held.rank())
}

// Gives the places of these parts to new ones at the same station, the earliest to the first
// listed.
fn Order.pass_on_places(edit self, given_up: [Part]) {
  claim only_gains_places(self, old self)
  claim if given_up.is_empty() { @dishes == old @dishes }
  claim every label: Label { @count(label) == (old self).count(label) }

  claim every place: Int {
    @count_placed(place)
      <= (old self).count_placed(place) + given_up.count(part => part.place == place)
  }

  var vacant = Map<Name, List<Int>>()
  for at, part in given_up {
    invariant every place: Int {
      count_vacant(vacant, place) == given_up[..at].count(had => had.place == place)
    }

    if part.place is some(place) { vacant.get_or_insert(part.recipe.station, []).push(place) }
  }

  for _, edit places in vacant { places.sort_with((a, b) => a > b) }
  for edit dish in @dishes {
    invariant every place: Int {
      @count_placed(place) + count_vacant(vacant, place)
        <= (old self).count_placed(place) + given_up.count(had => had.place == place)
    }

    for edit part in dish.parts {
      if part.place is none and edit vacant.get(part.recipe.station) is some(places) {
        part.place = places.pop()
      }
    }
  }
}

// Gives the next places to the parts that have none, as listed.
pub fn Order.join_line(edit self, edit next_place: Int) {
  claim only_gains_places(self, old self)
  claim every dish in @dishes {
    every part in dish.parts { part.place is not none }
  }

  claim every label: Label { @count(label) == (old self).count(label) }
  claim next_place >= old next_place and every place: Int {
    @count_placed(place)
      == (old self).count_placed(place) + Int(old next_place <= place < next_place)
  }

  for dish_at, edit dish in @dishes {
    invariant every i in 0..dish_at {
      every part in @dishes[i].parts { part.place is not none }
    }

    for part_at, edit part in dish.parts {
      invariant every i in 0..part_at { dish.parts[i].place is not none }

      if part.place is not none { continue }
      part.join_line(next_place)
      next_place += 1
    }
  }
}

pub fn Order.asks_for(self, requests: [Request]) -> Bool {
  claim if result { is_order_for(self, requests) }

  @dishes.size == requests.size and every i in 0..requests.size { @dishes[i].is_for(requests[i]) }
}

pub fn Order.is_ready(self) -> Bool { @dishes.all(dish => dish.is_ready()) }

pub fn Order.parts(self) -> List<Part> {
  claim every label: Label { result.sum(part => part.count(label)) == @count(label) }
  claim every place: Int {
    result.count(part => part.place == place) == @count_placed(place)
  }

  claim every part in result { @has_part(part) }
  claim every wanted: Food {
    count_food(result, wanted) == @dishes.sum(dish => count_food(dish.parts, wanted))
  }

  @dishes.flat_map(dish => copy dish.parts)
}

pub fn Order.tickets(self) -> List<Ticket> {
  claim every label: Label { count_in(result, label) == @count(label) }

  claim every held: Ticket { result.has(held) == @holds(held) }

  @dishes.flat_map(dish => dish.parts.filter_map(part => part.ticket))
}

// How many of the tickets that it holds have this label.
pub spec fn Order.count(self, label: Label) -> Int { @dishes.sum(dish => dish.count(label)) }
pub spec fn Dish.count(self, label: Label) -> Int { @parts.sum(part => part.count(label)) }

pub spec fn Part.count(self, label: Label) -> Int {
  if @ticket is some(held) { held.count(label) } else { 0 }
}

pub spec fn Order.holds(self, held: Ticket) -> Bool {
  any dish in @dishes {
    any part in dish.parts { part.ticket == held }
  }
}

pub spec fn Order.has_part(self, part: Part) -> Bool {
  any dish in @dishes { dish.parts.has(part) }
}

// Whether one of its parts has this one's ticket, and the same place if it has any.
spec fn Order.had_in_place(self, part: Part) -> Bool {
  any dish in @dishes {
    any had in dish.parts {
      had.ticket == part.ticket and (had.place is none or had.place == part.place)
    }
  }
}

// How many of its parts have this place.
pub spec fn Order.count_placed(self, place: Int) -> Int {
  @dishes.sum(dish => dish.count_placed(place))
}

pub spec fn Dish.count_placed(self, place: Int) -> Int { @parts.count(part => part.place == place) }

// It has the same food and tickets, and each part that had a place has kept it.
pub spec fn only_gains_places(order: Order, earlier: Order) -> Bool {
  order.name == earlier.name
    and order.dishes.size == earlier.dishes.size
    and every j, dish in earlier.dishes {
      order.dishes[j].parts.size == dish.parts.size and every k, part in dish.parts {
        order.dishes[j].parts[k].recipe == part.recipe
          and order.dishes[j].parts[k].ticket == part.ticket
          and (part.place is none or order.dishes[j].parts[k].place == part.place)
      }
    }
}

spec fn count_vacant(vacant: Map<Name, List<Int>>, place: Int) -> Int {
  vacant.values().sum(places => places.count(free => free == place))
}

// The next revision has the same dishes and then these, which have no tickets or places yet.
pub spec fn is_extended(order: Order, earlier: Order, requests: [Request]) -> Bool {
  had = earlier.dishes.size
  order.name == earlier.name
    and order.revision == earlier.revision + 1
    and order.dishes.size == had + requests.size
    and (every i in 0..had { is_ordered_as(order.dishes[i], earlier.dishes[i].request()) })
    and every i in 0..requests.size {
      is_ordered_as(order.dishes[had + i], requests[i]) and is_untouched(order.dishes[had + i])
    }
}

spec fn is_ordered_as(dish: Dish, request: Request) -> Bool {
  dish.title == request.title
    and dish.parts.size == request.recipes.size
    and every i in 0..dish.parts.size { dish.parts[i].recipe == request.recipes[i] }
}

spec fn is_untouched(dish: Dish) -> Bool {
  every part in dish.parts { part.ticket is none and part.place is none }
}

// Whether the requests begin with the food of all of these dishes.
spec fn begins_with(requests: [Request], dishes: [Dish]) -> Bool {
  dishes.size <= requests.size and every i in 0..dishes.size { is_dish_for(dishes[i], requests[i]) }
}

spec fn count_food(parts: [Part], wanted: Food) -> Int {
  parts.count(part => part.recipe.food == wanted)
}

proof fn has_some_food(parts: [Part]) {
  claim parts.is_empty() or count_food(parts, parts[0].recipe.food) > 0
}
