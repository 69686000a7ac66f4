// Runs whole services against a kitchen in memory, and checks the spec's rules after every step.
import ./forecast { Forecast }
import ./samples { requests, sample_menu }

// What each choice needs is written out here, so that the rules don't depend on the menu's code.
table Choice     | dishes: Str                         | foods: Str {
  fries          | "fries"                             | "fries"
  unsalted       | "fries+no-salt"                     | "fries+no-salt"
  two_fries      | "fries fries"                       | "fries fries"
  steak          | "steak-frites+rare"                 | "steak+rare fries"
  unsalted_steak | "steak-frites+rare+no-salt"         | "steak+no-salt+rare fries+no-salt"
  steak_and_side | "steak-salad+rare fries"            | "steak+rare salad fries"
  three_sides    | "fries+no-salt fries fries+no-salt" | "fries+no-salt fries fries+no-salt"
}

// All that a guest has asked for.
data Meal { dishes: Text, foods: Text }

fn Choice.meal(self) -> Meal { Meal { dishes: @dishes, foods: @foods } }

fn Meal.plus(self, more: Choice) -> Meal {
  Meal { dishes: "{@dishes} {more.dishes}", foods: "{@foods} {more.foods}" }
}

type Guest = ann | bo | cy

// With `is_outrun`, the stations claim every other ticket just as the terminal reaches for it.
type Step =
  | ask(Guest, Choice, is_outrun: Bool)
  | add(Guest, Choice, is_outrun: Bool)
  | cancel(Guest, is_outrun: Bool)
  | serve(Guest)
  | bin(ticket: u8, other: u8)
  | advance(ticket: u8)
  | cook_everything
  | pass_time

type Fate = on_rail(Progress) | withdrawn | served | binned

data Portion { food: Text, fate: Fate, is_stale: Bool = false }

type Service {
  book: Book = Book.new(),
  now: Moment = Moment.epoch(),
  accepted: Map<Text, Meal> = Map(),
  portions: Map<Int, Portion> = Map(),  // every ticket that was ever issued
}

const spare_life = 10m

fn Portion.is_too_old(self, now: Moment) -> Bool {
  @is_stale or (@fate is :on_rail(:done(finished, _)) and now - finished >= spare_life)
}

fn advance(edit portion: Portion, now: Moment) {
  if portion.fate is :on_rail(:cooking(started)) { portion.fate = :on_rail(:done(now, started)) }
  if portion.fate is :on_rail(:waiting) { portion.fate = :on_rail(:cooking(now)) }
}

fn Service.portion(self, number: Int) -> edit Portion {
  @portions.get(number) else panic("the ticket was issued")
}

fn Service.locate(self, number: Int) -> Sighting {
  :on_rail(progress) = @portion(number).fate else panic("the book holds a ticket that's gone")
  :found(progress)
}

fn Service.withdraw(edit self, number: Int, is_outrun: Bool) -> Sighting {
  if @locate(number) is not :found(:waiting) { return @locate(number) }
  if is_outrun and number % 2 == 1 {
    @portion(number).fate = :on_rail(:cooking(@now))
    return @locate(number)
  }

  @portion(number).fate = :withdrawn
  :withdrawn
}

// Goes through a save and a load, as the book does between two turns.
fn Service.settle(edit self, is_outrun: Bool) {
  var state = copy @book
  for new in state.settle(copy @now, spare_life, held => @withdraw(held.number, is_outrun)) {
    expect not @portions.has(new.number)
    @portions[new.number] = Portion { food: new.recipe.food.title(), fate: :on_rail(:waiting) }
  }

  for event in state.take_news() {
    edit portion = @portion(event.ticket.number)
    expect (event.outcome is :caught) == (portion.fate is :withdrawn)
    if event.outcome is :too_late | :reused(_) { expect portion.fate is not :on_rail(:waiting) }
    if event.outcome is :too_old | :reused(_) {
      expect portion.is_too_old(@now) == (event.outcome is :too_old)
    }

    if event.outcome is :too_old | :spoiled { portion.fate = :binned }
  }

  state = json.decode<Book>(json.encode(state))
  state.observe(held => @locate(held.number))
  @book = state
}

fn Service.catch_up(edit self) {
  var state = copy @book
  state.observe(held => @locate(held.number))
  @book = state
  @settle(false)
}

fn Service.serve(edit self, name: Name) {
  is_done = @book.order(name).tickets().all(held => @locate(held.number) is :found(:done(_, _)))
  if not is_done {
    expect @book.serve(name) fails :not_ready(_)
    return
  }

  for held in @book.serve(name).tickets() { @portion(held.number).fate = :served }
  @accepted.swap_remove(name)
}

fn Service.bin(edit self, numbers: [Int]) {
  unfinished =
    numbers.first_where(number => @portions.get(number)?.fate is not some(:on_rail(:done(_, _))))
  if unfinished is some(first) {
    _ = @book.bin(numbers) catch Refusal(refusal) {
      expect refusal == :not_finished(first)
      return
    }

    panic("unfinished food was binned")
  }

  _ = @book.bin(numbers)
  @settle(false)
  for number in numbers { expect @portion(number).fate is :binned }
}

// Food goes stale as the time passes, and stays so.
fn Service.pass_time(edit self) {
  @now += 6m
  for _, edit portion in @portions {
    cooking_time = if portion.food.starts_with("steak") {
      8m
    } else if portion.food == "salad" {
      2m
    } else {
      3m
    }

    if portion.fate is :on_rail(:cooking(started)) and @now >= started + cooking_time + spare_life {
      portion.is_stale = true
    }
  }
}

fn Service.take_step(edit self, step: Step) {
  match step {
    :ask(guest, choice, is_outrun) => {
      asked = requests(choice.dishes)
      _ = if @accepted.has(guest.name) {
        @book.amend(guest.name, asked, none)
      } else {
        @book.open(guest.name, asked)
      }

      @accepted[guest.name] = choice.meal()
      @settle(is_outrun)
    }
    :add(guest, choice, is_outrun) => if @accepted.get(guest.name) is some(meal) {
      @book.add(guest.name, requests(choice.dishes), copy @book.order(guest.name).revision)
      @accepted[guest.name] = meal.plus(choice)
      @settle(is_outrun)
    }
    :cancel(guest, is_outrun) => if @accepted.swap_remove(guest.name) is not none {
      @book.cancel(guest.name)
      @settle(is_outrun)
    }
    :serve(guest) => if @accepted.has(guest.name) { @serve(guest.name) }
    :bin(back, other) => @bin([back, other].map(by => @portions.size - Int(by) % 4))
    :advance(back) => if edit @portions.get(@portions.size - Int(back) % 6) is some(portion) {
      advance(edit portion, @now)
    }
    :cook_everything => for number in @portions.keys() {
      for _ in 0..2 { advance(edit @portion(number), copy @now) }
    }
    :pass_time => @pass_time()
  }

  @catch_up()
}

fn Service.check_rules(self) {
  // Each guest is getting what she last asked for.
  expect @book.orders.size == @accepted.size
  for name, meal in @accepted {
    foods = @book.order(name).tickets().map(held => copy @portion(held.number).food)
    expect foods.join(" ") == meal.foods
  }

  // Each ticket on the rails is in exactly one place, and the rest of the started food is counted.
  plated = @book.orders.flat_map(order => order.tickets()).map(held => held.number)
  spares = @book.spares.map(spare => spare.ticket.number)
  expect (plated + spares).sorted()
    == @portions.keys().filter(number => @portion(number).fate is :on_rail(_))
  expect @book.waste.values().sum() == @portions.count((_, portion) => portion.fate is :binned)

  // Nothing waits to be cooked that nobody wants, or that a spare could stand in for.
  for number in spares {
    spare = @portion(number)
    expect spare.fate is not :on_rail(:waiting)
    expect not plated.any(
      other => @portion(other) == Portion { food: spare.food, fate: :on_rail(:waiting) }
    )
    expect not spare.is_too_old(@now)
  }
}

test "the rules hold through any service" (steps: List<Step>) {
  var service = Service {}
  for step in steps {
    service.take_step(step)
    service.check_rules()
  }
}

test "an amendment never takes food from another order, or sets it back" (
  steps: List<Step>,
  choice: Choice,
) {
  var service = Service {}
  for step in steps { service.take_step(step) }
  before = service.book.orders.filter(order => order.name != "ann")
  service.take_step(:ask(:ann, choice, false))
  for order in before {
    after = service.book.order(order.name).tickets()
    for at, held in order.tickets() {
      expect after[at] == held or (not held.is_started() and after[at].is_started())
    }
  }
}

test "adding leaves an order all of its food, and changes no other table's order or time" (
  steps: List<Step>,
  choice: Choice,
  is_outrun: Bool,
) {
  var service = Service {}
  for step in steps { service.take_step(step) }
  stations = sample_menu().stations
  before = Forecast.new(service.book.tickets(), stations, service.now)
  for guest in Guest.all.filter(each_guest => service.accepted.has(each_guest.name)) {
    var later = copy service
    later.take_step(:add(guest, choice, is_outrun))
    after = Forecast.new(later.book.tickets(), stations, later.now)
    for had in service.book.orders {
      order = later.book.order(had.name)
      if had.name == guest.name {
        expect order.revision == had.revision + 1
        expect had.tickets().all(held => order.tickets()[..had.tickets().size].has(held))
      } else {
        expect order == had and after.minutes(order) == before.minutes(had)
      }
    }
  }
}

test "an amendment to the revision that a waiter saw is refused just if the order has changed" (
  earlier: List<Step>,
  seen: Choice,
  meanwhile: List<Step>,
  latest: Choice,
) {
  var service = Service {}, has_changed = false
  for step in earlier { service.take_step(step) }
  service.take_step(:ask(:ann, seen, false))
  revision = service.book.order("ann").revision

  // The last step opens the order again if it was closed.
  for step in meanwhile + [:ask(:ann, latest, false)] {
    service.take_step(step)
    if service.accepted.get("ann") != seen.meal() { has_changed = true }
  }

  if has_changed {
    expect service.book.amend("ann", requests("burger"), revision) fails :wrong_revision(_, _)
  } else {
    expect service.book.amend("ann", requests("burger"), revision)
  }
}

test "a ticket that vanishes as it's chased is called lost, and isn't kept as a spare" {
  var state = Book.new()
  _ = state.open("t1", requests("fries"))
  _ = state.settle(Moment.epoch(), spare_life, _ => :lost)
  state.cancel("t1")
  _ = state.settle(Moment.epoch(), spare_life, _ => :lost)
  expect state.take_news().map(event => event.outcome) == [:ordered, :lost]
  expect state.tickets().is_empty() and state.waste.is_empty()
}

// It takes the fields from what's saved, so that it covers any that are added later.
test "a saved book reads back, but not if any of its fields is missing" (steps: List<Step>) {
  var service = Service {}
  for step in steps { service.take_step(step) }
  saved = json.encode(service.book)
  expect json.encode(Book.decode(saved)) == saved

  document = json.parse(saved)
  for field in document.root().entries() {
    var damaged = document.tree()
    _ = damaged.remove(field.name)
    expect Book.decode(damaged.json()) fails json.Error { .. }
  }
}

fn places_of(state: Book, name: Name) -> List<Int> {
  state.order(name).parts().map(part => part.place else panic("a settled part has a place"))
}

test "components join the back as listed, and keep their places whatever fills them" {
  var service = Service {}
  for step in [Step.ask(:ann, :fries, false), :cook_everything, :ask(:bo, :steak, false)] {
    service.take_step(step)
  }

  // The fries of bo become a spare, and then both of her tickets are lost.
  service.take_step(:cancel(:ann, false))
  var state = service.book
  expect state.order("bo").tickets().map(held => held.number) == [2, 1]
  expect places_of(state, "bo") == [2, 3]
  state.observe(_ => :lost)
  _ = state.amend("bo", requests("salad steak-frites+rare"), none)
  _ = state.settle(Moment.epoch(), spare_life, _ => :lost)
  expect places_of(state, "bo") == [4, 2, 3]
}

test "a book from before there were places has them by its tickets' numbers" {
  saved = `
    {"stet_version":2,"next_ticket":7,"dropped":[],"spares":[],"waste":{},"closed_revision":0,
    "orders":[{"name":"t1","revision":2,"dishes":[
      {"title":"fries","parts":[{"recipe":FRIES,"ticket":{"number":5,"recipe":FRIES}}]},
      {"title":"fries","parts":[{"recipe":FRIES}]},
      {"title":"fries","parts":[{"recipe":FRIES,"ticket":{"number":2,"recipe":FRIES}}]}]}]}
    `
  var state = Book.decode(saved.replace("FRIES", json.encode(requests("fries")[0].recipes[0])))

  _ = state.open("t2", requests("fries"))
  _ = state.settle(Moment.epoch(), spare_life, _ => :lost)
  expect (places_of(state, "t1"), places_of(state, "t2")) == ([5, 7, 2], [8])
}

// A component as the ticket's words have it. `joined` stands for its place.
data Diner { guest: Text, food: Text, joined: Int }

type Lines { diners: List<Diner> = [], count: Int = 0 }

fn station_of(food: Str) -> Str {
  if food.starts_with("steak") { "grill" } else if food == "salad" { "larder" } else { "fryer" }
}

// `stages` has how far along each of the guest's components is, as listed.
fn Lines.ask(edit self, guest: Str, foods: [Str], stages: [(Int, Int)]) {
  had = @diners.filter(diner => diner.guest == guest)
  var left = range_of(had.size).sorted_by(i => (stages[i], had[i].joined)).map(i => had[i])
  var kept = List<Diner?>()
  for food in foods {
    kept.push(left.find_where(diner => diner.food == food).map(i => left.remove(i)))
  }

  left.sort_by(diner => diner.joined)
  @diners.retain(diner => diner.guest != guest)
  for i, food in foods {
    joined = if kept[i] is some(diner) {
      diner.joined
    } else if left.find_where(diner => station_of(diner.food) == station_of(food)) is some(at) {
      left.remove(at).joined
    } else {
      @count += 1
      @count
    }

    @diners.push(Diner { guest, food, joined })
  }
}

fn range_of(size: Int) -> List<Int> { List.filled_by(size, i => i) }

fn Service.stages(self, name: Name) -> List<(Int, Int)> {
  found = @book.orders.first_where(order => order.name == name) else return []
  found.tickets().map(held => match @locate(held.number) {
    :found(:done(_, _)) => (0, held.number)
    :found(:cooking(_)) => (1, held.number)
    else => (2, 0)
  })
}

test "through any service, each component is where a plain model of the lines has it" (
  steps: List<Step>,
) {
  var service = Service {}, lines = Lines {}
  for step in steps {
    if step is :ask(guest, choice, _) and service.accepted.get(guest.name) != choice.meal() {
      lines.ask(guest.name, choice.foods.words().list(), service.stages(guest.name))
    }

    if step is :add(guest, choice, _) and service.accepted.get(guest.name) is some(meal) {
      lines.ask(guest.name, meal.plus(choice).foods.words().list(), service.stages(guest.name))
    }

    service.take_step(step)
    for order in service.book.orders {
      expected = lines.diners.filter(diner => diner.guest == order.name).map(diner => diner.joined)
      expect places_of(service.book, order.name) == expected
      for at, held in order.tickets() {
        if not held.is_started() { expect held.place_in_line() == expected[at] }
      }
    }

    lines.diners.retain(diner => service.accepted.has(diner.guest))
  }
}
