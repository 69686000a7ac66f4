// The open orders, and the tickets that were issued for them. It touches no files: the terminal
// tells it what's on the rails.
part book_formats, book_checks, book_terms

import error
import json { Json }
import ./food { Name, Request }
import ./order { Dish, Order, Part, is_extended, is_finished_as_asked, is_order_for }
import ./ticket { Label, Progress, Sighting, Ticket, count_in }

// No saved field has a default, or a book that had lost its orders would pass for an empty one.
pub type Book {
  pub readonly next_ticket: Int,
  next_place: Int,                      // the back of every station's line
  pub readonly orders: List<Order>,     // oldest first
  dropped: List<Leftover>,              // no longer wanted, and not yet chased
  pub readonly spares: List<Leftover>,  // no longer wanted, but started
  pub readonly waste: Map<Text, Int>,   // how many portions of each food were thrown away
  closed_revision: Int,                 // the highest that a served or canceled order had
  news: List<Event> = [],
}
  // The four exceptions are private, and put back a ticket that their caller has just taken out.
  claim every method except [drop, keep_as_spare, tell, write_off] {
    if succeeds and (old self).is_sound() { @is_sound() and @next_ticket >= old @next_ticket }
  }

// A ticket that an order has given up.
pub data Leftover { order: Name, ticket: Ticket }

// Something that happened to one of an order's tickets.
pub data Event { order: Name, ticket: Ticket, outcome: Outcome }
pub type Outcome = ordered | caught | too_late | reused(from: Name) | binned | spoiled | lost

pub type Refusal =
  | not_open(Name)
  | already_open(Name)
  | not_ready(Name)
  | not_finished(number: Int)
  | stale(Name, revision: Int)
  | added_already(Name, revision: Int)

pub Refusal is Shown {
  fn text(self) -> LogLine {
    match self {
      :not_open(name) => "there's no open order {name}"
      :already_open(name) => "order {name} is already open with other dishes"
      :not_ready(name) => "order {name} isn't ready"
      :not_finished(number) => "#{number} isn't finished food, so nothing was binned"
      :stale(name, revision) => "order {name} is at revision {revision}, so look at it again"
      :added_already(name, revision) =>
        "these dishes were added already to order {name}, and --revision {revision} adds them again"
    }
  }
}

pub fn Book.new() -> Book {
  claim result.is_sound()

  Book {
    next_ticket: 1,
    next_place: 1,
    orders: [],
    dropped: [],
    spares: [],
    waste: Map(),
    closed_revision: 0,
  }
}

fn Book.position(self, name: Name) -> Size {
  @orders.find_where(order => order.name == name) else fail Refusal.not_open(name)
}

pub fn Book.order(self, name: Name) -> read Order { @orders[@position(name)] }

// An order that isn't open has none.
pub fn Book.dishes(self, name: Name) -> [Dish] {
  claim if @orders.any(order => order.name == name) {
    any order in @orders { order.name == name and order.dishes == result }
  } else {
    result.is_empty()
  }

  found = @orders.first_where(order => order.name == name) else return []
  found.dishes
}

pub fn Book.tickets(self) -> List<Ticket> {
  claim every label: Label {
    count_in(result, label) + count_closed(@news, label) == @count(label)
  }

  ordered = @orders.flat_map(order => order.tickets())
  left = (@dropped + @spares).map(leftover => leftover.ticket)
  prove every label: Label { count_in(ordered, label) == count_ordered(@orders, label) }

  ordered + left
}

fn Book.parts(self) -> List<Part> {
  claim every place: Int {
    result.count(part => part.place == place) == count_placed(@orders, place)
  }

  @orders.flat_map(order => order.parts())
}

// The tickets that the news calls lost.
pub fn Book.lost_tickets(self) -> List<Ticket> {
  @news.filter(event => event.outcome is :lost).map(event => event.ticket)
}

pub fn Book.take_news(edit self) -> List<Event> { replace(edit @news, []) }

// Accepts a new order. Returns false if it's there already, so that a waiter can safely try again.
pub fn Book.open(edit self, name: Name, requests: [Request]) -> Bool {
  claim if succeeds {
    @orders.any(order => order.name == name and is_order_for(order, requests))
  }

  claim if (old @orders).any(order => order.name == name) { @orders == old @orders }
  claim has_same_tickets(self, old self) and keeps_no_other(self, old self)

  if @orders.first_where(order => order.name == name) is some(existing) {
    if not existing.asks_for(requests) { fail Refusal.already_open(name) }
    return false
  }

  // A waiter may still be looking at a closed order of this name, so its revisions aren't reused.
  @orders.push(Order.new(name, @closed_revision + 1, requests))
  true
}

// Accepts a new list of dishes for an order. Returns false if it has them already. With `seen`, it
// refuses to overwrite a revision that the waiter doesn't know of.
pub fn Book.amend(edit self, name: Name, requests: [Request], seen: Int?) -> Bool {
  claim if succeeds {
    @orders.any(order => order.name == name and is_order_for(order, requests))
  }

  claim if fails { @orders == old @orders }
  claim @orders.size == old @orders.size and every i in 0..@orders.size {
    (old @orders)[i].name == name or @orders[i] == (old @orders)[i]
  }

  claim every i, order in old @orders { @orders[i].additions == order.additions }
  claim has_same_tickets(self, old self) and keeps_no_other(self, old self)

  at = @position(name)
  edit order = @orders[at]
  if order.asks_for(requests) { return false }
  if seen is some(revision) and revision != order.revision {
    fail Refusal.stale(name, order.revision)
  }

  @drop(name, order.amend(requests))
  true
}

// A waiter who doesn't give a revision may only be trying again, so she can't add the same dishes
// twice.
pub fn Book.refuse_repeat(self, name: Name, titles: [Text], seen: Int?) {
  claim fails
    == (seen is none
      and @orders.first_where(order => order.name == name) is some(order)
      and order.additions.has(titles.sorted()))

  found = @orders.first_where(order => order.name == name) else return
  if seen is none and found.additions.has(titles.sorted()) {
    fail Refusal.added_already(name, found.revision)
  }
}

// Accepts more dishes for an order, as an amendment that lists the ones that it has first.
pub fn Book.add(edit self, name: Name, requests: [Request], seen: Int?) {
  claim if fails { identical(self, old self) }
  claim if (old @orders).first_where(order => order.name == name) is some(order) {
    if (seen is none and not was_added(order, requests)) or seen == order.revision {
      succeeds
    } else {
      fails or requests.is_empty()
    }
  } else {
    fails
  }

  // It gives up no ticket, and touches no other order.
  claim identical(self, Book { ..old self, orders: @orders })
  claim @orders.size == old @orders.size
    and every i, order in old @orders { order.name == name or @orders[i] == order }

  claim has_same_tickets(self, old self) and keeps_no_other(self, old self)
  claim if succeeds and not requests.is_empty() {
    any i, order in old @orders {
      order.name == name
        and is_extended(@orders[i], order, requests)
        and was_added(@orders[i], requests)
        and every titles in order.additions { @orders[i].additions.has(titles) }
    }
  }

  titles = requests.map(request => copy request.title)
  @refuse_repeat(name, titles, seen)
  at = @position(name)
  _ = @amend(name, @dishes(name).map(dish => dish.request()) + requests, seen)
  @orders[at].additions.push_unique(titles.sorted())
}

pub fn Book.cancel(edit self, name: Name) {
  claim has_same_tickets(self, old self) and keeps_no_other(self, old self)
  claim if succeeds {
    any at, order in old @orders { order.name == name and @orders == (old @orders).without(at) }
  }

  canceled = @orders.remove(@position(name))
  @closed_revision = max(@closed_revision, canceled.revision)
  @drop(name, canceled.tickets())
}

fn Book.drop(edit self, name: Name, tickets: [Ticket]) {
  claim every label: Label {
    @count(label) == (old self).count(label) + count_in(tickets, label)
  }

  for unwanted in tickets { @dropped.push(Leftover { order: name, ticket: unwanted }) }
}

// Closes an order whose dishes go out together, and returns it.
pub fn Book.serve(edit self, name: Name) -> Order {
  claim if succeeds { result.name == name and (old @orders).has(result) }
  claim if succeeds {
    every dish in result.dishes {
      every part in dish.parts { is_finished_as_asked(part) }
    }
  }

  claim if fails { @orders == old @orders }
  claim if succeeds {
    every label: Label {
      @count(label) + result.count(label) == (old self).count(label)
    }
  }

  at = @position(name)
  if not @orders[at].is_ready() { fail Refusal.not_ready(name) }
  @closed_revision = max(@closed_revision, @orders[at].revision)
  @orders.remove(at)
}

// Throws away finished food, or none of it if a number is anything else. Returns the orders that
// lost some, whose parts are left empty for `settle` to fill.
pub fn Book.bin(edit self, numbers: [Int]) -> Set<Name> {
  claim succeeds == every number in numbers { (old self).has_finished(number) }
  claim if fails { identical(self, old self) }
  claim same_dishes(@orders, old @orders)

  // Just those portions go, and each is counted as waste once.
  claim if succeeds {
    every held: Ticket {
      @keeps(held) == ((old self).keeps(held) and not numbers.has(held.number))
    }
  }

  claim has_same_tickets(self, old self) and has_counted_waste(self, old self)
  claim adds_only_spoiled(@news, old @news)

  @check_finished(numbers)
  spoiled = Set.of(numbers)
  var portions = take_plated(edit @orders, spoiled)
  losers = Set.of(portions.map(portion => portion.order))
  portions.append(@spares.filter(spare => spoiled.has(spare.ticket.number)))
  @spares.retain(spare => not spoiled.has(spare.ticket.number))
  prove every label: Label {
    count_left(old @spares, label)
      == count_left(@spares, label)
        + count_left((old @spares).filter(spare => spoiled.has(spare.ticket.number)), label)
  }

  prove every label: Label {
    @count(label) + count_left(portions, label) == (old self).count(label)
  }

  portions.sort_by(portion => portion.ticket.number)
  for at, portion in portions {
    invariant every label: Label {
      @count(label) + count_left(portions[at..], label) == (old self).count(label)
    }

    invariant has_counted_waste(self, old self) and adds_only_spoiled(@news, old @news)

    @write_off(portion, :spoiled)
  }

  losers
}

fn Book.check_finished(self, numbers: [Int]) {
  claim succeeds == every number in numbers { @has_finished(number) }

  kept = @orders.flat_map(order => order.tickets()) + @spares.map(spare => spare.ticket)
  finished = Set.of(kept.filter(held => held.progress is :done(_, _)).map(held => held.number))
  prove every held: Ticket { kept.has(held) == @keeps(held) }
  prove every number: Int { finished.has(number) == @has_finished(number) }
  if numbers.first_where(number => not finished.has(number)) is some(first) {
    fail Refusal.not_finished(first)
  }
}

// Takes the tickets that have these numbers out of their parts.
fn take_plated(edit orders: List<Order>, numbers: Set<Int>) -> List<Leftover> {
  claim same_dishes(orders, old orders) and same_line(orders, old orders)
  claim every label: Label {
    count_ordered(orders, label) + count_left(result, label) == count_ordered(old orders, label)
  }

  claim every i, order in old orders {
    every j, dish in order.dishes {
      every k, part in dish.parts {
        orders[i].dishes[j].parts[k].ticket
          == if part.ticket is some(held) and numbers.has(held.number) { none } else { part.ticket }
      }
    }
  }

  var taken = List<Leftover>()
  parts = slots(orders)
  for at, slot in parts {
    invariant same_dishes(orders, old orders) and same_line(orders, old orders)
    invariant every label: Label {
      count_ordered(orders, label) + count_left(taken, label) == count_ordered(old orders, label)
    }

    invariant every other: Slot {
      if ticket_at(orders, other) is some(held) {
        ticket_at(old orders, other) == held
          and (not numbers.has(held.number) or parts[at..].has(other))
      } else {
        ticket_at(old orders, other) is not some(held) or numbers.has(held.number)
      }
    }

    edit order = orders[slot.order]
    edit part = order.dishes[slot.dish].parts[slot.part]
    if part.ticket is some(held) and numbers.has(held.number) {
      prove every label: Label { part.count(label) == held.count(label) }
      taken.push(Leftover { order: order.name, ticket: held })
      part.clear()
      prove every label: Label { part.count(label) == 0 }
    }
  }

  prove every i, order in orders {
    every j, dish in order.dishes {
      every k, part in dish.parts {
        ticket_at(orders, Slot { order: i, dish: j, part: k }) == part.ticket
          and ticket_at(old orders, Slot { order: i, dish: j, part: k })
            == (old orders)[i].dishes[j].parts[k].ticket
      }
    }
  }

  taken
}

// Where a part is in the orders.
data Slot { order: Size, dish: Size, part: Size }

fn slots(orders: [Order]) -> List<Slot> {
  claim every slot: Slot {
    if ticket_at(orders, slot) is not none { result.has(slot) }
  }

  var all = List<Slot>()
  for i, order in orders {
    for j, dish in order.dishes {
      for k in 0..dish.parts.size {
        invariant is_listed_before(orders, all, i, j, k)

        all.push(Slot { order: i, dish: j, part: k })
      }
    }
  }

  all
}

// Notes where a part's ticket was seen. One that will never be cooked leaves the part empty.
fn note(name: Name, edit part: Part, sighting: Sighting, edit news: List<Event>) {
  claim every label: Label {
    part.count(label) + count_closed(news, label)
      == (old part).count(label) + count_closed(old news, label)
  }

  held = part.ticket else panic("only a part that has a ticket is looked for")
  match sighting {
    :found(progress) => return part.set_progress(progress)
    :withdrawn => news.push(Event { order: name, ticket: held, outcome: :caught })
    :lost => news.push(Event { order: name, ticket: held, outcome: :lost })
  }

  part.clear()
}

// A claim can't name a callback's calls, so they all go through here.
fn look_for<E>(held: Ticket, locate: fn(Ticket) -> Sighting fails E) -> Sighting { locate(held) }

// Catches up with what the stations have done.
pub fn Book.observe<E>(edit self, locate: fn(Ticket) -> Sighting fails E) {
  claim same_dishes(@orders, old @orders)
  claim if succeeds { has_same_tickets(self, old self) }
  claim if succeeds {
    @wasted() + @spares.size == (old self).wasted() + old @spares.size
  }

  claim if succeeds {
    every held: Ticket {
      if @keeps(held) { was_seen(held) }
    }
  }

  claim if succeeds { tells_what_is_missing(@news, old @news) }

  @observe_orders(locate)
  prove every i, order in @orders {
    every j, dish in order.dishes {
      every k, part in dish.parts {
        ticket_at(@orders, Slot { order: i, dish: j, part: k }) == part.ticket
      }
    }
  }

  @observe_spares(locate)
}

fn Book.observe_orders<E>(edit self, locate: fn(Ticket) -> Sighting fails E) {
  claim same_dishes(@orders, old @orders) and has_same_tickets(self, old self)
  claim same_line(@orders, old @orders)
  claim tells_what_is_missing(@news, old @news)
  claim if succeeds {
    every slot: Slot {
      if ticket_at(@orders, slot) is some(held) { was_seen(held) }
    }
  }

  parts = slots(@orders)
  for at, slot in parts {
    invariant has_same_tickets(self, old self) and same_dishes(@orders, old @orders)
    invariant same_line(@orders, old @orders)
    invariant tells_what_is_missing(@news, old @news)
    invariant every other: Slot {
      if ticket_at(@orders, other) is some(held) { was_seen(held) or parts[at..].has(other) }
    }

    edit order = @orders[slot.order]
    edit part = order.dishes[slot.dish].parts[slot.part]
    if part.ticket is some(held) {
      note(order.name, edit part, look_for(held, locate), edit @news)
    }
  }
}

fn Book.observe_spares<E>(edit self, locate: fn(Ticket) -> Sighting fails E) {
  claim if succeeds { has_same_tickets(self, old self) }
  claim if succeeds {
    @wasted() + @spares.size == (old self).wasted() + old @spares.size
  }

  claim tells_what_is_missing(@news, old @news)
  claim every spare in @spares { was_seen(spare.ticket) }

  spares = replace(edit @spares, [])
  for at, spare in spares {
    invariant every label: Label {
      @count(label) + count_left(spares[at..], label) == (old self).count(label)
    }

    invariant tells_what_is_missing(@news, old @news)
    invariant every kept in @spares { was_seen(kept.ticket) }

    if look_for(spare.ticket, locate) is :found(progress) {
      @keep_as_spare(spare, progress)
    } else {
      @write_off(spare, :lost)
    }
  }
}

fn Book.keep_as_spare(edit self, take leftover: Leftover, progress: Progress) {
  leftover.ticket.progress = progress
  @spares.push(leftover)
}

fn Book.tell(edit self, about: Leftover, outcome: Outcome) {
  @news.push(Event { order: about.order, ticket: about.ticket, outcome })
}

// Brings the kitchen in line with the orders, and returns the new tickets that it needs.
pub fn Book.settle<E>(
  edit self,
  now: Moment,
  spare_life: Duration,
  withdraw: fn(Ticket) -> Sighting fails E,
) -> List<Ticket> {
  claim same_dishes(@orders, old @orders)
  claim if succeeds {
    has_every_place(@orders) and every order in @orders { has_every_ticket(order) }
  }

  claim if succeeds {
    every label: Label {
      @count(label) == (old self).count(label) + count_in(result, label)
    }
  }

  claim if succeeds {
    every i, new in result { new.number == old @next_ticket + i }
  }

  claim if succeeds {
    every new in result { is_in_its_place(new, @orders) }
  }

  claim if succeeds { has_counted_waste(self, old self) }
  claim if succeeds { tells_the_truth(@news, old @news) }
  claim if succeeds {
    @dropped.is_empty() and every leftover in old @dropped { is_answered(leftover, @news) }
  }

  claim if succeeds { keeps_uncaught_tickets(@orders, old @orders) }
  claim if succeeds { has_only_seen_progress(self, old self) }

  claim before Book.reuse(book, _) { has_fresh_spares(book, now, spare_life) }

  @join_line()
  @chase(withdraw)
  @bin_old_spares(now, spare_life)
  @reuse(withdraw)
  @order_remainder()
}

// Sends each part that has no place to the back, as listed.
fn Book.join_line(edit self) {
  claim has_same_tickets(self, old self) and keeps_tickets(@orders, old @orders)
  claim keeps_no_other(self, old self)
  claim has_every_place(@orders)
  claim @next_place >= old @next_place and every place: Int {
    count_placed(@orders, place)
      == count_placed(old @orders, place) + Int(old @next_place <= place < @next_place)
  }

  for edit order in @orders { order.join_line(edit @next_place) }
}

// A claim can't name a callback's calls, so they all go through here.
fn try_withdraw<E>(held: Ticket, withdraw: fn(Ticket) -> Sighting fails E) -> Sighting {
  withdraw(held)
}

// Tries to withdraw each dropped ticket. Only that attempt decides its fate, and never the progress
// that was last seen, since a station may have claimed it since.
fn Book.chase<E>(edit self, withdraw: fn(Ticket) -> Sighting fails E) {
  claim @orders == old @orders and has_counted_waste(self, old self)
  claim if succeeds { has_same_tickets(self, old self) }
  claim tells_the_truth(@news, old @news)
  claim if succeeds {
    @dropped.is_empty() and every leftover in old @dropped { is_answered(leftover, @news) }
  }

  claim has_only_seen_progress(self, old self)

  dropped = replace(edit @dropped, [])
  for at, leftover in dropped {
    invariant every label: Label {
      @count(label) + count_left(dropped[at..], label) == (old self).count(label)
    }

    invariant tells_the_truth(@news, old @news) and has_only_seen_progress(self, old self)
    invariant every chased in dropped[..at] { is_answered(chased, @news) }

    match try_withdraw(leftover.ticket, withdraw) {
      :withdrawn => @tell(leftover, :caught)
      :lost => @tell(leftover, :lost)
      :found(progress) => {
        @tell(leftover, :too_late)
        @keep_as_spare(leftover, progress)
      }
    }
  }
}

fn Book.bin_old_spares(edit self, now: Moment, life: Duration) {
  claim has_counted_waste(self, old self)
  claim has_fresh_spares(self, now, life)
  claim has_same_tickets(self, old self)
  claim adds_no_verdict(@news, old @news)
  claim every spare in @spares { (old @spares).has(spare) }

  spares = replace(edit @spares, [])
  for at, spare in spares {
    invariant every label: Label {
      @count(label) + count_left(spares[at..], label) == (old self).count(label)
    }

    if spare.ticket.is_too_old(now, life) {
      @write_off(spare, :binned)
    } else {
      @spares.push(spare)
    }
  }
}

fn Book.write_off(edit self, portion: Leftover, outcome: Outcome) {
  claim every title: Text {
    (@waste.get(title) else 0)
      == ((old @waste).get(title) else 0) + Int(title == portion.ticket.recipe.food.title())
  }

  claim @wasted() == (old self).wasted() + 1
  claim if outcome is :spoiled { adds_only_spoiled(@news, old @news) }

  @waste.get_or_insert(portion.ticket.recipe.food.title(), 0) += 1
  @tell(portion, outcome)
}

// Gives each spare to the oldest order that wants exactly that food and hasn't had its own started.
// An order's own ticket has to be caught first, or the portion would be cooked twice.
fn Book.reuse<E>(edit self, withdraw: fn(Ticket) -> Sighting fails E) {
  claim if succeeds { has_same_tickets(self, old self) }
  claim has_counted_waste(self, old self)
  claim tells_the_truth(@news, old @news)
  claim keeps_uncaught_tickets(@orders, old @orders) and same_line(@orders, old @orders)
  claim has_only_seen_progress(self, old self)

  @spares.sort_by(spare => spare.ticket.rank())
  for slot in slots(@orders) {
    invariant keeps_uncaught_tickets(@orders, old @orders)
      and has_only_seen_progress(self, old self)

    invariant same_line(@orders, old @orders)

    edit order = @orders[slot.order]
    edit part = order.dishes[slot.dish].parts[slot.part]
    offer_spare(order.name, edit part, edit @spares, edit @news, withdraw)
  }
}

fn offer_spare<E>(
  name: Name,
  edit part: Part,
  edit spares: List<Leftover>,
  edit news: List<Event>,
  withdraw: fn(Ticket) -> Sighting fails E,
) {
  claim every label: Label {
    part.count(label) + count_left(spares, label) + count_closed(news, label)
      == (old part).count(label) + count_left(old spares, label) + count_closed(old news, label)
  }

  claim count_binned(news) == count_binned(old news)
  claim every spare in spares { (old spares).has(spare) }
  claim if part.ticket is some(held) {
    old part.ticket == held or was_outrun(held) or any spare in old spares { spare.ticket == held }
  }

  claim tells_the_truth(news, old news)
  claim part.place == old part.place
  claim part.recipe == old part.recipe
    and if old part.ticket is some(held) { is_kept_or_caught(held, part) }

  if part.ticket is some(held) and held.is_started() { return }
  at = spares.find_where(spare => part.accepts(spare.ticket)) else return
  if part.ticket is some(held) {
    note(name, edit part, try_withdraw(held, withdraw), edit news)
  }

  if part.ticket is not none { return }

  spare = spares.remove(at)
  news.push(Event { order: name, ticket: spare.ticket, outcome: :reused(spare.order) })
  part.fill(spare.ticket)
}

// Gives a new ticket to each part that has none, and returns those tickets.
fn Book.order_remainder(edit self) -> List<Ticket> {
  claim every order in @orders { has_every_ticket(order) }
  claim every label: Label {
    @count(label) == (old self).count(label) + count_in(result, label)
  }

  claim @next_ticket == old @next_ticket + result.size
  claim every i, new in result { new.number == old @next_ticket + i }
  claim has_counted_waste(self, old self)
  claim adds_no_verdict(@news, old @news)
  claim keeps_tickets(@orders, old @orders) and same_line(@orders, old @orders)
  claim every new in result { is_in_its_place(new, @orders) }
  claim every held: Ticket {
    if @keeps(held) { (old self).keeps(held) or held.progress is :waiting }
  }

  var issued = List<Ticket>()
  for edit order in @orders {
    for dish_at, edit dish in order.dishes {
      invariant every i in 0..dish_at {
        every part in order.dishes[i].parts { part.ticket is not none }
      }

      for part_at, edit part in dish.parts {
        invariant every i in 0..part_at { dish.parts[i].ticket is not none }

        if part.ticket is not none { continue }
        new = Ticket { number: @next_ticket, recipe: part.recipe, place: part.place }
        @next_ticket += 1
        part.fill(new)
        @news.push(Event { order: order.name, ticket: new, outcome: :ordered })
        issued.push(new)
      }
    }
  }

  issued
}
