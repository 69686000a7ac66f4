// The open orders, and the tickets that were issued for them. It touches no files: the terminal
// tells it what's on the rails.
import json { Json }
import ./food { Name, Request }
import ./order { Order, Part, is_finished_as_asked, is_order_for }
import ./ticket { Progress, Sighting, Ticket }

pub type Book {
  pub readonly next_ticket: Int = 1,
  pub readonly orders: List<Order> = [],       // oldest first
  dropped: List<Leftover> = [],                // no longer wanted, and not yet chased
  pub readonly spares: List<Leftover> = [],    // no longer wanted, but started
  pub readonly waste: Map<Text, Int> = Map(),  // how many portions of each food were thrown away
  news: List<Event> = [],
}

pub Book is Json {
  is_saved = true
  skip news
}

// A ticket that an order has given up.
pub data Leftover { order: Name, ticket: Ticket }

// Something that happened to one of an order's tickets.
pub data Event { order: Name, ticket: Ticket, outcome: Outcome }
pub type Outcome = ordered | caught | too_late | reused(from: Name) | binned | lost

pub type Refusal =
  | not_open(Name)
  | already_open(Name)
  | not_ready(Name)
  | stale(Name, revision: Int)

pub Refusal is Shown {
  fn text(self) -> LogLine {
    match self {
      :not_open(name) => "there's no open order {name}"
      :already_open(name) => "order {name} is already open with other dishes"
      :not_ready(name) => "order {name} isn't ready"
      :stale(name, revision) => "order {name} is at revision {revision}, so look at it again"
    }
  }
}

pub fn Book.new() -> Book { Book {} }

fn Book.position(self, name: Name) -> Size {
  @orders.find_where(order => order.name == name) else fail Refusal.not_open(name)
}

pub fn Book.order(self, name: Name) -> read Order { @orders[@position(name)] }

pub fn Book.tickets(self) -> List<Ticket> {
  @orders.flat_map(order => order.tickets()) + (@dropped + @spares).map(leftover => leftover.ticket)
}

pub fn Book.take_news(edit self) -> List<Event> { replace(edit @news, []) }

// Accepts a new order. Returns false if it's there already, so that a waiter can safely try again.
pub fn Book.open(edit self, name: Name, requests: [Request]) -> Bool {
  claim if succeeds {
    @orders.any(order => order.name == name and is_order_for(order, requests))
  }

  claim if (old @orders).any(order => order.name == name) { @orders == old @orders }

  if @orders.first_where(order => order.name == name) is some(existing) {
    if not existing.asks_for(requests) { fail Refusal.already_open(name) }
    return false
  }

  @orders.push(Order.new(name, requests))
  true
}

// Accepts a new list of dishes for an order. Returns false if it has them already. With `seen`, it
// refuses to overwrite a revision that the waiter doesn't know of.
pub fn Book.amend(edit self, name: Name, requests: [Request], seen: Int?) -> Bool {
  claim if succeeds {
    @orders.any(order => order.name == name and is_order_for(order, requests))
  }

  claim if fails { @orders == old @orders }
  claim @orders.size == old @orders.size and every i in 0..@orders.size {
    (old @orders)[i].name == name or @orders[i] == (old @orders)[i]
  }

  at = @position(name)
  edit order = @orders[at]
  if order.asks_for(requests) { return false }
  if seen is some(revision) and revision != order.revision {
    fail Refusal.stale(name, order.revision)
  }

  @drop(name, order.amend(requests))
  true
}

pub fn Book.cancel(edit self, name: Name) {
  canceled = @orders.remove(@position(name))
  @drop(name, canceled.tickets())
}

fn Book.drop(edit self, name: Name, tickets: [Ticket]) {
  for unwanted in tickets { @dropped.push(Leftover { order: name, ticket: unwanted }) }
}

// Closes an order whose dishes go out together, and returns it.
pub fn Book.serve(edit self, name: Name) -> Order {
  claim if succeeds { result.name == name and (old @orders).has(result) }
  claim if succeeds {
    every dish in result.dishes {
      every part in dish.parts { is_finished_as_asked(part) }
    }
  }

  claim if fails { @orders == old @orders }

  at = @position(name)
  if not @orders[at].is_ready() { fail Refusal.not_ready(name) }
  @orders.remove(at)
}

// Whether the same orders ask for the same food, whatever their tickets are.
spec fn same_dishes(orders: [Order], others: [Order]) -> Bool {
  orders.size == others.size and every i in 0..orders.size { is_same_order(orders[i], others[i]) }
}

spec fn is_same_order(order: Order, other: Order) -> Bool {
  order.name == other.name
    and order.dishes.size == other.dishes.size
    and every i in 0..order.dishes.size {
      order.dishes[i].parts.size == other.dishes[i].parts.size
        and every k in 0..order.dishes[i].parts.size {
          order.dishes[i].parts[k].recipe == other.dishes[i].parts[k].recipe
        }
    }
}

spec fn has_every_ticket(order: Order) -> Bool {
  every dish in order.dishes {
    every part in dish.parts { part.ticket is not none }
  }
}

fn edit_parts<E>(edit orders: List<Order>, change: fn(Name, edit Part) fails E) {
  for edit order in orders {
    for edit dish in order.dishes {
      for edit part in dish.parts { change(order.name, edit part) }
    }
  }
}

// Notes where a part's ticket was seen. One that will never be cooked leaves the part empty.
fn note(name: Name, edit part: Part, sighting: Sighting, edit news: List<Event>) {
  held = part.ticket else panic("only a part that has a ticket is looked for")
  match sighting {
    :found(progress) => return part.set_progress(progress)
    :withdrawn => news.push(Event { order: name, ticket: held, outcome: :caught })
    :lost => news.push(Event { order: name, ticket: held, outcome: :lost })
  }

  part.clear()
}

// Catches up with what the stations have done.
pub fn Book.observe<E>(edit self, locate: fn(Ticket) -> Sighting fails E) {
  claim same_dishes(@orders, old @orders)

  edit_parts(edit @orders, (name, edit part) => {
    if part.ticket is some(held) { note(name, edit part, locate(held), edit @news) }
  })

  for spare in replace(edit @spares, []) {
    if locate(spare.ticket) is :found(progress) {
      @keep_as_spare(spare, progress)
    } else {
      @write_off(spare, :lost)
    }
  }
}

fn Book.keep_as_spare(edit self, take leftover: Leftover, progress: Progress) {
  leftover.ticket.progress = progress
  @spares.push(leftover)
}

fn Book.tell(edit self, about: Leftover, outcome: Outcome) {
  @news.push(Event { order: about.order, ticket: about.ticket, outcome })
}

// Brings the kitchen in line with the orders, and returns the new tickets that it needs.
pub fn Book.settle<E>(
  edit self,
  now: Moment,
  spare_life: Duration,
  withdraw: fn(Ticket) -> Sighting fails E,
) -> List<Ticket> {
  claim same_dishes(@orders, old @orders)
  claim if succeeds {
    every order in @orders { has_every_ticket(order) }
  }

  @chase(withdraw)
  @bin_stale_spares(now, spare_life)
  @reuse(withdraw)
  @order_remainder()
}

// Tries to withdraw each dropped ticket. Only that attempt decides its fate, and never the progress
// that was last seen, since a station may have claimed it since.
fn Book.chase<E>(edit self, withdraw: fn(Ticket) -> Sighting fails E) {
  claim @orders == old @orders

  for leftover in replace(edit @dropped, []) {
    match withdraw(leftover.ticket) {
      :withdrawn => @tell(leftover, :caught)
      :lost => @tell(leftover, :lost)
      :found(progress) => {
        @tell(leftover, :too_late)
        @keep_as_spare(leftover, progress)
      }
    }
  }
}

fn Book.bin_stale_spares(edit self, now: Moment, life: Duration) {
  claim every spare in @spares {
    if spare.ticket.progress is :done(since) { now - since < life }
  }

  for spare in replace(edit @spares, []) {
    if spare.ticket.progress is :done(since) and now - since >= life {
      @write_off(spare, :binned)
    } else {
      @spares.push(spare)
    }
  }
}

fn Book.write_off(edit self, spare: Leftover, outcome: Outcome) {
  @waste.increment(spare.ticket.recipe.food.title())
  @tell(spare, outcome)
}

// Gives each spare to the oldest order that wants exactly that food and hasn't had its own started.
// An order's own ticket has to be caught first, or the portion would be cooked twice.
fn Book.reuse<E>(edit self, withdraw: fn(Ticket) -> Sighting fails E) {
  @spares.sort_by(spare => spare.ticket.rank())
  edit_parts(edit @orders, (name, edit part) => {
    if part.ticket is some(held) and held.is_started() { return }
    at = @spares.find_where(spare => part.accepts(spare.ticket)) else return
    if part.ticket is some(held) { note(name, edit part, withdraw(held), edit @news) }
    if part.ticket is not none { return }

    spare = @spares.remove(at)
    @news.push(Event { order: name, ticket: spare.ticket, outcome: :reused(spare.order) })
    part.fill(spare.ticket)
  })
}

// Gives a new ticket to each part that has none, and returns those tickets.
fn Book.order_remainder(edit self) -> List<Ticket> {
  claim every order in @orders { has_every_ticket(order) }

  var issued = List<Ticket>()
  for edit order in @orders {
    for dish_at, edit dish in order.dishes {
      invariant every i in 0..dish_at {
        every part in order.dishes[i].parts { part.ticket is not none }
      }

      for part_at, edit part in dish.parts {
        invariant every i in 0..part_at { dish.parts[i].ticket is not none }

        if part.ticket is not none { continue }
        new = Ticket { number: @next_ticket, recipe: part.recipe }
        @next_ticket += 1
        part.fill(new)
        @news.push(Event { order: order.name, ticket: new, outcome: :ordered })
        issued.push(new)
      }
    }
  }

  issued
}
