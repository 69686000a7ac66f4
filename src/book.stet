// The open orders, and the tickets that were issued for them. It touches no files: the terminal
// tells it what's on the rails. This file has the book itself, and what its parts share.
part book_changes, book_observe, book_settle, book_checks, book_formats, book_terms

import error
import json { Json }
import ./food { Name, Request }
import ./order { Dish, Order, Part, is_extended, is_finished_as_asked, is_order_for }
import ./ticket { Label, Progress, Sighting, Ticket, count_in }

// No saved field has a default, or a book that had lost its orders would pass for an empty one.
pub type Book {
  pub readonly next_ticket: Int,
  next_place: Int,                      // the back of every station's line
  pub readonly orders: List<Order>,     // oldest first
  dropped: List<Leftover>,              // no longer wanted, and not yet chased
  pub readonly spares: List<Leftover>,  // no longer wanted, but started
  pub readonly waste: Map<Text, Int>,   // how many portions of each food were thrown away
  closed_revision: Int,                 // the highest that a served or canceled order had
  news: List<Event> = [],
}
  // The four exceptions are private, and put back a ticket that their caller has just taken out.
  claim every method except [drop, keep_as_spare, tell, write_off] {
    if succeeds and (old self).is_sound() { @is_sound() and @next_ticket >= old @next_ticket }
  }

// A ticket that an order has given up.
pub data Leftover { order: Name, ticket: Ticket }

// Something that happened to one of an order's tickets.
pub data Event { order: Name, ticket: Ticket, outcome: Outcome }

// Food is binned for one of two reasons: it's too old to reuse, or a waiter says that it's spoiled.
pub type Outcome = ordered | caught | too_late | reused(from: Name) | too_old | spoiled | lost

pub type Refusal =
  | not_open(Name)
  | already_open(Name)
  | not_ready(Name)
  | not_finished(number: Int)
  | wrong_revision(Name, revision: Int)
  | added_already(Name, revision: Int)

pub Refusal is Shown {
  fn text(self) -> LogLine {
    match self {
      :not_open(name) => "there's no open order {name}"
      :already_open(name) => "order {name} is already open with other dishes"
      :not_ready(name) => "order {name} isn't ready"
      :not_finished(number) => "#{number} isn't finished food, so nothing was binned"
      :wrong_revision(name, revision) =>
        "order {name} is at revision {revision}, so look at it again"
      :added_already(name, revision) =>
        "these dishes were added already to order {name}, and --revision {revision} adds them again"
    }
  }
}

pub fn Book.new() -> Book {
  claim result.is_sound()

  Book {
    next_ticket: 1,
    next_place: 1,
    orders: [],
    dropped: [],
    spares: [],
    waste: Map(),
    closed_revision: 0,
  }
}

fn Book.position(self, name: Name) -> Size {
  @orders.find_where(order => order.name == name) else fail Refusal.not_open(name)
}

pub fn Book.order(self, name: Name) -> read Order { @orders[@position(name)] }

// An order that isn't open has none.
pub fn Book.dishes(self, name: Name) -> [Dish] {
  claim if @orders.any(order => order.name == name) {
    any order in @orders { order.name == name and order.dishes == result }
  } else {
    result.is_empty()
  }

  found = @orders.first_where(order => order.name == name) else return []
  found.dishes
}

pub fn Book.tickets(self) -> List<Ticket> {
  claim every label: Label {
    count_in(result, label) + count_closed(@news, label) == @count(label)
  }

  ordered = @orders.flat_map(order => order.tickets())
  left = (@dropped + @spares).map(leftover => leftover.ticket)
  prove every label: Label { count_in(ordered, label) == count_ordered(@orders, label) }

  ordered + left
}

fn Book.parts(self) -> List<Part> {
  claim every place: Int {
    result.count(part => part.place == place) == count_placed(@orders, place)
  }

  @orders.flat_map(order => order.parts())
}

// The tickets that the news calls lost.
pub fn Book.lost_tickets(self) -> List<Ticket> {
  @news.filter(event => event.outcome is :lost).map(event => event.ticket)
}

pub fn Book.take_news(edit self) -> List<Event> { replace(edit @news, []) }

fn Book.keep_as_spare(edit self, take leftover: Leftover, progress: Progress) {
  leftover.ticket.progress = progress
  @spares.push(leftover)
}

fn Book.tell(edit self, about: Leftover, outcome: Outcome) {
  @news.push(Event { order: about.order, ticket: about.ticket, outcome })
}

fn Book.write_off(edit self, portion: Leftover, outcome: Outcome) {
  claim every title: Text {
    (@waste.get(title) else 0)
      == ((old @waste).get(title) else 0) + Int(title == portion.ticket.recipe.food.title())
  }

  claim @wasted() == (old self).wasted() + 1
  claim if outcome is :spoiled { adds_only_spoiled(@news, old @news) }

  @waste.get_or_insert(portion.ticket.recipe.food.title(), 0) += 1
  @tell(portion, outcome)
}

// Where a part is in the orders.
data Slot { order: Size, dish: Size, part: Size }

fn slots(orders: [Order]) -> List<Slot> {
  claim every slot: Slot {
    if ticket_at(orders, slot) is not none { result.has(slot) }
  }

  var all = List<Slot>()
  for i, order in orders {
    for j, dish in order.dishes {
      for k in 0..dish.parts.size {
        invariant is_listed_before(orders, all, i, j, k)

        all.push(Slot { order: i, dish: j, part: k })
      }
    }
  }

  all
}

// Notes where a part's ticket was seen. One that will never be cooked leaves the part empty.
fn note(name: Name, edit part: Part, sighting: Sighting, edit news: List<Event>) {
  claim every label: Label {
    part.count(label) + count_closed(news, label)
      == (old part).count(label) + count_closed(old news, label)
  }

  held = part.ticket else panic("only a part that has a ticket is looked for")
  match sighting {
    :found(progress) => return part.set_progress(progress)
    :withdrawn => news.push(Event { order: name, ticket: held, outcome: :caught })
    :lost => news.push(Event { order: name, ticket: held, outcome: :lost })
  }

  part.clear()
}
