// The terms that the book's claims use. None of this runs.
part of book

// ---- What the orders ask for

// Whether the same orders ask for the same food, and have kept their places in line, whatever their
// tickets are.
spec fn same_dishes(orders: [Order], others: [Order]) -> Bool {
  orders.size == others.size and every i in 0..orders.size { is_same_order(orders[i], others[i]) }
}

spec fn is_same_order(order: Order, other: Order) -> Bool {
  order.name == other.name
    and order.dishes.size == other.dishes.size
    and every i in 0..order.dishes.size {
      order.dishes[i].parts.size == other.dishes[i].parts.size
        and every k in 0..order.dishes[i].parts.size {
          is_same_part(order.dishes[i].parts[k], other.dishes[i].parts[k])
        }
    }
}

spec fn is_same_part(part: Part, earlier: Part) -> Bool {
  part.recipe == earlier.recipe and (earlier.place is none or part.place == earlier.place)
}

spec fn was_added(order: Order, requests: [Request]) -> Bool {
  order.additions.has(requests.map(request => request.title).sorted())
}

pub spec fn Book.is_repeat(self, name: Name, titles: [Text], seen: Int?) -> Bool {
  seen is none
    and @orders.first_where(order => order.name == name) is some(order)
    and order.additions.has(titles.sorted())
}

spec fn has_every_ticket(order: Order) -> Bool {
  every dish in order.dishes {
    every part in dish.parts { part.ticket is not none }
  }
}

spec fn keeps_tickets(orders: [Order], earlier: [Order]) -> Bool {
  same_dishes(orders, earlier) and every i, order in earlier {
    every j, dish in order.dishes {
      every k, part in dish.parts {
        part.ticket is none or orders[i].dishes[j].parts[k].ticket == part.ticket
      }
    }
  }
}

// ---- Where each ticket is

// How many tickets with this label the book accounts for. It has them, or else its news says that
// they were caught, binned or lost.
pub spec fn Book.count(self, label: Label) -> Int {
  count_ordered(@orders, label)
    + count_left(@dropped, label)
    + count_left(@spares, label)
    + count_closed(@news, label)
}

spec fn count_ordered(orders: [Order], label: Label) -> Int {
  orders.sum(order => order.count(label))
}

spec fn count_left(leftovers: [Leftover], label: Label) -> Int {
  leftovers.sum(leftover => leftover.ticket.count(label))
}

spec fn count_closed(news: [Event], label: Label) -> Int {
  news.sum(event => if event.outcome is :caught | :too_old | :spoiled | :lost {
    event.ticket.count(label)
  } else {
    0
  })
}

// No two tickets have the same number, and no ticket has one that's still to be issued. The same
// goes for the parts and their places.
pub spec fn Book.is_sound(self) -> Bool {
  (every label: Label { @count(label) <= Int(label.number < @next_ticket) }) and @has_sound_line()
}

// No ticket was copied, lost or given other food.
spec fn has_same_tickets(book: Book, earlier: Book) -> Bool {
  every label: Label { book.count(label) == earlier.count(label) }
}

spec fn Book.wasted(self) -> Int { @waste.values().sum() }

spec fn count_binned(news: [Event]) -> Int {
  news.count(event => event.outcome is :too_old | :spoiled)
}

// The waste has grown by one for each portion that was binned since.
spec fn has_counted_waste(book: Book, earlier: Book) -> Bool {
  book.wasted() - earlier.wasted() == count_binned(book.news) - count_binned(earlier.news)
}

// ---- Places in line

spec fn count_placed(orders: [Order], place: Int) -> Int {
  orders.sum(order => order.count_placed(place))
}

spec fn Book.has_sound_line(self) -> Bool {
  every place: Int { count_placed(@orders, place) <= Int(place < @next_place) }
}

spec fn same_line(orders: [Order], earlier: [Order]) -> Bool {
  every place: Int { count_placed(orders, place) == count_placed(earlier, place) }
}

spec fn has_every_place(orders: [Order]) -> Bool {
  every order in orders {
    every dish in order.dishes {
      every part in dish.parts { part.place is not none }
    }
  }
}

// A part has this very ticket, and the place that's written on it.
spec fn is_in_its_place(held: Ticket, orders: [Order]) -> Bool {
  any order in orders {
    any dish in order.dishes { is_in_dish(held, dish) }
  }
}

spec fn is_in_dish(held: Ticket, dish: Dish) -> Bool {
  any part in dish.parts { part.ticket == held and part.place == held.place }
}

// ---- What came of the withdrawals

pub spec fn Book.unread(self) -> [Event] { @news }

spec fn verdict(sighting: Sighting) -> Outcome {
  match sighting {
    :withdrawn => :caught
    :found(_) => :too_late
    :lost => :lost
  }
}

spec fn is_verdict(event: Event) -> Bool { event.outcome is :caught | :too_late | :lost }

// A withdrawal of that very ticket ended as the event says.
pub spec fn is_true(event: Event) -> Bool {
  any try_withdraw(held, _) returned sighting {
    held == event.ticket and verdict(sighting) == event.outcome
  }
}

// The news says what came of withdrawing this ticket.
spec fn is_answered(leftover: Leftover, news: [Event]) -> Bool {
  any event in news {
    event.order == leftover.order and event.ticket == leftover.ticket and is_true(event)
  }
}

// Each new verdict is what came of withdrawing that ticket, and no withdrawal that won is left out.
spec fn tells_the_truth(news: [Event], earlier: [Event]) -> Bool {
  earlier.is_prefix_of(news)
    and (every i in earlier.size..news.size {
      if is_verdict(news[i]) { is_true(news[i]) }
    })
    and every try_withdraw(held, _) returned sighting {
      if sighting is :withdrawn {
        any event in news { event.ticket == held and event.outcome is :caught }
      }
    }
}

spec fn adds_no_verdict(news: [Event], earlier: [Event]) -> Bool {
  earlier.is_prefix_of(news) and every i in earlier.size..news.size { not is_verdict(news[i]) }
}

spec fn adds_only_spoiled(news: [Event], earlier: [Event]) -> Bool {
  earlier.is_prefix_of(news) and every i in earlier.size..news.size { news[i].outcome is :spoiled }
}

// An order never gives up started food, or a waiting ticket that could still be cooked.
spec fn keeps_uncaught_tickets(orders: [Order], earlier: [Order]) -> Bool {
  same_dishes(orders, earlier) and every i, order in earlier {
    every j, dish in order.dishes {
      every k, part in dish.parts {
        if part.ticket is some(held) { is_kept_or_caught(held, orders[i].dishes[j].parts[k]) }
      }
    }
  }
}

spec fn is_kept_or_caught(held: Ticket, part: Part) -> Bool {
  part.ticket == held
    or (held.progress is :waiting and part.ticket is some(kept) and kept.is_same(held))
    or (held.progress is :waiting and was_stopped(held))
}

spec fn was_stopped(held: Ticket) -> Bool {
  any try_withdraw(tried, _) returned sighting { tried.is_same(held) and sighting is not :found(_) }
}

// ---- What was seen on the rails

// Whether an order has this very ticket, with this progress, or it's a spare.
pub spec fn Book.keeps(self, held: Ticket) -> Bool {
  (any order in @orders { order.holds(held) }) or any spare in @spares { spare.ticket == held }
}

spec fn Book.has_finished(self, number: Int) -> Bool {
  any held: Ticket {
    @keeps(held) and held.number == number and held.progress is :done(_, _)
  }
}

// No ticket's progress was touched.
spec fn keeps_no_other(book: Book, earlier: Book) -> Bool {
  every held: Ticket {
    if book.keeps(held) { earlier.keeps(held) }
  }
}

spec fn has_fresh_spares(book: Book, now: Moment, life: Duration) -> Bool {
  every spare in book.spares { is_fresh(spare.ticket, now, life) }
}

// It's neither stale nor expired.
spec fn is_fresh(held: Ticket, now: Moment, life: Duration) -> Bool {
  match held.progress {
    :waiting => true
    :cooking(started) => now - started - held.recipe.cooking_time() < life
    :done(finished, none) => now - finished < life
    :done(finished, some(started)) =>
      now - finished < life and finished - started - held.recipe.cooking_time() < life
  }
}

spec fn was_seen(held: Ticket) -> Bool {
  any look_for(sought, _) returned sighting {
    sought.is_same(held) and sighting == :found(held.progress)
  }
}

pub spec fn was_outrun(held: Ticket) -> Bool {
  any try_withdraw(tried, _) returned sighting {
    tried.is_same(held) and sighting == :found(held.progress)
  }
}

// No progress is made up, or passed from one ticket to another.
spec fn has_only_seen_progress(book: Book, earlier: Book) -> Bool {
  every held: Ticket {
    if book.keeps(held) {
      earlier.keeps(held) or was_outrun(held) or held.progress is :waiting
    }
  }
}

// A look for that very ticket found it withdrawn, or didn't find it on its rail.
spec fn is_missing(event: Event) -> Bool {
  any look_for(sought, _) returned sighting {
    sought == event.ticket
      and ((event.outcome is :caught and sighting is :withdrawn)
        or (event.outcome is :lost and sighting is not :found(_)))
  }
}

spec fn tells_what_is_missing(news: [Event], earlier: [Event]) -> Bool {
  earlier.is_prefix_of(news) and every i in earlier.size..news.size { is_missing(news[i]) }
}

// ---- Slots

spec fn ticket_at(orders: [Order], slot: Slot) -> Ticket? {
  (try (try (try orders.get(slot.order)).dishes.get(slot.dish)).parts.get(slot.part)).ticket
}

spec fn is_listed_before(orders: [Order], all: [Slot], i: Int, j: Int, k: Int) -> Bool {
  every slot: Slot {
    if ticket_at(orders, slot) is not none
        and (slot.order < i
          or (slot.order == i and (slot.dish < j or (slot.dish == j and slot.part < k)))) {
      all.has(slot)
    }
  }
}
