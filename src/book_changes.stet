// The changes that waiters make. They only alter the book, and `settle` then has the kitchen
// follow.
part of book

// Accepts a new order. Returns false if it's there already, so that a waiter can safely try again.
pub fn Book.open(edit self, name: Name, requests: [Request]) -> Bool {
  claim if succeeds {
    @orders.any(order => order.name == name and is_order_for(order, requests))
  }

  claim if (old @orders).any(order => order.name == name) { @orders == old @orders }
  claim has_same_tickets(self, old self) and keeps_no_other(self, old self)

  if @orders.first_where(order => order.name == name) is some(existing) {
    if not existing.asks_for(requests) { fail Refusal.already_open(name) }
    return false
  }

  // A waiter may still be looking at a closed order of this name, so its revisions aren't reused.
  @orders.push(Order.new(name, @closed_revision + 1, requests))
  true
}

// Accepts a new list of dishes for an order. Returns false if it has them already. With `seen`, it
// refuses to overwrite a revision that the waiter doesn't know of.
pub fn Book.amend(edit self, name: Name, requests: [Request], seen: Int?) -> Bool {
  claim if succeeds {
    @orders.any(order => order.name == name and is_order_for(order, requests))
  }

  claim if fails { @orders == old @orders }
  claim @orders.size == old @orders.size and every i in 0..@orders.size {
    (old @orders)[i].name == name or @orders[i] == (old @orders)[i]
  }

  claim every i, order in old @orders { @orders[i].additions == order.additions }
  claim has_same_tickets(self, old self) and keeps_no_other(self, old self)

  at = @position(name)
  edit order = @orders[at]
  if order.asks_for(requests) { return false }
  if seen is some(revision) and revision != order.revision {
    fail Refusal.wrong_revision(name, order.revision)
  }

  @drop(name, order.amend(requests))
  true
}

// A waiter who doesn't give a revision may only be trying again, so she can't add the same dishes
// twice.
pub fn Book.refuse_repeat(self, name: Name, titles: [Text], seen: Int?) {
  claim fails == @is_repeat(name, titles, seen)

  found = @orders.first_where(order => order.name == name) else return
  if seen is none and found.additions.has(titles.sorted()) {
    fail Refusal.added_already(name, found.revision)
  }
}

// Accepts more dishes for an order, as an amendment that lists the ones that it has first. They
// have to have passed `refuse_repeat`.
pub fn Book.add(edit self, name: Name, requests: [Request], seen: Int?) {
  proved require not @is_repeat(name, requests.map(request => request.title), seen)
  claim if fails { identical(self, old self) }
  claim if (old @orders).first_where(order => order.name == name) is some(order) {
    if seen is none or seen == order.revision { succeeds } else { fails or requests.is_empty() }
  } else {
    fails
  }

  // It gives up no ticket, and touches no other order.
  claim identical(self, Book { ..old self, orders: @orders })
  claim @orders.size == old @orders.size
    and every i, order in old @orders { order.name == name or @orders[i] == order }

  claim has_same_tickets(self, old self) and keeps_no_other(self, old self)
  claim if succeeds and not requests.is_empty() {
    any i, order in old @orders {
      order.name == name
        and is_extended(@orders[i], order, requests)
        and was_added(@orders[i], requests)
        and every titles in order.additions { @orders[i].additions.has(titles) }
    }
  }

  at = @position(name)
  _ = @amend(name, @dishes(name).map(dish => dish.request()) + requests, seen)
  @orders[at].additions.push_unique(requests.map(request => copy request.title).sorted())
}

pub fn Book.cancel(edit self, name: Name) {
  claim has_same_tickets(self, old self) and keeps_no_other(self, old self)
  claim if succeeds {
    any at, order in old @orders { order.name == name and @orders == (old @orders).without(at) }
  }

  canceled = @orders.remove(@position(name))
  @closed_revision = max(@closed_revision, canceled.revision)
  @drop(name, canceled.tickets())
}

fn Book.drop(edit self, name: Name, tickets: [Ticket]) {
  claim every label: Label {
    @count(label) == (old self).count(label) + count_in(tickets, label)
  }

  for unwanted in tickets { @dropped.push(Leftover { order: name, ticket: unwanted }) }
}

// Closes an order whose dishes go out together, and returns it.
pub fn Book.serve(edit self, name: Name) -> Order {
  claim if succeeds { result.name == name and (old @orders).has(result) }
  claim if succeeds {
    every dish in result.dishes {
      every part in dish.parts { is_finished_as_asked(part) }
    }
  }

  claim if fails { @orders == old @orders }
  claim if succeeds {
    every label: Label {
      @count(label) + result.count(label) == (old self).count(label)
    }
  }

  at = @position(name)
  if not @orders[at].is_ready() { fail Refusal.not_ready(name) }
  @closed_revision = max(@closed_revision, @orders[at].revision)
  @orders.remove(at)
}

// Throws away finished food, or none of it if a number is anything else. Returns the orders that
// lost some, whose parts are left empty for `settle` to fill.
pub fn Book.bin(edit self, numbers: [Int]) -> Set<Name> {
  claim succeeds == every number in numbers { (old self).has_finished(number) }
  claim if fails { identical(self, old self) }
  claim same_dishes(@orders, old @orders)

  // Just those portions go, and each is counted as waste once.
  claim if succeeds {
    every held: Ticket {
      @keeps(held) == ((old self).keeps(held) and not numbers.has(held.number))
    }
  }

  claim has_same_tickets(self, old self) and has_counted_waste(self, old self)
  claim adds_only_spoiled(@news, old @news)

  @check_finished(numbers)
  spoiled = Set.of(numbers)
  var portions = take_plated(edit @orders, spoiled)
  losers = Set.of(portions.map(portion => portion.order))
  portions.append(@spares.filter(spare => spoiled.has(spare.ticket.number)))
  @spares.retain(spare => not spoiled.has(spare.ticket.number))
  prove every label: Label {
    count_left(old @spares, label)
      == count_left(@spares, label)
        + count_left((old @spares).filter(spare => spoiled.has(spare.ticket.number)), label)
  }

  prove every label: Label {
    @count(label) + count_left(portions, label) == (old self).count(label)
  }

  portions.sort_by(portion => portion.ticket.number)
  for at, portion in portions {
    invariant every label: Label {
      @count(label) + count_left(portions[at..], label) == (old self).count(label)
    }

    invariant has_counted_waste(self, old self) and adds_only_spoiled(@news, old @news)

    @write_off(portion, :spoiled)
  }

  losers
}

fn Book.check_finished(self, numbers: [Int]) {
  claim succeeds == every number in numbers { @has_finished(number) }

  kept = @orders.flat_map(order => order.tickets()) + @spares.map(spare => spare.ticket)
  finished = Set.of(kept.filter(held => held.progress is :done(_, _)).map(held => held.number))
  prove every held: Ticket { kept.has(held) == @keeps(held) }
  prove every number: Int { finished.has(number) == @has_finished(number) }
  if numbers.first_where(number => not finished.has(number)) is some(first) {
    fail Refusal.not_finished(first)
  }
}

// Takes the tickets that have these numbers out of their parts.
fn take_plated(edit orders: List<Order>, numbers: Set<Int>) -> List<Leftover> {
  claim same_dishes(orders, old orders) and same_line(orders, old orders)
  claim every label: Label {
    count_ordered(orders, label) + count_left(result, label) == count_ordered(old orders, label)
  }

  claim every i, order in old orders {
    every j, dish in order.dishes {
      every k, part in dish.parts {
        orders[i].dishes[j].parts[k].ticket
          == if part.ticket is some(held) and numbers.has(held.number) { none } else { part.ticket }
      }
    }
  }

  var taken = List<Leftover>()
  parts = slots(orders)
  for at, slot in parts {
    invariant same_dishes(orders, old orders) and same_line(orders, old orders)
    invariant every label: Label {
      count_ordered(orders, label) + count_left(taken, label) == count_ordered(old orders, label)
    }

    invariant every other: Slot {
      if ticket_at(orders, other) is some(held) {
        ticket_at(old orders, other) == held
          and (not numbers.has(held.number) or parts[at..].has(other))
      } else {
        ticket_at(old orders, other) is not some(held) or numbers.has(held.number)
      }
    }

    edit order = orders[slot.order]
    edit part = order.dishes[slot.dish].parts[slot.part]
    if part.ticket is some(held) and numbers.has(held.number) {
      prove every label: Label { part.count(label) == held.count(label) }
      taken.push(Leftover { order: order.name, ticket: held })
      part.clear()
      prove every label: Label { part.count(label) == 0 }
    }
  }

  prove every i, order in orders {
    every j, dish in order.dishes {
      every k, part in dish.parts {
        ticket_at(orders, Slot { order: i, dish: j, part: k }) == part.ticket
          and ticket_at(old orders, Slot { order: i, dish: j, part: k })
            == (old orders)[i].dishes[j].parts[k].ticket
      }
    }
  }

  taken
}
