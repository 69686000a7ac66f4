// How the book catches up with what the stations have done.
part of book

// A claim can't name a callback's calls, so they all go through here.
fn look_for<E>(held: Ticket, locate: fn(Ticket) -> Sighting fails E) -> Sighting { locate(held) }

pub fn Book.observe<E>(edit self, locate: fn(Ticket) -> Sighting fails E) {
  claim same_dishes(@orders, old @orders)
  claim if succeeds { has_same_tickets(self, old self) }
  claim if succeeds {
    @wasted() + @spares.size == (old self).wasted() + old @spares.size
  }

  claim if succeeds {
    every held: Ticket {
      if @keeps(held) { was_seen(held) }
    }
  }

  claim if succeeds { tells_what_is_missing(@news, old @news) }

  @observe_orders(locate)
  prove every i, order in @orders {
    every j, dish in order.dishes {
      every k, part in dish.parts {
        ticket_at(@orders, Slot { order: i, dish: j, part: k }) == part.ticket
      }
    }
  }

  @observe_spares(locate)
}

fn Book.observe_orders<E>(edit self, locate: fn(Ticket) -> Sighting fails E) {
  claim same_dishes(@orders, old @orders) and has_same_tickets(self, old self)
  claim same_line(@orders, old @orders)
  claim tells_what_is_missing(@news, old @news)
  claim if succeeds {
    every slot: Slot {
      if ticket_at(@orders, slot) is some(held) { was_seen(held) }
    }
  }

  parts = slots(@orders)
  for at, slot in parts {
    invariant has_same_tickets(self, old self) and same_dishes(@orders, old @orders)
    invariant same_line(@orders, old @orders)
    invariant tells_what_is_missing(@news, old @news)
    invariant every other: Slot {
      if ticket_at(@orders, other) is some(held) { was_seen(held) or parts[at..].has(other) }
    }

    edit order = @orders[slot.order]
    edit part = order.dishes[slot.dish].parts[slot.part]
    if part.ticket is some(held) {
      note(order.name, edit part, look_for(held, locate), edit @news)
    }
  }
}

fn Book.observe_spares<E>(edit self, locate: fn(Ticket) -> Sighting fails E) {
  claim if succeeds { has_same_tickets(self, old self) }
  claim if succeeds {
    @wasted() + @spares.size == (old self).wasted() + old @spares.size
  }

  claim tells_what_is_missing(@news, old @news)
  claim every spare in @spares { was_seen(spare.ticket) }

  spares = replace(edit @spares, [])
  for at, spare in spares {
    invariant every label: Label {
      @count(label) + count_left(spares[at..], label) == (old self).count(label)
    }

    invariant tells_what_is_missing(@news, old @news)
    invariant every kept in @spares { was_seen(kept.ticket) }

    if look_for(spare.ticket, locate) is :found(progress) {
      @keep_as_spare(spare, progress)
    } else {
      @write_off(spare, :lost)
    }
  }
}
