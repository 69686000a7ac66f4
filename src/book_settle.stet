// How the kitchen follows the book: tickets are withdrawn, spares binned or reused, and the rest
// ordered.
part of book

// Brings the kitchen in line with the orders, and returns the new tickets that it needs.
pub fn Book.settle<E>(
  edit self,
  now: Moment,
  spare_life: Duration,
  withdraw: fn(Ticket) -> Sighting fails E,
) -> List<Ticket> {
  claim same_dishes(@orders, old @orders)
  claim if succeeds {
    has_every_place(@orders) and every order in @orders { has_every_ticket(order) }
  }

  claim if succeeds {
    every label: Label {
      @count(label) == (old self).count(label) + count_in(result, label)
    }
  }

  claim if succeeds {
    every i, new in result { new.number == old @next_ticket + i }
  }

  claim if succeeds {
    every new in result { is_in_its_place(new, @orders) }
  }

  claim if succeeds { has_counted_waste(self, old self) }
  claim if succeeds { tells_the_truth(@news, old @news) }
  claim if succeeds {
    @dropped.is_empty() and every leftover in old @dropped { is_answered(leftover, @news) }
  }

  claim if succeeds { keeps_uncaught_tickets(@orders, old @orders) }
  claim if succeeds { has_only_seen_progress(self, old self) }

  claim before Book.reuse(book, _) { has_fresh_spares(book, now, spare_life) }

  @join_line()
  @chase(withdraw)
  @bin_old_spares(now, spare_life)
  @reuse(withdraw)
  @order_remainder()
}

// Sends each part that has no place to the back, as listed.
fn Book.join_line(edit self) {
  claim has_same_tickets(self, old self) and keeps_tickets(@orders, old @orders)
  claim keeps_no_other(self, old self)
  claim has_every_place(@orders)
  claim @next_place >= old @next_place and every place: Int {
    count_placed(@orders, place)
      == count_placed(old @orders, place) + Int(old @next_place <= place < @next_place)
  }

  for edit order in @orders { order.join_line(edit @next_place) }
}

// A claim can't name a callback's calls, so they all go through here.
fn try_withdraw<E>(held: Ticket, withdraw: fn(Ticket) -> Sighting fails E) -> Sighting {
  withdraw(held)
}

// Tries to withdraw each dropped ticket. Only that attempt decides its fate, and never the progress
// that was last seen, since a station may have claimed it since.
fn Book.chase<E>(edit self, withdraw: fn(Ticket) -> Sighting fails E) {
  claim @orders == old @orders and has_counted_waste(self, old self)
  claim if succeeds { has_same_tickets(self, old self) }
  claim tells_the_truth(@news, old @news)
  claim if succeeds {
    @dropped.is_empty() and every leftover in old @dropped { is_answered(leftover, @news) }
  }

  claim has_only_seen_progress(self, old self)

  dropped = replace(edit @dropped, [])
  for at, leftover in dropped {
    invariant every label: Label {
      @count(label) + count_left(dropped[at..], label) == (old self).count(label)
    }

    invariant tells_the_truth(@news, old @news) and has_only_seen_progress(self, old self)
    invariant every chased in dropped[..at] { is_answered(chased, @news) }

    match try_withdraw(leftover.ticket, withdraw) {
      :withdrawn => @tell(leftover, :caught)
      :lost => @tell(leftover, :lost)
      :found(progress) => {
        @tell(leftover, :too_late)
        @keep_as_spare(leftover, progress)
      }
    }
  }
}

fn Book.bin_old_spares(edit self, now: Moment, life: Duration) {
  claim has_counted_waste(self, old self)
  claim has_fresh_spares(self, now, life)
  claim has_same_tickets(self, old self)
  claim adds_no_verdict(@news, old @news)
  claim every spare in @spares { (old @spares).has(spare) }

  spares = replace(edit @spares, [])
  for at, spare in spares {
    invariant every label: Label {
      @count(label) + count_left(spares[at..], label) == (old self).count(label)
    }

    if spare.ticket.is_too_old(now, life) {
      @write_off(spare, :too_old)
    } else {
      @spares.push(spare)
    }
  }
}

// Gives each spare to the oldest order that wants exactly that food and hasn't had its own started.
// An order's own ticket has to be caught first, or the portion would be cooked twice.
fn Book.reuse<E>(edit self, withdraw: fn(Ticket) -> Sighting fails E) {
  claim if succeeds { has_same_tickets(self, old self) }
  claim has_counted_waste(self, old self)
  claim tells_the_truth(@news, old @news)
  claim keeps_uncaught_tickets(@orders, old @orders) and same_line(@orders, old @orders)
  claim has_only_seen_progress(self, old self)

  @spares.sort_by(spare => spare.ticket.rank())
  for slot in slots(@orders) {
    invariant keeps_uncaught_tickets(@orders, old @orders)
      and has_only_seen_progress(self, old self)

    invariant same_line(@orders, old @orders)

    edit order = @orders[slot.order]
    edit part = order.dishes[slot.dish].parts[slot.part]
    offer_spare(order.name, edit part, edit @spares, edit @news, withdraw)
  }
}

fn offer_spare<E>(
  name: Name,
  edit part: Part,
  edit spares: List<Leftover>,
  edit news: List<Event>,
  withdraw: fn(Ticket) -> Sighting fails E,
) {
  claim every label: Label {
    part.count(label) + count_left(spares, label) + count_closed(news, label)
      == (old part).count(label) + count_left(old spares, label) + count_closed(old news, label)
  }

  claim count_binned(news) == count_binned(old news)
  claim every spare in spares { (old spares).has(spare) }
  claim if part.ticket is some(held) {
    old part.ticket == held or was_outrun(held) or any spare in old spares { spare.ticket == held }
  }

  claim tells_the_truth(news, old news)
  claim part.place == old part.place
  claim part.recipe == old part.recipe
    and if old part.ticket is some(held) { is_kept_or_caught(held, part) }

  if part.ticket is some(held) and held.is_started() { return }
  at = spares.find_where(spare => part.accepts(spare.ticket)) else return
  if part.ticket is some(held) {
    note(name, edit part, try_withdraw(held, withdraw), edit news)
  }

  if part.ticket is not none { return }

  spare = spares.remove(at)
  news.push(Event { order: name, ticket: spare.ticket, outcome: :reused(spare.order) })
  part.fill(spare.ticket)
}

// Gives a new ticket to each part that has none, and returns those tickets.
fn Book.order_remainder(edit self) -> List<Ticket> {
  claim every order in @orders { has_every_ticket(order) }
  claim every label: Label {
    @count(label) == (old self).count(label) + count_in(result, label)
  }

  claim @next_ticket == old @next_ticket + result.size
  claim every i, new in result { new.number == old @next_ticket + i }
  claim has_counted_waste(self, old self)
  claim adds_no_verdict(@news, old @news)
  claim keeps_tickets(@orders, old @orders) and same_line(@orders, old @orders)
  claim every new in result { is_in_its_place(new, @orders) }
  claim every held: Ticket {
    if @keeps(held) { (old self).keeps(held) or held.progress is :waiting }
  }

  var issued = List<Ticket>()
  for edit order in @orders {
    for dish_at, edit dish in order.dishes {
      invariant every i in 0..dish_at {
        every part in order.dishes[i].parts { part.ticket is not none }
      }

      for part_at, edit part in dish.parts {
        invariant every i in 0..part_at { dish.parts[i].ticket is not none }

        if part.ticket is not none { continue }
        new = Ticket { number: @next_ticket, recipe: part.recipe, place: part.place }
        @next_ticket += 1
        part.fill(new)
        @news.push(Event { order: order.name, ticket: new, outcome: :ordered })
        issued.push(new)
      }
    }
  }

  issued
}
