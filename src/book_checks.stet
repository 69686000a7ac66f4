// Reads a saved book, and refuses one that's damaged.
part of book

// A book that's damaged could still be valid JSON, so its numbers are checked.
pub fn Book.decode(saved: [u8]) -> Book {
  claim if succeeds { result.is_sound() and result.news.is_empty() }

  loaded = Book { ..json.decode_saved<Book>(saved), news: [] }
  check_numbers(loaded.tickets(), loaded.next_ticket)
  check_line(loaded.parts(), loaded.next_place)
  loaded.check_counts()
  loaded
}

// No kitchen could count this far, and it leaves a turn room to count on without overflow.
const max_count = 1 << 62

fn Book.check_counts(self) {
  revisions = @orders.map(order => order.revision)
  for count in revisions + @waste.values() + [@next_ticket, @next_place, @closed_revision] {
    if count > max_count { fail error.other("{count} is too large a count") }
  }
}

fn check_numbers(tickets: [Ticket], next_ticket: Int) {
  claim succeeds
    == every label: Label { count_in(tickets, label) <= Int(label.number < next_ticket) }

  var seen = Set<Int>()
  for at, held in tickets {
    invariant every label: Label {
      count_in(tickets[..at], label) <= Int(seen.has(label.number))
    }

    invariant every number in seen {
      number < next_ticket and count_in(tickets[..at], Label { number, recipe: none }) == 1
    }

    prove count_in(tickets, Label { number: held.number, recipe: none })
      > count_in(tickets[..at], Label { number: held.number, recipe: none })
    if held.number >= next_ticket {
      fail error.other("ticket #{held.number} hasn't been issued yet")
    }

    if seen.has(held.number) { fail error.other("ticket #{held.number} is there twice") }
    seen.add(held.number)
  }
}

fn check_line(parts: [Part], next_place: Int) {
  claim if succeeds {
    every place: Int {
      parts.count(part => part.place == place) <= Int(place < next_place)
    }
  }

  var seen = Set<Int>()
  for at, part in parts {
    invariant every place: Int {
      parts[..at].count(earlier => earlier.place == place) <= Int(seen.has(place))
    }

    place = part.place else continue
    if place >= next_place { fail error.other("place {place} hasn't been issued yet") }
    if seen.has(place) { fail error.other("place {place} is there twice") }
    seen.add(place)
  }
}
