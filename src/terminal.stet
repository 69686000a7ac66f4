// A waiter's turn at the book. Terminals take turns by a lock on the kitchen's folder, while the
// stations carry on.
//
// Saving book.json is what accepts a change. All that follows from it can be worked out again from
// the book and the rails, so each turn begins by finishing whatever an earlier one left undone.
import error
import io
import json
import ./book { Book }
import ./menu { Menu }
import ./rail { Rail }
import ./ticket { Sighting, Ticket }

pub unique type Turn {
  kitchen: Path,
  lock: io.Lock,
  pub readonly now: Moment,
  spare_life: Duration,
  pub book: Book,
  saved: List<u8>,  // the book as it is on the disk
}

fn book_file(kitchen: Path) -> Path { "{kitchen}/book.json" }

pub fn Turn.begin(kitchen: Path, offered: Menu) -> Turn {
  claim if succeeds { result.book.is_sound() }

  lock = io.lock("{kitchen}/")

  // If a station can't have a folder, that has to show before an order needs it.
  for station, _ in offered.stations { _ = Rail.create(kitchen, station) }

  saved = io.read(book_file(kitchen)) catch io.Error { reason: :missing, .. } {
    json.encode(Book.new()).into_bytes()
  }

  loaded = Book.decode(saved) catch e { fail error.other("book.json: {e}") }

  // Whoever saved the book may have died before that was durable.
  io.sync(kitchen)

  var turn = Turn {
    kitchen,
    lock,
    now: Clock.now(),
    spare_life: offered.spare_life(),
    book: loaded,
    saved,
  }

  turn.tidy_rails()
  turn.book.observe(held => Rail.of(kitchen, held.recipe.station).locate(held.number))
  turn.settle()
  turn
}

// Accepts the changes that were made to the book, and then has the kitchen follow them.
pub fn Turn.accept(edit self) {
  proved require @book.is_sound()

  {
    @save()
    @settle()
  } catch e {
    fail error.other("the change may have been accepted, so run the command again: {e}")
  }
}

fn Turn.settle(edit self) {
  proved require @book.is_sound()
  claim if succeeds { @book.is_sound() }
  claim every held: Ticket, sighting: Sighting {
    not (book.try_withdraw(held, _) returned sighting) or is_outcome(old @kitchen, held, sighting)
  }

  new_tickets = @book.settle(@now, @spare_life, held => {
    Rail.of(@kitchen, held.recipe.station).withdraw(held.number)
  })

  rail.write_drafts(@kitchen, new_tickets)

  // No power cut may undo a rename that the book or the waiter relies on, even if a station made
  // it.
  for each_rail in rail.all(@kitchen) { each_rail.sync() }
  @save()
  @tidy_rails()
}

fn Turn.save(edit self) {
  proved require @book.is_sound()

  contents = json.encode(@book).into_bytes()
  if contents == @saved { return }
  io.save(book_file(@kitchen), contents)
  @saved = contents
}

// Shows the stations the drafts that are in the saved book, and removes the files that it no longer
// needs. A ticket has one file from first to last, so no crash can get it issued twice.
fn Turn.tidy_rails(self) {
  booked = Set.of(@book.tickets().map(held => (copy held.recipe.station[..], held.number)))
  for each_rail in rail.all(@kitchen) {
    for entry in each_rail.list() {
      if booked.has((each_rail.station, entry.number)) {
        if entry.stage is :draft { _ = each_rail.move(entry.number, :draft, :waiting) }
      } else if entry.stage is not :draft and entry.number >= @book.next_ticket {
        // Its number would be used again, and then its food would pass for another's.
        fail error.other("book.json is older than ticket #{entry.number} at {each_rail.station}")
      } else {
        io.remove(each_rail.file(entry.number, entry.stage), durable: false)
      }
    }

    // Otherwise a power cut could hide a new ticket from its station until the next turn.
    each_rail.sync()
  }
}

spec fn is_outcome(kitchen: Path, held: Ticket, sighting: Sighting) -> Bool {
  any Rail.withdraw(at, number) returned outcome {
    identical(at, Rail.of(kitchen, held.recipe.station))
      and number == held.number
      and outcome == sighting
  }
}
