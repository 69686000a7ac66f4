// A waiter's turn at the book. Terminals take turns by a lock on the kitchen's folder, while the
// stations carry on.
//
// Saving book.json is what accepts a change. All that follows from it can be worked out again from
// the book and the rails, so each turn begins by finishing whatever an earlier one left undone.
import error
import io
import json
import ./book { Book, Event }
import ./menu { Menu }
import ./moved { is_checked }
import ./rail { Entry, Rail }
import ./ticket { Sighting, Ticket }

pub unique type Turn {
  kitchen: Path,
  lock: io.Lock,
  pub readonly now: Moment,
  spare_life: Duration,
  pub book: Book,
  saved: List<u8>,  // the book as it is on the disk
}

fn book_file(kitchen: Path) -> Path { "{kitchen}/book.json" }

pub fn Turn.begin(kitchen: Path, offered: Menu) -> Turn {
  claim if succeeds { result.book.is_sound() }

  claim if succeeds { agrees_with_rails(result.book) }

  claim never uses Book.take_news
  claim before io.read(_, _) { io.lock returned _ }

  lock = io.lock("{kitchen}/")

  saved = io.read(book_file(kitchen)) catch io.Error { reason: :missing, .. } {
    json.encode(Book.new()).into_bytes()
  }

  loaded = Book.decode(saved) catch e { fail error.other("book.json: {e}") }

  // Whoever saved the book may have died before that was durable.
  io.sync(kitchen)

  var turn = Turn {
    kitchen,
    lock,
    now: Clock.now(),
    spare_life: offered.spare_life(),
    book: loaded,
    saved,
  }

  turn.tidy_rails()

  // If a station can't have a folder, that has to show before an order needs it. This comes after
  // the check for moved tickets, since `mv` would put a renamed folder back inside a new one.
  for station, _ in offered.stations { _ = Rail.create(kitchen, station) }

  turn.observe()
  turn.settle()
  turn
}

// Accepts the changes that were made to the book, and then has the kitchen follow them.
pub fn Turn.accept(edit self) {
  proved require @book.is_sound()
  claim if succeeds { follows_rails(@book, old @book) }

  claim never uses Book.take_news

  // No ticket is withdrawn for a change that a crash could still undo.
  claim before Turn.settle(_) { Turn.save returned _ }

  {
    @save()
    @settle()
  } catch e {
    fail error.other("the change may have been accepted, so run the command again: {e}")
  }
}

fn Turn.observe(edit self) {
  claim if succeeds and (old @book).is_sound() { @book.is_sound() }
  claim if succeeds and (old @book).unread().is_empty() { agrees_with_rails(@book) }

  @book.observe(held => Rail.of(@kitchen, held.recipe.station).locate(held.number))
  prove not any book.look_for(held, _) returned sighting { not was_sighted(held, sighting) }
}

fn Turn.settle(edit self) {
  proved require @book.is_sound()
  claim if succeeds { @book.is_sound() }
  claim if succeeds { follows_rails(@book, old @book) }

  // The book never has a ticket whose file could be missing, and no cook sees one that it lacks.
  claim before Turn.save(_) {
    last Book.settle returned issued
      and any rail.write_drafts(_, written) returned _ { written == issued }
  }

  claim before Turn.save(_) {
    last rail.all returned rails and every at in rails { Rail.sync(at) returned _ }
  }

  claim before Turn.save(_) {
    after rail.write_drafts(_, _) returned _ { rail.all returned _ }
  }

  claim before Rail.sync(_) { rail.write_drafts returned _ }
  claim before Turn.tidy_rails(_) { Turn.save returned _ }

  new_tickets = @book.settle(@now, @spare_life, held => {
    Rail.of(@kitchen, held.recipe.station).withdraw(held.number)
  })

  prove every book.try_withdraw(held, _) returned sighting {
    sighting is not :found(:waiting) and was_tried(held, sighting)
  }

  prove every held: Ticket {
    if book.was_outrun(held) { has_true_progress(held) }
  }

  prove every event: Event {
    if book.is_true(event) { is_true_news(event) }
  }

  prove every held: Ticket {
    if @book.keeps(held) { (old @book).keeps(held) or has_true_progress(held) }
  }

  prove every event in @book.unread() { (old @book).unread().has(event) or is_true_news(event) }

  // A ticket that seems lost may have been moved since the turn began.
  moved.check(@kitchen, @book.lost_tickets())
  rail.write_drafts(@kitchen, new_tickets)

  // No power cut may undo a rename that the book or the waiter relies on, even if a station made
  // it.
  rails = rail.all(@kitchen)
  for done, each_rail in rails {
    invariant every at in rails[..done] { Rail.sync(at) returned _ }

    each_rail.sync()
  }

  @save()
  @tidy_rails()
}

fn Turn.save(edit self) {
  proved require @book.is_sound()
  claim if succeeds { @saved == json.encode(@book).bytes }
  claim if succeeds {
    @saved == old @saved or any io.save(path, written, durable) returned _ {
      identical(path, book_file(@kitchen)) and written == @saved and durable
    }
  }

  contents = json.encode(@book).into_bytes()
  if contents == @saved { return }
  io.save(book_file(@kitchen), contents)
  @saved = contents
}

// Shows the stations the drafts that are in the saved book, and removes the files that it no longer
// needs. A ticket is only ever written as one draft, so no crash can get it issued twice.
fn Turn.tidy_rails(self) {
  claim before Rail.move(at, number, from, _) { from is :draft and is_booked(@book, at, number) }
  claim before Rail.remove(at, entry) { not is_booked(@book, at, entry.number) }

  // A ticket's file is only taken for a stray copy once the ticket has been checked.
  claim before Rail.remove(_, entry) {
    every held in @book.tickets() {
      if held.number == entry.number { is_checked(held) }
    }
  }

  tickets = @book.tickets()
  booked: Booked =
    Map.of(tickets, held => ((copy held.recipe.station[..], held.number), held.place_in_line()))
  for (each_rail, entries) in moved.checked_listings(@kitchen, tickets) {
    issued = count_issued(entries, @book.next_ticket)
    remove_litter(each_rail, entries[..issued], booked)
    refuse_old_book(each_rail, entries[issued..])
    show_drafts(each_rail, entries, booked)
  }
}

// The place in line of each of the book's tickets, by its station and its number.
type Booked = Map<(Text, Int), Int>

// How many files come before the first that a cook could see, but that the book hasn't issued.
fn count_issued(entries: [Entry], next_ticket: Int) -> Size {
  entries.find_where(entry => entry.stage is not :draft and entry.number >= next_ticket)
    else entries.size
}

// An unissued ticket's number would be used again, and then its food would pass for another's.
fn refuse_old_book(at: Rail, unissued: [Entry]) {
  if unissued.first() is some(entry) {
    fail error.other("book.json is older than ticket #{entry.number} at {at.station}")
  }
}

// Removes the files of the tickets that the book doesn't have at this station.
fn remove_litter(at: Rail, entries: [Entry], booked: Booked) {
  for i, entry in entries {
    if booked.has((at.station, entry.number)) { continue }
    at.remove(entry)

    // An outdated copy would be cooked if it outlasted the file that counts.
    if rail.is_outdated(entries, i) { at.sync() }
  }
}

fn show_drafts(at: Rail, entries: [Entry], booked: Booked) {
  var drafts = List<(Int, Int)>()
  for i, entry in entries {
    if entry.stage is not :draft or rail.is_outdated(entries, i) { continue }
    if booked.get((at.station, entry.number)) is some(place) { drafts.push((place, entry.number)) }
  }

  // An idle cook takes the first that appears, so they appear in the order of their places.
  for (_, number) in drafts.sorted() { _ = at.move(number, :draft, :waiting) }

  // Otherwise a power cut could hide a new ticket from its station until the next turn.
  at.sync()
}

// Withdrawing this ticket from its own station's rail ended that way.
spec fn was_tried(held: Ticket, sighting: Sighting) -> Bool {
  any Rail.withdraw(at, number) returned outcome { is_on(held, at, number) and outcome == sighting }
}

spec fn was_sighted(held: Ticket, sighting: Sighting) -> Bool {
  was_tried(held, sighting)
    or any Rail.locate(at, number) returned found { is_on(held, at, number) and found == sighting }
}

spec fn is_on(held: Ticket, at: Rail, number: Int) -> Bool {
  at.station == held.recipe.station and number == held.number
}

// A ticket is only called started or done if its own file was found so.
pub spec fn has_true_progress(held: Ticket) -> Bool {
  held.progress is :waiting or was_sighted(held, :found(held.progress))
}

pub spec fn is_true_news(event: Event) -> Bool {
  match event.outcome {
    :caught => was_sighted(event.ticket, :withdrawn)
    :too_late => any Rail.withdraw(at, number) returned outcome {
      is_on(event.ticket, at, number) and outcome is :found(:cooking(_) | :done(_, _))
    }
    else => true
  }
}

// All that's in the book now was there earlier, or else is borne out by the rails.
spec fn follows_rails(book: Book, earlier: Book) -> Bool {
  (every held: Ticket {
    if book.keeps(held) { earlier.keeps(held) or has_true_progress(held) }
  }) and every event in book.unread() { earlier.unread().has(event) or is_true_news(event) }
}

pub spec fn agrees_with_rails(book: Book) -> Bool {
  (every held: Ticket {
    if book.keeps(held) { has_true_progress(held) }
  }) and every event in book.unread() { is_true_news(event) }
}

spec fn is_booked(book: Book, at: Rail, number: Int) -> Bool {
  any held in book.tickets() { is_on(held, at, number) }
}
