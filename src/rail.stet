// A rail is one station's folder. Each ticket is a file there, such as 17.waiting, which moves from
// stage to stage by rename:
//
//     draft -> waiting -> cooking -> done
//                      -> withdrawn
//
// Only the step to done writes a new file instead, as `finish` explains.
//
// A station's claim and a terminal's withdrawal rename the same name, so the kernel lets just one
// of them succeed. That's the only agreement between the two, and neither ever waits for the other.
// The stages share a folder because a power cut can leave half of a move between two.
//
// Restoring a backup can give a ticket several files. Then the one that's furthest along counts.
import error
import file_details
import io
import json
import ./food { Name }
import ./ticket { Sighting, Slip, Ticket }

// Each is further along than the one before. A withdrawn copy doesn't undo any cooking.
pub type Stage = draft | waiting | withdrawn | cooking | done

pub table can_move(from: Stage, to: Stage) -> Bool {
  :draft   | :waiting               => true
  :waiting | :cooking or :withdrawn => true
  _        | _                      => false
}

// Withdrawing and starting need the same name, and a ticket never gets that name back.
claim every from: Stage, to: Stage {
  if can_move(from, to) {
    Int(from) < Int(to) and if to is :cooking | :withdrawn { from is :waiting }
  }
}

pub type Rail { pub readonly station: Text, pub readonly folder: Path }

pub data Entry { number: Int, stage: Stage }

pub fn Rail.of(kitchen: Path, station: Str) -> Rail {
  Rail { station, folder: "{kitchen}/stations/{station}" }
}

pub fn Rail.create(kitchen: Path, station: Name) -> Rail {
  rail = Rail.of(kitchen, station)
  io.make_folders(rail.folder)
  rail.refuse_link()
  rail
}

// `all` leaves out a link, so its drafts would never be shown. Nor can it follow one, since two
// stations in one folder would remove each other's tickets.
pub fn Rail.refuse_link(self) {
  if file_details.metadata(@folder, follow: false) is some(found) and found.kind != :folder {
    fail error.other("stations/{@station} has to be a folder, and not a link")
  }
}

// Includes the stations that have left the menu, which may still have tickets.
pub fn all(kitchen: Path) -> List<Rail> {
  entries = io.list("{kitchen}/stations") catch io.Error { reason: :missing, .. } { [] }
  entries.filter(entry => entry.stat.kind is :folder).map(entry => Rail.of(kitchen, entry.name))
}

// Whether a station has a ticket that's neither done nor withdrawn.
pub fn has_work(kitchen: Path, station: Name) -> Bool {
  found = all(kitchen).first_where(each_rail => each_rail.station == station) else return false
  furthest(found.list()).any(entry => entry.stage is :draft | :waiting | :cooking)
}

// Like `locate`, it can't miss a ticket that's being renamed.
pub fn Rail.has(self, number: Int) -> Bool {
  Stage.all.any(stage => @entered(number, stage) is not none)
}

fn file_name(number: Int, stage: Stage) -> Text { "{number}.{stage.name}" }

pub fn Rail.file(self, number: Int, stage: Stage) -> Path { "{@folder}/{file_name(number, stage)}" }

pub fn parse_name(name: Str) -> Entry? {
  (digits, suffix) = name.cut('.')
  entry = Entry { number: try digits.to_int(), stage: try Stage.from_name(try suffix) }
  if file_name(entry.number, entry.stage) == name { entry } else { none }
}

// No two tickets or stages share a name.
pub proof fn name_reads_back(number: Int, stage: Stage) {
  claim parse_name(file_name(number, stage)) == Entry { number, stage }
}

// Returns the tickets' files, by number and then by stage. It may miss one that's being renamed,
// which `locate` doesn't.
pub fn Rail.list(self) -> List<Entry> {
  entries = io.list_names(@folder).filter_map(name => parse_name(name))
  entries.sorted_by(entry => (entry.number, Int(entry.stage)))
}

// Whether the ticket at this position in a listing has another file that's further along.
pub fn is_outdated(entries: [Entry], at: Size) -> Bool {
  at + 1 < entries.size and entries[at + 1].number == entries[at].number
}

// Keeps just the file that counts for each ticket in a listing.
pub fn furthest(entries: [Entry]) -> List<Entry> {
  claim every entry in result { entries.has(entry) }
  claim every i, entry in entries {
    result.has(entry) or entries.get(i + 1)?.number == entry.number
  }

  var kept = List<Entry>()
  for at, entry in entries {
    if not is_outdated(entries, at) { kept.push(entry) }
  }

  kept
}

// Returns false if the ticket isn't at that stage, as when someone else moved it first. Call `sync`
// before acting on the move. It's separate so that an amendment's renames follow each other at
// once.
pub fn Rail.move(self, number: Int, from: Stage, to: Stage) -> Bool {
  proved require can_move(from, to)
  claim before io.rename(source, target, _) {
    identical(source, @file(number, from)) and identical(target, @file(number, to))
  }

  claim if succeeds { result == (io.rename returned _) }

  io.rename(
    @file(number, from),
    @file(number, to),
    durable: false,
  ) catch io.Error { reason: :missing, .. } {
    return false
  }

  true
}

// Marks a ticket as done, durably, or returns false if it's no longer cooking. The new file's time
// is the finish, and the start is written inside. Stamping the old file would lose the start, and a
// power cut could tear a write to it.
pub fn Rail.finish(self, held: Ticket) -> Bool {
  claim before io.save(path, contents, durable) {
    identical(path, @file(held.number, :done))
      and durable
      and last Rail.entered(_, held.number, :cooking) returned some(start)
      and json.spells(contents, Slip { ..held.slip(), started: start })
  }

  claim before Rail.remove(at, entry) {
    identical(at, self)
      and entry == Entry { number: held.number, stage: :cooking }
      and io.save returned _
  }

  claim if succeeds { result == (io.save returned _) }

  started = @entered(held.number, :cooking) else return false
  contents = json.encode(Slip { ..held.slip(), started })
  io.save(@file(held.number, :done), contents) catch io.Error { reason: :missing, .. } {
    return false
  }

  @remove(Entry { number: held.number, stage: :cooking })
  true
}

pub fn Rail.remove(self, entry: Entry) {
  claim before io.remove(path, _) { identical(path, @file(entry.number, entry.stage)) }

  io.remove(@file(entry.number, entry.stage), durable: false)
}

pub fn Rail.sync(self) {
  claim if succeeds {
    any io.sync(path) returned _ { identical(path, @folder) }
  }

  io.sync(@folder)
}

// Looks under each name in the order that a ticket goes through them, so it can't slip past, and
// goes by the last that it finds.
pub fn Rail.locate(self, number: Int) -> Sighting {
  claim before Rail.entered(at, sought, stage) {
    identical(at, self) and sought == number and every earlier: Stage {
      if Int(Stage.waiting) <= Int(earlier) < Int(stage) { Rail.entered(_, _, earlier) returned _ }
    }
  }

  claim if succeeds {
    match result {
      :found(:waiting) => Rail.entered(_, _, :waiting) returned some(_) and has_none_after(:waiting)
      :withdrawn => Rail.entered(_, _, :withdrawn) returned some(_) and has_none_after(:withdrawn)
      :found(:cooking(started)) =>
        Rail.entered(_, _, :cooking) returned some(started) and has_none_after(:cooking)
      :found(:done(finished, _)) => Rail.entered(_, _, :done) returned some(finished)
        and last Rail.read_done(_, number, _) returned found
        and found == result
      :lost => has_none_after(:draft) or Rail.read_done returned :lost
    }
  }

  var sighting: Sighting = :lost
  if @entered(number, :waiting) is not none { sighting = :found(:waiting) }
  if @entered(number, :withdrawn) is not none { sighting = :withdrawn }
  if @entered(number, :cooking) is some(started) { sighting = :found(:cooking(started)) }
  if @entered(number, :done) is some(finished) { sighting = @read_done(number, finished) }
  sighting
}

fn Rail.read_done(self, number: Int, finished: Moment) -> Sighting {
  claim before io.read(path, _) { identical(path, @file(number, :done)) }
  claim if succeeds {
    if result is :found(:done(time, started)) {
      time == finished and any io.read(_, _) returned read_back {
        every written: Slip {
          if json.spells(read_back, written) { started == written.started }
        }
      }
    } else {
      result is :lost and io.read failed _
    }
  }

  contents = io.read(@file(number, :done)) catch io.Error { reason: :missing, .. } { return :lost }
  slip = json.decode<Slip>(contents) catch _ { return :found(:done(finished, none)) }
  :found(:done(finished, slip.started))
}

spec fn has_none_after(stage: Stage) -> Bool {
  every later: Stage {
    if Int(later) > Int(stage) { Rail.entered(_, _, later) returned none }
  }
}

// Races the station for a ticket. If the station has won, this says how far it has got.
pub fn Rail.withdraw(self, number: Int) -> Sighting {
  // The ticket is caught or it's started.
  claim if succeeds { result is not :found(:waiting) }
  claim before Rail.move(at, moved, from, to) {
    identical(at, self) and moved == number and from is :waiting and to is :withdrawn
  }

  // The answer is what was found after the rename, which may only have moved an outdated copy.
  claim if succeeds { is_located(self, number, result) }
  claim before Rail.locate(_, _) { Rail.move returned _ }

  loop {
    _ = @move(number, :waiting, :withdrawn)
    sighting = @locate(number)
    if sighting is not :found(:waiting) { return sighting }
  }
}

pub spec fn is_located(at: Rail, number: Int, sighting: Sighting) -> Bool {
  any Rail.locate(searched, sought) returned found {
    identical(searched, at) and sought == number and found == sighting
  }
}

// Returns none if the ticket isn't at that stage. A cook stamps the file's modification time just
// before it claims it. The change time won't do, since chmod, chown and link set it too, but it
// does bound a stamp from a clock that was ahead.
pub fn Rail.entered(self, number: Int, stage: Stage) -> Moment? {
  claim before file_details.metadata(path, _) { identical(path, @file(number, stage)) }
  claim if succeeds { (result is none) == (file_details.metadata returned none) }
  claim if succeeds and result is some(time) {
    last file_details.metadata returned some(seen)
      and time <= seen.modified.moment()
      and time <= seen.changed.moment()
      and (time == seen.modified.moment() or seen.changed.moment() < seen.modified.moment())
  }

  details = try file_details.metadata(@file(number, stage), follow: false)
  min(details.modified.moment(), details.changed.moment())
}

// Writes the tickets where no station looks. The rails still need a `sync`.
pub fn write_drafts(kitchen: Path, tickets: [Ticket]) {
  claim before write_draft(_, new) { tickets.has(new) }
  claim if succeeds {
    last io.sync_all(synced) returned _
      and synced.size == tickets.size
      and every i, new in tickets { has_written(new, synced[i]) }
  }

  var files = List<Path>()
  for at, new in tickets {
    invariant files.size == at and every i in 0..at { has_written(tickets[i], files[i]) }

    files.push(write_draft(kitchen, new))
  }

  io.sync_all(files)
}

spec fn has_written(new: Ticket, file: Path) -> Bool {
  any write_draft(_, written) returned path { written == new and identical(path, file) }
}

// A cook reads nothing but this file, so it has to have the very recipe and place of its ticket.
fn write_draft(kitchen: Path, new: Ticket) -> Path {
  claim io.save.calls.size <= 1
  claim if succeeds {
    identical(result, Rail.of(kitchen, new.recipe.station).file(new.number, :draft))
      and any io.save(path, contents, _) returned _ {
        identical(path, result) and json.spells(contents, new.slip())
      }
  }

  file = Rail.create(kitchen, new.recipe.station).file(new.number, :draft)
  io.save(file, json.encode(new.slip()), durable: false)
  file
}
