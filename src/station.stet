// One cook at one station. It never reads the book or waits for a terminal.
//
// A cook holds an flock on the ticket's file, which follows the file through its renames and ends
// with the process. So a ticket that's cooking and unlocked has lost its cook, and can be taken
// over.
import cli
import error
import file_watch
import io
import json
import tasks
import ./rail { Entry, Rail, Stage }
import ./ticket { Slip, Ticket }

pub data Options {
  timer: Bool,       // read no input, and finish each ticket after its time on the menu
  until_idle: Bool,  // leave when there's nothing to take, and don't wait for more
}

pub Options is cli.Cli

// inotify reports a new ticket at once, but not that a cook has died or left.
const idle_check = 1s

// Input that never ends, as from `yes`, mustn't fill the memory of a station that's idle.
const max_read_ahead = 16 << 20

unique type Held { ticket: Ticket, file: io.File }

// Returns none if the ticket has moved on, or another cook has it.
fn hold(at: Rail, number: Int, stage: Stage) -> Held? {
  claim if succeeds and result is some(held) {
    held.ticket.number == number and io.File.lock returned _
  }

  // The cook is told the recipe that's in that ticket's file.
  claim before io.open_to_write(opened, _, _) { identical(opened, at.file(number, stage)) }
  claim if succeeds and result is some(held) {
    any io.File.read_all(_) returned read_back {
      every written: Slip {
        if json.spells(read_back, written) { held.ticket == written.ticket(number) }
      }
    }
  }

  path = at.file(number, stage)
  file = io.open_to_write(path, create: false) catch io.Error { reason: :missing, .. } {
    return none
  }

  file.lock(0s) catch io.Error { reason: :busy, .. } { return none }
  contents = file.read_all()
  slip = json.decode<Slip>(contents) catch _ {
    fail error.other("the file {file.name} is damaged. Remove it, and it will be ordered again")
  }

  Held { ticket: slip.ticket(number), file }
}

// Records the time at which the food is started.
fn stamp(held: Held) {
  claim before io.File.resize(_, size) { last io.File.size returned size }
  claim if succeeds {
    io.File.resize returned _ and after io.File.resize(_, _) returned _ { io.File.sync called }
  }

  // This sets the modification time and changes no byte. Only the file's owner could set it by
  // `set_times`, and that's the waiter.
  held.file.resize(held.file.size())

  // A terminal may have removed the file by now, if it has withdrawn the ticket.
  held.file.sync() catch io.Error { reason: :missing, .. } {}
}

fn claim_waiting(at: Rail, number: Int) -> Held? {
  // A cook only gets a ticket by winning the rename.
  claim if succeeds and result is some(held) {
    held.ticket.number == number
      and io.File.lock returned _
      and Rail.move(_, number, :waiting, :cooking) returned true
  }

  // An outdated copy isn't touched. It may even be a hard link to the file that counts.
  claim before stamp(_) { last Rail.locate(_, number) returned :found(:waiting) }
  claim before Rail.locate(_, _) { hold(_, number, :waiting) returned some(_) }

  // Food that seemed to have started when it was ordered would be taken off too soon.
  claim before Rail.move(_, _, _, _) { stamp returned _ }

  held = try hold(at, number, :waiting)
  if at.locate(number) is not :found(:waiting) { return none }
  stamp(held)
  if at.move(number, :waiting, :cooking) { held } else { none }
}

fn take_over(at: Rail, number: Int) -> Held? {
  // Only a ticket that's still cooking once its lock is ours is taken over.
  claim before Rail.locate(_, _) { hold(_, number, :cooking) returned some(_) }
  claim if succeeds and result is some(held) {
    held.ticket.number == number and Rail.locate(_, number) returned :found(:cooking(_))
  }

  var held = try hold(at, number, :cooking)

  // Its cook may have finished between the open and the lock.
  :found(:cooking(started)) = at.locate(number) else return none

  // Or it was an outdated copy, and a terminal has just removed it and then the finished one.
  if at.entered(number, :cooking) is none { return none }
  held.ticket.progress = :cooking(started)
  held
}

// Returns none if the ticket is no longer waiting.
fn read_place(at: Rail, number: Int) -> Int? {
  claim before io.read(path, _) { identical(path, at.file(number, :waiting)) }
  claim if succeeds { (result is not none) == (io.read returned _) }
  claim if succeeds and result is some(place) {
    any io.read(_, _) returned read_back {
      every written: Slip {
        if json.spells(read_back, written) { place == (written.place else number) }
      }
    }
  }

  contents = io.read(at.file(number, :waiting)) catch io.Error { reason: :missing, .. } {
    return none
  }

  // A damaged file is reported when its turn comes, so that it doesn't hold up those before it.
  slip = json.decode<Slip>(contents) catch _ { return number }
  slip.ticket(number).place_in_line()
}

data Waiting { number: Int, place: Int }

// Lists the waiting tickets, earliest place first. A ticket's place never changes, so only those
// that weren't in the last line are read.
fn line_up(at: Rail, entries: [Entry], last_line: [Waiting]) -> List<Waiting> {
  claim if succeeds { is_in_order(result) }
  claim if succeeds {
    every waiting in result { last_line.has(waiting) or was_read(waiting) }
  }

  claim if succeeds {
    every entry in entries { is_lined_up(entry, result) }
  }

  known = Map.of(last_line, seen => (seen.number, seen.place))
  var line = List<Waiting>()
  for done, entry in entries {
    invariant every earlier in entries[..done] { is_lined_up(earlier, line) }

    if entry.stage is not :waiting { continue }
    place = known.get(entry.number) else read_place(at, entry.number) else continue
    line.push(Waiting { number: entry.number, place })
  }

  line.sort_by(waiting => waiting.place)
  line
}

spec fn is_in_order(line: [Waiting]) -> Bool {
  every i in 0..line.size {
    every k in 0..i { line[k].place <= line[i].place }
  }
}

spec fn was_read(waiting: Waiting) -> Bool {
  read_place(_, waiting.number) returned some(waiting.place)
}

// A ticket that was listed as waiting is only left out if its file had gone.
spec fn is_lined_up(entry: Entry, line: [Waiting]) -> Bool {
  entry.stage is not :waiting
    or line.any(waiting => waiting.number == entry.number)
    or read_place(_, entry.number) returned none
}

// Takes an abandoned ticket if there is one, and otherwise the waiting one with the earliest place.
fn take_next(at: Rail, edit line: List<Waiting>) -> Held? {
  // No ticket is claimed until every earlier place has been tried, and so has each takeover.
  claim before claim_waiting(_, number) {
    last line_up returned lined and any waiting in lined {
      waiting.number == number and every other in lined {
        if other.place < waiting.place { claim_waiting(_, other.number) returned none }
      }
    }
  }

  claim before claim_waiting(_, _) {
    last rail.furthest returned listed and every entry in listed {
      if entry.stage is :cooking { take_over(_, entry.number) returned none }
    }
  }

  claim before line_up(_, entries, _) { last rail.furthest returned listed and listed == entries }
  claim before rail.furthest(entries) { last Rail.list returned listed and listed == entries }

  entries = rail.furthest(at.list())
  for done, entry in entries {
    invariant every tried in entries[..done] {
      if tried.stage is :cooking { take_over(_, tried.number) returned none }
    }

    if entry.stage is :cooking and take_over(at, entry.number) is some(held) { return held }
  }

  line = line_up(at, entries, line)
  for done, waiting in line {
    invariant every tried in line[..done] { claim_waiting(_, tried.number) returned none }

    if claim_waiting(at, waiting.number) is some(held) { return held }
  }

  none
}

fn wait_for_ticket(
  at: Rail,
  edit watch: file_watch.TreeWatch,
  edit line: List<Waiting>,
  edit input: io.Reader,
  options: Options,
) -> Held? {
  // Once it has had to wait, it only tries for a ticket if its cook is still there.
  claim before take_next(_, _) {
    options.timer or after wait_for_rename(_) returned _ { has_left returned false }
  }

  claim if options.timer { has_left never called }

  loop {
    if take_next(at, edit line) is some(held) { return held }
    if options.until_idle { return none }
    tasks.limit_waits(idle_check, () => wait_for_rename(edit watch))
    if not options.timer and has_left(edit input) { return none }
  }
}

// Whether the cook's input has ended. Whatever was typed before that stays to be read.
fn has_left(edit input: io.Reader) -> Bool {
  tasks.limit_waits(10ms, () => {
    (input.fill(max_read_ahead) < max_read_ahead) catch io.Error { reason: :busy | :canceled, .. } {
      false
    }
  })
}

// Trying a ticket's lock opens and closes its file, so an idle cook who woke for any change would
// never rest.
fn wait_for_rename(edit watch: file_watch.TreeWatch) {
  while watch.next() is some(changes) {
    if changes.any(change => change.kind is :moved_here | :events_lost) { return }
  }
}

fn say(line: Str) { io.write_stdout("{line}\n") }

fn announce(at: Rail, taken: Ticket) {
  // If a power cut could undo the claim, the ticket could be withdrawn with its food half cooked.
  claim before say(_) { Rail.sync returned _ }

  at.sync()
  say(if taken.is_started() { "took over {taken.title()}" } else { "started {taken.title()}" })
}

fn wait_for_timer(taken: Ticket) {
  if tasks.sleep(taken.time_left(Clock.now())) is not :woke {
    fail error.other("the timer was interrupted")
  }
}

// It takes the ticket's number, so that a stray Enter can't send out raw food. Returns false if the
// cook has left.
fn wait_for_cook(edit input: io.Reader, number: Int) -> Bool {
  claim if succeeds and result {
    last io.Reader.read_line returned some(typed) and typed.trim().to_int() == number
  }

  loop {
    say("type {number} when it's done")
    line = input.read_line() else return false
    if line.trim().to_int() == number { return true }
  }
}

fn finish(at: Rail, take held: Held) {
  claim before Rail.finish(_, finished) { finished == (old held).ticket }
  claim before say(_) { Rail.finish returned _ }

  was_there = at.finish(held.ticket)
  title = held.ticket.title()
  say(if was_there { "done {title}" } else { "lost {title}, since its file is gone" })
}

spec fn is_won(taken: Ticket) -> Bool {
  (any claim_waiting(_, _) returned some(held) { held.ticket == taken })
    or any take_over(_, _) returned some(held) { held.ticket == taken }
}

pub fn work(at: Rail, options: Options) {
  // A cook is only told to make what it has claimed or taken over.
  claim before announce(_, taken) { is_won(taken) }

  // Nothing is marked as done until its cook or its timer says so.
  claim before finish(_, held) {
    (last announce(_, taken) returned _ and taken == held.ticket)
      and if options.timer {
        last wait_for_timer(timed) returned _ and timed == held.ticket
      } else {
        last wait_for_cook(_, number) returned true and number == held.ticket.number
      }
  }

  // The watch begins before the first listing, so that no ticket can arrive unseen between the two.
  var watch = file_watch.watch_tree(at.folder, []), input = io.stdin(), line = List<Waiting>()
  loop {
    if not options.timer {
      say("press Enter for the next ticket")
      if input.read_line() is none { return }
    }

    held = wait_for_ticket(at, edit watch, edit line, edit input, options) else return
    announce(at, held.ticket)
    if options.timer {
      wait_for_timer(held.ticket)
    } else if not wait_for_cook(edit input, held.ticket.number) {
      return
    }

    finish(at, held)
  }
}
