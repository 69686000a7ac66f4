// A ticket asks a station for one portion of one component.
import json { Json }
import ./food { Food, Name, Recipe, Seconds }

// An older build's cook didn't note when finished food was started.
pub type Progress = waiting | cooking(started: Moment) | done(finished: Moment, started: Moment?)

// The progress isn't saved. The ticket's file is the only record of it, so the two can
// never disagree.
pub data Ticket {
  number: Int,
  recipe: Recipe,
  place: Int? = none,  // of the part that it was issued for, unless an older build issued it
  progress: Progress = :waiting,
}

pub Ticket is Json { skip progress }

// What's written in a ticket's file, which is all that a cook reads.
pub data Slip {
  food: Food,
  station: Name,
  seconds: Seconds,
  place: Int?,
  started: Moment? = none,  // only once it's done, since until then that's the file's own time
}

pub Slip is Json { is_saved = true }

pub fn Ticket.slip(self) -> Slip {
  claim result.ticket(@number) == Ticket { ..self, progress: :waiting }

  Slip { food: @recipe.food, station: @recipe.station, seconds: @recipe.seconds, place: @place }
}

pub fn Slip.ticket(self, number: Int) -> Ticket {
  recipe = Recipe { food: @food, station: @station, seconds: @seconds }
  Ticket { number, recipe, place: @place }
}

pub fn Ticket.place_in_line(self) -> Int { @place else @number }

pub fn Ticket.is_started(self) -> Bool { @progress is not :waiting }

// How much more cooking it needs, going by the menu.
pub fn Ticket.time_left(self, now: Moment) -> Duration {
  whole = @recipe.cooking_time()
  match @progress {
    :waiting => whole
    // The clock may have been set back.
    :cooking(started) => max(whole - max(now - started, 0s), 0s)
    :done(_, _) => 0s
  }
}

// Whether it's too old to reuse. It's stale if it was still unfinished `life` after it should have
// been done, and it expires as long after it was finished.
pub fn Ticket.is_too_old(self, now: Moment, life: Duration) -> Bool {
  match @progress {
    :waiting => false
    :cooking(started) => @lateness(started, now) >= life
    :done(finished, started) =>
      now - finished >= life or (started is some(start) and @lateness(start, finished) >= life)
  }
}

fn Ticket.lateness(self, started: Moment, until: Moment) -> Duration {
  until - started - @recipe.cooking_time()
}

// How far along a component is, with the furthest first.
pub type Standing = done | cooking | waiting | no_ticket

// A key that sorts by standing, and then by a number.
pub type Rank = (Int, Int)

pub fn Standing.rank(self, then: Int = 0) -> Rank { (Int(self), then) }

// Sorts the food that's furthest along first.
pub fn Ticket.rank(self) -> Rank {
  standing: Standing = match @progress {
    :done(_, _) => :done
    :cooking(_) => :cooking
    :waiting => :waiting
  }

  standing.rank(@number)
}

// Like `rank`, but waiting tickets come in the order that cooks take them.
pub fn Ticket.rank_in_line(self) -> Rank {
  if @is_started() { @rank() } else { Standing.waiting.rank(@place_in_line()) }
}

pub fn Ticket.title(self) -> Text { "#{@number} {@recipe.food.title()}" }

// What a look at a ticket's file finds. It's lost if someone has removed the file.
pub type Sighting = found(Progress) | withdrawn | lost

// What the claims count tickets by: a number, and perhaps a recipe too. The first shows that no
// number is shared, and the second that a number always stands for the same food.
pub spec data Label { number: Int, recipe: Recipe? }

pub spec fn Ticket.count(self, label: Label) -> Int {
  claim 0 <= result <= 1

  Int(@number == label.number and (label.recipe is none or label.recipe == @recipe))
}

pub spec fn count_in(tickets: [Ticket], label: Label) -> Int {
  tickets.sum(held => held.count(label))
}

// Whether it's the same ticket, however far along.
pub spec fn Ticket.is_same(self, other: Ticket) -> Bool {
  @number == other.number and @recipe == other.recipe
}
