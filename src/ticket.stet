// A ticket asks a station for one portion of one component.
import json { Json }
import ./food { Recipe }

pub type Progress = waiting | cooking(since: Moment) | done(since: Moment)

// The progress isn't saved. The name of the ticket's file is the only record of it, so the two can
// never disagree.
pub data Ticket { number: Int, recipe: Recipe, progress: Progress = :waiting }

pub Ticket is Json { skip progress }

pub fn Ticket.is_started(self) -> Bool { @progress is not :waiting }

// Sorts the food that's furthest along first.
pub fn Ticket.rank(self) -> (Int, Int) {
  match @progress {
    :done(_) => (0, @number)
    :cooking(_) => (1, @number)
    :waiting => (2, @number)
  }
}

pub fn Ticket.title(self) -> Text { "#{@number} {@recipe.food.title()}" }

// What a look at a ticket's file finds. It's lost if someone has removed the file.
pub type Sighting = found(Progress) | withdrawn | lost
