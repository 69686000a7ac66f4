import ./book { Book }
import ./food { Recipe }
import ./samples { requests, sample_menu }
import ./ticket { Progress }

const noon = Moment.from_seconds(1_800_000_000)

// Opens the orders in turn, gives the first tickets this progress, and returns each order's
// minutes.
fn minutes(orders: [Str], progress: [Progress] = []) -> List<Int> {
  var state = Book.new()
  for at, dishes in orders { _ = state.open("t{at}", requests(dishes)) }
  _ = state.settle(noon, 10m, _ => :withdrawn)
  state.observe(held => :found(progress.get(held.number - 1) else :waiting))
  forecast = Forecast.new(state.tickets(), sample_menu().stations, noon)
  state.orders.map(each_order => forecast.minutes(each_order))
}

test "an order waits for its slowest station, behind the tickets that came first" {
  expect minutes(["steak-frites", "fries", "burger"]) == [8, 6, 13]
}

test "a station's cooks work side by side" {
  expect minutes(["salad", "salad", "salad"]) == [2, 2, 4]
}

test "cooking that's been done counts, and finished food keeps no cook busy" {
  expect minutes(["fries", "fries", "fries"], [:done(noon, none), :cooking(noon - 70s)])
    == [0, 2, 5]
}

test "a started ticket holds up an older one that's waiting" {
  expect minutes(["fries", "fries"], [:waiting, :cooking(noon)]) == [6, 3]
}

test "a helper who started a ticket isn't counted on for the ones that are waiting" {
  expect minutes(["fries", "fries", "fries fries fries fries"], [:cooking(noon), :cooking(noon)])
    == [3, 3, 15]
}

test "a late cook or a clock that was set back can't stretch or shrink the others' times" {
  expect minutes(["fries", "fries"], [:cooking(noon - 1h)]) == [0, 3]
  expect minutes(["fries", "fries"], [:cooking(noon + 1h)]) == [3, 6]
}

test "the tickets of a station that has left the menu are timed for one cook" {
  var state = Book.new()
  _ = state.open("t1", requests("salad salad"))
  _ = state.settle(noon, 10m, _ => :withdrawn)
  expect Forecast.new(state.tickets(), Map(), noon).minutes(state.order("t1")) == 4
}

type Minutes = Int where 1 <= it <= 9
type Crew = Int where 1 <= it <= 3

// Runs one station a minute at a time, and returns when each ticket is done. The first tickets are
// cooking already, and another only starts while there are fewer of those than cooks.
fn done_at(lengths: [Minutes], started: Int, cooks: Int) -> List<Int> {
  var ends: List<Int> = lengths[..started].map(length => Int(length)), minute = 0
  for length in lengths[started..] {
    while ends.count(end => end > minute) >= cooks { minute += 1 }
    ends.push(minute + length)
  }

  ends
}

test "the times are what the menu's cooks would take, however many tickets are cooking" (
  cooking: List<Minutes>,
  waiting: List<Minutes>,
  cooks: Crew,
) {
  lengths = cooking + waiting
  fries = requests("fries")[0].recipes[0]
  var tickets = List<Ticket>()
  for number, length in lengths {
    recipe = Recipe { ..fries, seconds: Int(length) * 60 }
    progress: Progress = if number < cooking.size { :cooking(noon) } else { :waiting }
    tickets.push(Ticket { number, recipe, progress })
  }

  var stations = Map<Name, Station>()
  stations["fryer"] = Station { cooks }
  forecast = Forecast.new(tickets, stations, noon)
  for number, end in done_at(lengths, cooking.size, cooks) {
    expect forecast.time_left.get(number) == 1m * end
  }
}
