import ./book { Book }
import ./samples { requests, sample_menu }
import ./ticket { Progress }

const noon = Moment.from_seconds(1_800_000_000)

// Opens the orders in turn, gives the first tickets this progress, and returns each order's
// minutes.
fn minutes(orders: [Str], progress: [Progress] = []) -> List<Int> {
  var state = Book.new()
  for at, dishes in orders { _ = state.open("t{at}", requests(dishes)) }
  _ = state.settle(noon, 10m, _ => :withdrawn)
  state.observe(held => :found(progress.get(held.number - 1) else :waiting))
  forecast = Forecast.new(state.tickets(), sample_menu().stations, noon)
  state.orders.map(each_order => forecast.minutes(each_order))
}

test "an order waits for its slowest station, behind the tickets that came first" {
  expect minutes(["steak-frites", "fries", "burger"]) == [8, 6, 13]
}

test "a station's cooks work side by side" {
  expect minutes(["salad", "salad", "salad"]) == [2, 2, 4]
}

test "cooking that's been done counts, and finished food keeps no cook busy" {
  expect minutes(["fries", "fries", "fries"], [:done(noon), :cooking(noon - 70s)]) == [0, 2, 5]
}

test "a started ticket holds up an older one that's waiting" {
  expect minutes(["fries", "fries"], [:waiting, :cooking(noon)]) == [6, 3]
}

test "a helper who started a ticket isn't counted on for the ones that are waiting" {
  expect minutes(["fries", "fries", "fries fries fries fries"], [:cooking(noon), :cooking(noon)])
    == [3, 3, 15]
}

test "a late cook or a clock that was set back can't stretch or shrink the others' times" {
  expect minutes(["fries", "fries"], [:cooking(noon - 1h)]) == [0, 3]
  expect minutes(["fries", "fries"], [:cooking(noon + 1h)]) == [3, 6]
}

test "the tickets of a station that has left the menu are timed for one cook" {
  var state = Book.new()
  _ = state.open("t1", requests("salad salad"))
  _ = state.settle(noon, 10m, _ => :withdrawn)
  expect Forecast.new(state.tickets(), Map(), noon).minutes(state.order("t1")) == 4
}
