// Works out when each order will be ready, if every station has its cooks and keeps to the menu's
// times.
import ./food { Name }
import ./menu { Station }
import ./order { Order }
import ./ticket { Ticket }

// How long each ticket still needs, by its number.
pub type Forecast { time_left: Map<Int, Duration> }

fn is_sooner(a: Duration, b: Duration) -> Bool { a < b }

// `tickets` has to include the spares, since food that nobody wants still keeps a cook busy.
pub fn Forecast.new(tickets: [Ticket], stations: Map<Name, Station>, now: Moment) -> Forecast {
  var time_left = Map<Int, Duration>(), busy_cooks = Map<Name, Heap<Duration>>()
  for held in tickets.sorted_by(each_ticket => each_ticket.rank_in_line()) {
    var left = held.time_left(now)
    if held.progress is not :done(_, _) {
      edit busy = busy_cooks.get_or_insert(held.recipe.station, Heap())

      // Someone still has to finish the tickets of a station that has left the menu.
      cooks = stations.get(held.recipe.station)?.cooks else 1

      // A helper may have started more tickets than there are cooks, but won't take another.
      var start = 0s
      while not held.is_started() and busy.size >= cooks {
        start = busy.pop(is_sooner) else panic("a station has at least one cook")
      }

      left += start
      busy.push(left, is_sooner)
    }

    time_left[held.number] = left
  }

  Forecast { time_left }
}

// Rounds up, so that a guest isn't promised too much.
pub fn Forecast.minutes(self, waiting: Order) -> Int {
  var longest = 0s
  for held in waiting.tickets() {
    left = @time_left.get(held.number) else panic("the forecast is for this order's book")
    longest = max(longest, left)
  }

  longest.micros().ceil_div(1m.micros())
}
