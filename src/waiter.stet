// The waiters' commands. Each returns what to print, so that a slow reader can't hold up the lock.
import io
import ./book { Book, Event }
import ./food { Name, Request }
import ./forecast { Forecast }
import ./menu { Menu }
import ./order { Dish }
import ./report
import ./terminal { Turn, agrees_with_rails }

// What a turn finds to catch up on isn't part of its command's answer, so it goes to standard
// error. That turn is given up first, since a stopped screen would otherwise stop every terminal.
fn begin(kitchen: Path, offered: Menu) -> Turn {
  claim if succeeds { result.book.is_sound() }

  claim if succeeds { agrees_with_rails(result.book) }

  // None of the news is kept from the waiter.
  claim if succeeds {
    after Book.take_news(_) returned news { news.is_empty() or is_reported(news) }
  }

  loop {
    var turn = Turn.begin(kitchen, offered)
    news = turn.book.take_news()
    if news.is_empty() { return turn }
    _ = take turn
    report_meanwhile(news)
  }
}

spec fn is_reported(news: [Event]) -> Bool {
  any report_meanwhile(told) returned _ { told == news }
}

fn report_meanwhile(news: [Event]) {
  claim if succeeds {
    any report.events(told) returned listed {
      told == news and every line in listed.lines() { is_printed(line) }
    }
  }

  text = report.events(news)
  lines = text.lines()
  for at, line in lines {
    invariant every done in lines[..at] { is_printed(done) }

    io.print_error("meanwhile: {line}")
  }
}

spec fn is_printed(line: Str) -> Bool {
  any io.print_error(printed) returned _ { printed == "meanwhile: ".bytes + line.bytes }
}

fn forecast(turn: Turn, offered: Menu) -> Forecast {
  Forecast.new(turn.book.tickets(), offered.stations, turn.now)
}

// How many minutes each order is due in, oldest first. A change that's compared with this opens and
// closes none, so the positions are the same afterward.
fn due_times(turn: Turn, offered: Menu) -> List<Int> {
  expected = forecast(turn, offered)
  turn.book.orders.map(each_order => expected.minutes(each_order))
}

// Shows each order that was changed with its delay, and then what that did to the other tables.
fn effects(turn: Turn, offered: Menu, changed: Set<Name>, due_before: [Int]) -> Text {
  expected = forecast(turn, offered)
  var own = "", others = ""
  for at, shown in turn.book.orders {
    due = expected.minutes(shown)
    if changed.has(shown.name) {
      own.add(report.order_status(shown, expected) + report.delay(due_before[at], due))
    } else {
      others.add(report.delay_for(shown.name, due_before[at], due))
    }
  }

  own + others
}

const unchanged = "nothing has changed, since the order has these dishes already\n"

// A dish that the order has stays as it was ordered, and only the others go by today's menu.
fn requests_for(dishes: [Text], ordered: [Dish], offered: Menu) -> List<Request> {
  claim if succeeds { are_kept_or_split(dishes, ordered, result) }
  claim if succeeds {
    result.map(request => request.title) == dishes.map(typed => food.dish_title(typed))
  }

  copies = ordered.group_by(dish => dish.title)
  var times_typed = Map<Text, Int>(), requests = List<Request>()
  for at, typed in dishes {
    invariant requests.size == at
      and every i in 0..at { is_kept_or_split(dishes, i, ordered, requests[i]) }

    invariant every i in 0..at { requests[i].title == food.dish_title(dishes[i]) }
    invariant every title: Text {
      (times_typed.get(title) else 0) == count_titled(dishes[..at], title)
    }

    title = food.dish_title(typed)
    if copies.get(title) is some(same) and same.get(times_typed.get(title) else 0) is some(kept) {
      requests.push(kept.request())
    } else {
      requests.push(offered.split(typed))
    }

    times_typed.increment(title)
  }

  requests
}

spec fn are_kept_or_split(dishes: [Text], ordered: [Dish], requests: [Request]) -> Bool {
  requests.size == dishes.size
    and every i in 0..dishes.size { is_kept_or_split(dishes, i, ordered, requests[i]) }
}

spec fn count_titled(dishes: [Text], title: Text) -> Int {
  dishes.count(typed => food.dish_title(typed) == title)
}

// The first that's typed with a title is the order's first with it, and so on.
spec fn is_kept_or_split(dishes: [Text], at: Int, ordered: [Dish], request: Request) -> Bool {
  title = food.dish_title(dishes[at])
  if ordered.filter(dish => dish.title == title).get(count_titled(dishes[..at], title))
      is some(kept) {
    request.title == title and request.recipes == kept.parts.map(part => part.recipe)
  } else {
    any Menu.split(_, typed) returned split { typed == dishes[at] and split == request }
  }
}

pub fn order(kitchen: Path, offered: Menu, name: Name, dishes: [Text]) -> Text {
  claim before Book.open(state, opened, requests) {
    opened == name and are_kept_or_split(dishes, state.dishes(name), requests)
  }

  claim if succeeds {
    Book.open called and after Book.open(_, _, _) returned _ { Turn.accept returned _ }
  }

  var turn = begin(kitchen, offered)
  requests = requests_for(dishes, turn.book.dishes(name), offered)
  is_new = turn.book.open(name, requests)
  turn.accept()
  news = turn.book.take_news().filter(event => event.outcome is not :ordered)
  status = report.order_status(turn.book.order(name), forecast(turn, offered))
  if is_new { report.events(news) + status } else { unchanged + status }
}

// The answer begins with all that the change led to.
spec fn tells_the_news(answer: Str) -> Bool {
  Turn.accept called
    and (after Turn.accept(_) returned _ { Book.take_news.calls.size == 1 })
    and last Book.take_news returned news
    and any report.events(told) returned text { told == news and answer.starts_with(text) }
}

// What a change did to the book: it altered these orders, or found this one as it was asked for.
type Change = made(Set<Name>) | not_needed(Name)

// Makes a change and accepts it. Answers with what came of it, and what it did to the due times.
// It's inline because the callers' claims then prove several times faster.
inline fn carry_out<E>(
  take turn: Turn,
  offered: Menu,
  make: fn(edit Book) -> Change fails E,
) -> Text {
  due_before = due_times(turn, offered)
  change = make(edit turn.book)
  turn.accept()
  news = turn.book.take_news()
  match change {
    :made(orders) =>
      report.events(news) + effects(turn, offered, orders, due_before) + report.waste(news)
    :not_needed(name) =>
      unchanged + report.order_status(turn.book.order(name), forecast(turn, offered))
  }
}

pub fn amend(kitchen: Path, offered: Menu, name: Name, dishes: [Text], seen: Int?) -> Text {
  claim before Book.amend(state, amended, requests, revision) {
    amended == name and are_kept_or_split(dishes, state.dishes(name), requests) and revision == seen
  }

  claim if succeeds {
    Book.amend called and after Book.amend(_, _, _, _) returned _ { Turn.accept returned _ }
  }

  claim if succeeds { (Book.amend returned false) or tells_the_news(result) }

  turn = begin(kitchen, offered)
  requests = requests_for(dishes, turn.book.dishes(name), offered)
  carry_out(turn, offered, (edit state) => {
    if state.amend(name, requests, seen) { :made(Set.of([name])) } else { :not_needed(name) }
  })
}

pub fn add(kitchen: Path, offered: Menu, name: Name, dishes: [Text], seen: Int?) -> Text {
  claim before Book.add(_, extended, requests, revision) {
    extended == name and are_kept_or_split(dishes, [], requests) and revision == seen
  }

  claim if succeeds {
    Book.add.calls.size == 1 and after Book.add(_, _, _, _) returned _ { Turn.accept returned _ }
  }

  claim if succeeds { tells_the_news(result) }

  turn = begin(kitchen, offered)

  // A waiter who's trying again needs to hear that it worked, even if a dish has since left the
  // menu.
  turn.book.refuse_repeat(name, dishes.map(typed => food.dish_title(typed)), seen)
  requests = requests_for(dishes, [], offered)  // None of them is a dish that's kept.
  carry_out(turn, offered, (edit state) => {
    state.add(name, requests, seen)
    :made(Set.of([name]))
  })
}

pub fn cancel(kitchen: Path, offered: Menu, name: Name) -> Text {
  claim if succeeds { tells_the_news(result) }

  var turn = begin(kitchen, offered)
  turn.book.cancel(name)
  turn.accept()
  news = turn.book.take_news()
  "{report.events(news)}{name}: canceled\n{report.waste(news)}"
}

pub fn bin(kitchen: Path, offered: Menu, numbers: [Int]) -> Text {
  claim before Book.bin(_, binned) { binned == numbers }
  claim if succeeds {
    Book.bin.calls.size == 1 and after Book.bin(_, _) returned _ { Turn.accept returned _ }
  }

  claim if succeeds { tells_the_news(result) }

  carry_out(begin(kitchen, offered), offered, (edit state) => :made(state.bin(numbers)))
}

pub fn serve(kitchen: Path, offered: Menu, name: Name) -> Text {
  var turn = begin(kitchen, offered)
  served = turn.book.serve(name)
  turn.accept()
  report.served(served)
}

pub fn show(kitchen: Path, offered: Menu, name: Name?) -> Text {
  turn = begin(kitchen, offered)
  if name is some(one) {
    report.order_status(turn.book.order(one), forecast(turn, offered))
  } else {
    report.board(turn.book, forecast(turn, offered))
  }
}
