// What a waiter sees.
import unicode
import ./book { Book, Event, Outcome }
import ./food { Name }
import ./forecast { Forecast }
import ./menu { Menu }
import ./order { Order }
import ./ticket { Ticket }

pub fn dishes(offered: Menu) -> Text {
  var rows = List<List<Text>>()
  for dish, components in offered.dishes {
    options = offered.options(components).map(choices => "[+{choices.join("|")}]")
    rows.push([dish, components.join(", "), options.join(" ")])
  }

  unicode.format_table(rows, [])
}

pub fn events(news: [Event]) -> Text {
  claim if succeeds {
    any unicode.format_table(rows, _) returned text {
      text == result
        and rows.size == news.size
        and every i, event in news { rows[i] == event_row(event) }
    }
  }

  unicode.format_table(news.map(event => event_row(event)), [])
}

fn event_row(event: Event) -> List<Text> {
  claim result.size == 3 and result[1] == event.ticket.title()
  claim (result[0] == "caught") == (event.outcome is :caught)
  claim (result[0] == "too late") == (event.outcome is :too_late)

  title = event.ticket.title()
  match event.outcome {
    :ordered => ["ordered", title, "for {event.order}"]
    :caught => ["caught", title, "withdrawn from {event.order} before cooking"]
    :too_late => [
      "too late",
      title,
      "of {event.order}, since {event.ticket.recipe.station} had started it",
    ]
    :reused(from) => ["reused", title, "from {from}, for {event.order}"]
    :too_old => ["binned", title, "from {event.order}, since it's too old to reuse"]
    :spoiled => ["binned", title, "from {event.order}, since it was spoiled"]
    :lost => ["lost", title, "of {event.order}, since its file is gone"]
  }
}

// Lists the food that was spoiled, or that a change was too late to stop and no order has taken.
pub fn waste(news: [Event]) -> Text {
  var last_outcome = Map<Int, Outcome>(), text = ""
  for event in news { last_outcome[event.ticket.number] = event.outcome }
  for event in news.filter(each_event => each_event.outcome is :too_late | :spoiled) {
    match last_outcome.get(event.ticket.number) {
      some(:reused(_)) => {}
      some(:too_old | :spoiled) => text.add("wasted: {event.ticket.title()}\n")
      else => text.add("wasted: {event.ticket.title()}, unless an order wants it in time\n")
    }
  }

  if text.is_empty() { "wasted: nothing\n" } else { text }
}

pub fn delay(minutes_before: Int, minutes_after: Int) -> Text {
  "delay: {difference(minutes_before, minutes_after)}\n"
}

// Says nothing of an order whose time is as it was.
pub fn delay_for(name: Name, minutes_before: Int, minutes_after: Int) -> Text {
  if minutes_after == minutes_before { return "" }
  "delay for {name}: {difference(minutes_before, minutes_after)}\n"
}

fn difference(minutes_before: Int, minutes_after: Int) -> Text {
  change = minutes_after - minutes_before
  if change == 0 { return "none" }
  if change > 0 { "{change} min more" } else { "{-change} min less" }
}

pub fn order_status(shown: Order, expected: Forecast) -> Text {
  state = match expected.minutes(shown) {
    _ if shown.is_ready() => "ready"
    0 => "due now"
    minutes => "due in {minutes} min"
  }

  "{shown.name}, revision {shown.revision}: {state}\n{plates(shown)}"
}

pub fn served(shown: Order) -> Text {
  "{shown.name}, revision {shown.revision}: served\n{plates(shown)}"
}

fn plates(shown: Order) -> Text {
  var rows = List<List<Text>>()
  for dish in shown.dishes {
    rows.push(["  {dish.title}", if dish.is_ready() { "ready" } else { "not ready" }])
    for part in dish.parts {
      held = part.ticket else panic("a turn gives every part a ticket")
      rows.push(["    {held.title()}", whereabouts(held)])
    }
  }

  unicode.format_table(rows, [])
}

fn whereabouts(held: Ticket) -> Text {
  stage = match held.progress {
    :waiting => "waiting"
    :cooking(_) => "cooking"
    :done(_, _) => "done"
  }

  "{stage} at {held.recipe.station}"
}

pub fn board(state: Book, expected: Forecast) -> Text {
  var text = state.orders.map(shown => order_status(shown, expected)).join("")
  if state.orders.is_empty() { text.add("no open orders\n") }
  for spare in state.spares {
    text.add("spare: {spare.ticket.title()} from {spare.order}, {whereabouts(spare.ticket)}\n")
  }

  for title, portions in state.waste { text.add("thrown away: {portions} x {title}\n") }
  text
}
