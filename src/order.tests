import ./samples { requests }

fn ticket_for(dish: Str) -> Ticket { Ticket { number: 1, recipe: requests(dish)[0].recipes[0] } }

test "a part accepts only the same component with the same modifications" {
  steak = Order.new("t1", 1, requests("steak-frites+rare+no-salt")).dishes[0].parts[0]
  expect steak.accepts(ticket_for("steak-salad+no-salt+no-nuts+rare"))
  for other in [
    "steak-frites+rare", "steak-frites+medium+no-salt", "steak-frites", "fries+no-salt",
  ] {
    expect not steak.accepts(ticket_for(other))
  }
}

test "a dish is ready once its last component is done" {
  var order = Order.new("t1", 1, requests("steak-frites"))
  for number, dish in ["steak-frites", "fries"] {
    edit part = order.dishes[0].parts[number]
    part.fill(ticket_for(dish))
    part.set_progress(:cooking(Moment.epoch()))
  }

  for number in 0..2 {
    expect not order.is_ready()
    order.dishes[0].parts[number].set_progress(:done(Moment.epoch(), none))
  }

  expect order.is_ready()
}

test "a saved part whose ticket is for other food can't be read" {
  var part = Part { recipe: ticket_for("fries").recipe, place: 1, ticket: ticket_for("fries") }
  saved = json.encode(part)
  expect json.try_decode<Part>(saved) == part
  (before, some(after)) = saved.cut_text("fries") else panic("it names its food")
  expect json.try_decode<Part>("{before}salad{after}") is none
}
