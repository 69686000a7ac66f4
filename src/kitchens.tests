// Writes a kitchen in today's format, for a test that starts in the middle of a service.
import json { Json }
import server/scenarios { wait, write_file }
import ./book { Leftover }
import ./food { Name }
import ./order { Order }
import ./samples { menu_json, requests }
import ./ticket { Ticket }

// One dish, and where the book has it. `files` names a ticket's file for each of its components, as
// in "1.done 2.waiting", or just gives the number if the file is gone. That's its place in line
// too.
pub type Row =
  | ordered(Name, dish: Text, files: Text)
  | dropped(Name, dish: Text, files: Text)
  | spare(Name, dish: Text, files: Text)
  | not_in_book(dish: Text, files: Text)

data SavedBook {
  stet_version: Int = 4,
  next_ticket: Int = 1,
  next_place: Int = 1,
  orders: List<Order> = [],
  dropped: List<Leftover> = [],
  spares: List<Leftover> = [],
  waste: Map<Text, Int> = Map(),
  closed_revision: Int = 0,
}

SavedBook is Json

// Unless `next_ticket` is given, it follows the highest number in the book.
pub fn write_kitchen(rows: [Row], next_ticket: Int? = none, folder: Str = ".") {
  var saved = SavedBook {}
  for row in rows {
    match row {
      :ordered(name, dish, files) => saved.add_dish(name, dish, write_tickets(folder, dish, files))
      :dropped(name, dish, files) => for held in write_tickets(folder, dish, files) {
        saved.dropped.push(Leftover { order: name, ticket: held })
      }
      :spare(name, dish, files) => for held in write_tickets(folder, dish, files) {
        saved.spares.push(Leftover { order: name, ticket: held })
      }
      :not_in_book(dish, files) => _ = write_tickets(folder, dish, files)
    }
  }

  booked = saved.orders.flat_map(open => open.tickets())
    + (saved.dropped + saved.spares).map(left => left.ticket)
  saved.next_place = (booked.map(held => held.number).max() else 0) + 1
  saved.next_ticket = next_ticket else saved.next_place
  write_file("{folder}/menu.json", menu_json)
  write_file("{folder}/book.json", json.encode(saved))
}

fn write_tickets(folder: Str, dish: Str, files: Str) -> List<Ticket> {
  (recipes, names) = (requests(dish)[0].recipes, files.words().list())
  expect names.size == recipes.size
  var tickets = List<Ticket>()
  for at, name in names {
    (digits, stage) = name.cut('.')
    number = digits.to_int() else panic("a file is named by its ticket's number")
    held = Ticket { number, recipe: recipes[at], place: number }
    if stage is not none {
      write_file("{folder}/stations/{held.recipe.station}/{name}", json.encode(held.slip()))
    }

    tickets.push(held)
  }

  tickets
}

fn SavedBook.add_dish(edit self, name: Name, dish: Str, tickets: [Ticket]) {
  var new = Order.new(name, 1, requests(dish))
  for at, edit part in new.dishes[0].parts {
    part.join_line(tickets[at].number)
    part.fill(tickets[at])
  }

  if @orders.find_where(open => open.name == name) is some(at) {
    @orders[at].dishes.append(new.dishes)
  } else {
    @orders.push(new)
  }
}

// Fills each folder as a terminal might have left it on dying ten minutes ago. It has tickets in
// each part of the book and at each stage, but the file of #9 is gone, and #10 has been served.
pub fn abandon_kitchens(folders: [Str]) {
  rows: List<Row> = [
    :ordered("t1", "fries", "1.done"),
    :ordered("t1", "fries", "2.cooking"),
    :ordered("t1", "fries", "3.waiting"),
    :ordered("t1", "salad", "4.draft"),
    :ordered("t1", "salad", "9"),
    :dropped("t2", "fries", "5.waiting"),
    :dropped("t2", "fries", "6.withdrawn"),
    :dropped("t2", "fries", "7.cooking"),
    :spare("t3", "salad", "8.done"),
    :not_in_book("fries", "10.done"),
  ]

  for folder in folders { write_kitchen(rows, next_ticket: 11, folder: folder) }
  wait(10m)
}
