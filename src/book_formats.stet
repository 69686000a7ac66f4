// How the book is saved, and how each older build's book is upgraded to the next.
part of book

pub Book is Json {
  is_saved = true
  skip news
  version = 4

  // Only the version is new here, so that an older terminal can't drop the orders' additions.
  fn upgrade(take third: BookV3) -> Book {
    Book {
      next_ticket: third.next_ticket,
      next_place: third.next_place,
      orders: third.orders,
      dropped: third.dropped,
      spares: third.spares,
      waste: third.waste,
      closed_revision: third.closed_revision,
    }
  }
}

data BookV3 {
  next_ticket: Int,
  next_place: Int,
  orders: List<Order>,
  dropped: List<Leftover>,
  spares: List<Leftover>,
  waste: Map<Text, Int>,
  closed_revision: Int,
}

pub BookV3 is Json {
  version = 3

  fn upgrade(take second: BookV2) -> BookV3 {
    for edit order in second.orders {
      for edit dish in order.dishes {
        for edit part in dish.parts {
          if part.ticket is some(held) { part.join_line(held.number) }
        }
      }
    }

    BookV3 {
      next_ticket: second.next_ticket,
      next_place: second.next_ticket,
      orders: second.orders,
      dropped: second.dropped,
      spares: second.spares,
      waste: second.waste,
      closed_revision: second.closed_revision,
    }
  }
}

data BookV2 {
  next_ticket: Int,
  orders: List<Order>,
  dropped: List<Leftover>,
  spares: List<Leftover>,
  waste: Map<Text, Int>,
  closed_revision: Int,
}

pub BookV2 is Json {
  version = 2

  fn upgrade(take first: BookV1) -> BookV2 {
    BookV2 {
      next_ticket: first.next_ticket,
      orders: first.orders,
      dropped: first.dropped,
      spares: first.spares,
      waste: first.waste,
      closed_revision: 0,
    }
  }
}

data BookV1 {
  next_ticket: Int = 1,
  orders: List<Order> = [],
  dropped: List<Leftover> = [],
  spares: List<Leftover> = [],
  waste: Map<Text, Int> = Map(),
}

pub BookV1 is Json
