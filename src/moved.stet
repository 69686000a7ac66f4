// Finds a ticket whose file has been moved from its own station's folder to anywhere else under
// stations/. It would otherwise pass for lost at its own station, and for litter at another.
import error
import io
import ./rail { Entry, Rail }
import ./ticket { Ticket }

// Lists every rail, and fails if that shows one of these tickets to have been moved.
pub fn checked_listings(kitchen: Path, tickets: [Ticket]) -> List<(Rail, List<Entry>)> {
  listings = rail.all(kitchen).map(at => (at, at.list()))
  check(kitchen, suspects(tickets, listings))
  listings
}

// The tickets that aren't listed at their own station, or are listed at another.
fn suspects(tickets: [Ticket], listings: [(Rail, List<Entry>)]) -> List<Ticket> {
  claim every listing in listings {
    every entry in listing.1 {
      every held in tickets {
        if held.number == entry.number and held.recipe.station != listing.0.station {
          result.has(held)
        }
      }
    }
  }

  claim every held in tickets {
    result.has(held) or any listing in listings { listing.0.station == held.recipe.station }
  }

  claim every listing in listings {
    every held in tickets {
      if held.recipe.station == listing.0.station {
        result.has(held) or any entry in listing.1 { entry.number == held.number }
      }
    }
  }

  var found = tickets.filter(held => listings.all(((at, _)) => at.station != held.recipe.station))
  for (at, entries) in listings {
    numbers = Set.of(entries.map(entry => entry.number))
    for held in tickets {
      if numbers.has(held.number) != (held.recipe.station == at.station) { found.push(held) }
    }
  }

  found
}

// Fails if any of these tickets has been moved.
pub fn check(kitchen: Path, tickets: [Ticket]) {
  claim if succeeds {
    every held in tickets { is_checked(held) }
  }

  if tickets.is_empty() { return }
  folders = Folders.walk(kitchen)
  for held in tickets { check_ticket(kitchen, held, folders) }
}

pub spec fn is_checked(held: Ticket) -> Bool {
  any check_ticket(_, checked, _) returned _ { checked == held }
}

fn check_ticket(kitchen: Path, held: Ticket, folders: Folders) {
  folder = folders.find_away_from_home(held) else return
  home = Rail.of(kitchen, held.recipe.station)
  home.refuse_link()
  if home.has(held.number) { return }
  fail error.other(
    "ticket #{held.number} belongs at {home.station}, but its file is at {folder}, so move it back"
  )
}

// All the folders under stations/. A walk can miss a file that a cook is renaming, so a rail is
// kept to be asked. No cook works in the other folders, so what the walk saw there will do.
type Folders {
  rails: List<Rail>,
  others: Map<Int, Text>,  // by the number of each ticket that has a file there
}

fn Folders.walk(kitchen: Path) -> Folders {
  var folders = Folders { rails: [], others: Map() }
  entries = io.walk("{kitchen}/stations", _ => true) catch io.Error { reason: :missing, .. } { [] }
  for entry in entries {
    depth = entry.name.count("/")
    if entry.stat.kind is :folder {
      if depth == 0 { folders.rails.push(Rail.of(kitchen, entry.name)) }
    } else if depth != 1 {
      (folder, name) = match entry.name.cut_last('/') {
        (above, some(last)) => (above, last)
        (only, none) => ("stations/", only)
      }

      if rail.parse_name(name) is some(file) { folders.others[file.number] = folder }
    }
  }

  folders
}

// Names a folder that has a file of this ticket, and isn't its own station's.
fn Folders.find_away_from_home(self, held: Ticket) -> Text? {
  other = @rails.first_where(at => at.station != held.recipe.station and at.has(held.number))
  if other is some(at) { return at.station }
  @others.get(held.number)
}
