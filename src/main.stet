// The command line. Every terminal and station is a run of this program, in a folder they share.
import cli
import error
import io
import ./food { Name }
import ./menu
import ./rail { Rail }
import ./report
import ./station
import ./terminal { has_true_progress, is_true_news }
import ./ticket { Ticket }
import ./waiter

// Each way of changing a file has one function, whose claims say when it may.
claim never uses files except [
  files.read,
  io.lock,
  io.File.lock,
  io.File.sync,
  station.stamp,
  io.open_to_write,
  io.make_folders,
  terminal.Turn.save,
  rail.write_drafts,
  io.sync,
  io.sync_all,
  Rail.remove,
  Rail.move,
  Rail.finish,
]

claim never uses Rail.move except [Rail.withdraw, terminal.Turn.tidy_rails, station.claim_waiting]

claim never uses station.stamp except [station.claim_waiting]
claim never uses Rail.finish except [station.finish]
claim never uses Rail.remove except [terminal.Turn.tidy_rails, Rail.finish]
claim never uses Rail.withdraw except [terminal.Turn.settle]
claim never uses rail.write_drafts except [terminal.Turn.settle]

// Takes and amends a restaurant's orders, while its kitchen cooks them.
data Chase {
  kitchen: cli.File?,  // the shared folder, which has menu.json (default: the current one)
  command: Command,
}

Chase is cli.Cli { kitchen as "-k --kitchen FOLDER", command as "COMMAND" }

type Command =
  | menu  // list the dishes and their modifications
  | order(name: Name, dishes: Dishes)  // open an order, as in: order t4 steak-frites+rare salad
  | amend(name: Name, dishes: Dishes, Revision)  // replace all of an order's dishes with these
  | add(name: Name, dishes: Dishes, Revision)  // put these dishes at the end of an open order
  | cancel(name: Name)  // call off an order
  | bin(numbers: Numbers)  // throw away finished food that's spoiled, and order it again
  | serve(name: Name)  // take a ready order to its guests, and close it
  | show(name: Name?)  // show one order, or the whole kitchen
  | station(name: Name, station.Options)  // cook at a station, one ticket at a time

data Revision {
  revision: Int?,  // refuse if the order is no longer at this revision
}

Revision is cli.Cli

type Dishes = List<Text> where it.size > 0
type Numbers = List<Int> where it.size > 0

fn run(kitchen: Path, command: Command) {
  // What any command tells a waiter is what the rails said of that very ticket.
  claim before report.events(news) {
    every event in news { is_true_news(event) }
  }

  claim before report.plates(shown) {
    every held: Ticket {
      if shown.holds(held) { has_true_progress(held) }
    }
  }

  claim before report.served(shown) {
    every dish in shown.dishes {
      every part in dish.parts { part.ticket is some(held) and held.progress is :done(_, _) }
    }
  }

  offered = menu.load(kitchen)
  answer = match command {
    :menu => report.dishes(offered)
    :order(name, dishes) => waiter.order(kitchen, offered, name, dishes)
    :amend(name, dishes, options) => waiter.amend(kitchen, offered, name, dishes, options.revision)
    :add(name, dishes, options) => waiter.add(kitchen, offered, name, dishes, options.revision)
    :cancel(name) => waiter.cancel(kitchen, offered, name)
    :bin(numbers) => waiter.bin(kitchen, offered, numbers)
    :serve(name) => waiter.serve(kitchen, offered, name)
    :show(name) => waiter.show(kitchen, offered, name)
    :station(name, options) => {
      // A station that has left the menu still has to finish its tickets.
      if not offered.stations.has(name) and not rail.has_work(kitchen, name) {
        fail error.other("the menu has no station {name}")
      }

      return station.work(Rail.create(kitchen, name), options)
    }
  }

  io.write_stdout(answer) catch e {
    fail error.other("the command was carried out, but its answer was lost: {e}")
  }
}

fn main() -> u8 {
  chase = cli.read<Chase>("chase") catch e { return cli.report(e) }
  kitchen: Path = if chase.kitchen is some(folder) { folder.path() } else { "." }
  run(kitchen, chase.command) catch e { return io.report(1, "chase: {e}") }
  0
}
