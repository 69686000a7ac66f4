// The command line. Every terminal and station is a run of this program, in a folder they share.
import cli
import io
import ./food { Name }
import ./menu
import ./report
import ./waiter

// Takes and amends a restaurant's orders, while its kitchen cooks them.
data Chase {
  kitchen: cli.File?,  // the shared folder, which has menu.json (default: the current one)
  command: Command,
}

Chase is cli.Cli { kitchen as "-k --kitchen FOLDER", command as "COMMAND" }

type Command =
  | menu                               // list the dishes and their modifications
  | order(name: Name, dishes: Dishes)  // open an order, as in: order t4 steak-frites+rare salad
  | show(name: Name?)                  // show one order, or the whole kitchen

type Dishes = List<Text> where it.size > 0

fn run(kitchen: Path, command: Command) {
  offered = menu.load(kitchen)
  answer = match command {
    :menu => report.dishes(offered)
    :order(name, dishes) => waiter.order(kitchen, offered, name, dishes)
    :show(name) => waiter.show(kitchen, offered, name)
  }

  io.write_stdout(answer)
}

fn main() -> u8 {
  chase = cli.read<Chase>("chase") catch e { return cli.report(e) }
  kitchen: Path = if chase.kitchen is some(folder) { folder.path() } else { "." }
  run(kitchen, chase.command) catch e { return io.report(1, "chase: {e}") }
  0
}
