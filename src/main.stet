// The command line. Every terminal and station is a run of this program, in a folder they share.
import cli
import io
import ./menu
import ./report

// Takes and amends a restaurant's orders, while its kitchen cooks them.
data Chase {
  kitchen: cli.File?,  // the shared folder, which has menu.json (default: the current one)
  command: Command,
}

Chase is cli.Cli { kitchen as "-k --kitchen FOLDER", command as "COMMAND" }

type Command =
  | menu  // list the dishes and their modifications

fn run(kitchen: Path, command: Command) {
  offered = menu.load(kitchen)
  match command {
    :menu => io.write_stdout(report.dishes(offered))
  }
}

fn main() -> u8 {
  chase = cli.read<Chase>("chase") catch e { return cli.report(e) }
  kitchen: Path = if chase.kitchen is some(folder) { folder.path() } else { "." }
  run(kitchen, chase.command) catch e { return io.report(1, "chase: {e}") }
  0
}
