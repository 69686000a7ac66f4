// What a waiter sees.
import unicode
import ./menu { Menu }

pub fn dishes(offered: Menu) -> Text {
  var rows = List<List<Text>>()
  for dish, components in offered.dishes {
    options = offered.options(components).map(choices => "[+{choices.join("|")}]")
    rows.push([dish, components.join(", "), options.join(" ")])
  }

  unicode.format_table(rows, [])
}
