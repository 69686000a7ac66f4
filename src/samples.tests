// The example menu, for the other tests.
import ./food { Request }
import ./menu { Menu }

pub const menu_json: [u8] = embed "../example/menu.json"

pub fn menu_with_spare_seconds(seconds: Int) -> List<u8> {
  setting = `"spare_seconds": 600`
  expect menu_json.contains(setting)
  menu_json.replace(setting, "\"spare_seconds\": {seconds}")
}

pub fn sample_menu() -> Menu { menu.parse(menu_json) }

// Splits dishes that are separated by spaces.
pub fn requests(dishes: Str) -> List<Request> {
  sample = sample_menu()
  dishes.words().map(dish => sample.split(dish))
}
