// A small pair of layouts that the tests share. An image has four pages of four bytes, and the
// marker is in page 1, so that writing the pages in order wouldn't write it last.
import ./layout { Layout }
import ./migration { Migration }

pub const layout_v1 = `
  {
    "image_size": 16,
    "page_size": 4,
    "marker": {"offset": 4, "value": "7631"},
    "settings": {
      "gain": {"offset": 0, "size": 2},
      "name": {"offset": 8, "size": 4},
      "rate": {"offset": 12, "size": 2}
    }
  }
  `

// `gain` and `rate` change places, and `mode` is new.
pub const layout_v2 = `
  {
    "image_size": 16,
    "page_size": 4,
    "marker": {"offset": 4, "value": "7632"},
    "settings": {
      "rate": {"offset": 0, "size": 2},
      "mode": {"offset": 7, "size": 1, "default": "4d"},
      "name": {"offset": 8, "size": 4},
      "gain": {"offset": 12, "size": 2}
    }
  }
  `

// Pages 0, 1 and 3 differ.
pub const image_v1 = "Gg..v1..nameRr.."
pub const image_v2 = "Rr..v2.MnameGg.."

pub fn v1_to_v2() -> Migration { Migration(Layout.parse(layout_v1), Layout.parse(layout_v2)) }

// Returns the most that any one second holds of these times, which are in milliseconds.
pub fn busiest_second(times: [Int]) -> Int {
  times.map(start => times.count(time => start <= time < start + 1000)).max() else 0
}
