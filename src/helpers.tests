// A small pair of layouts that the tests share. An image has four pages of four bytes, and the
// marker is in page 1, so that writing the pages in order wouldn't write it last.
import system { FakeDisk }
import server/scenarios { main_host }
import ./gateway { Gateway }
import ./layout { Layout }
import ./migration { Migration }
import ./sending { Sent }

pub const layout_v1 = `
  {
    "image_size": 16,
    "page_size": 4,
    "marker": {"offset": 4, "value": "7631"},
    "settings": {
      "gain": {"offset": 0, "size": 2},
      "name": {"offset": 8, "size": 4},
      "rate": {"offset": 12, "size": 2}
    }
  }
  `

// `gain` and `rate` change places, and `mode` is new.
pub const layout_v2 = `
  {
    "image_size": 16,
    "page_size": 4,
    "marker": {"offset": 4, "value": "7632"},
    "settings": {
      "rate": {"offset": 0, "size": 2},
      "mode": {"offset": 7, "size": 1, "default": "4d"},
      "name": {"offset": 8, "size": 4},
      "gain": {"offset": 12, "size": 2}
    }
  }
  `

// Pages 0, 1 and 3 differ.
pub const image_v1 = "Gg..v1..nameRr.."
pub const image_v2 = "Rr..v2.MnameGg.."

pub const marker_page = 1

pub type PageIndex = Int where 0 <= it < 4

// A run stops at this page, which isn't acknowledged but may be stored all the same.
pub data Stop { page: PageIndex, is_stored: Bool }

pub fn v1_to_v2() -> Migration { Migration(Layout.parse(layout_v1), Layout.parse(layout_v2)) }

// Images have 16 bytes in pages of 4. The marker is the byte at 0, and settings have 4 bytes.
pub fn pump_layout(marker: Str, gain_at: Int, rate_at: Int) -> Text {
  """
    \{
      "image_size": 16,
      "page_size": 4,
      "marker": \{"offset": 0, "value": "{marker}"},
      "settings": \{
        "gain": \{"offset": {gain_at}, "size": 4},
        "rate": \{"offset": {rate_at}, "size": 4}
      }
    }
    """
}

pub fn disk_with_state_folder() -> FakeDisk {
  var disk = FakeDisk.new()
  disk.folders["state"] = true
  disk
}

// The same, on a scenario's machine.
pub fn make_state_folder() {
  main_host().edit_disk(disk => { disk.folders["state"] = true })
}

// One device. Its gateway gives up on `bad_page`, which the device may have stored all the same.
pub shared type FakeGateway {
  pub image: List<u8> = image_v1.bytes,
  pub bad_page: Int? = none,
  pub stores_bad_page: Bool = false,
  pub drops: List<Int> = [],  // Each is a page whose next write is acknowledged, but not kept.
}

pub FakeGateway is Gateway {
  fn read_image(self, _device: Str) -> Gateway.read_image { :image(@image) }

  fn write_page(edit self, _device: Str, index: Int, bytes: [u8]) -> Gateway.write_page {
    if @drops.find(index) is some(at) {
      _ = @drops.remove(at)
      return :acknowledged
    }

    if index != @bad_page or @stores_bad_page { @image[index * 4..index * 4 + 4].copy_from(bytes) }
    if index == @bad_page { :gave_up(:failed("out of range")) } else { :acknowledged }
  }
}

pub fn unverified(page_count: Int) -> Sent { Sent { page_count, is_verified: false } }

pub fn verified(page_count: Int) -> Sent { Sent { page_count, is_verified: true } }

pub fn written_pages() -> List<Int> { Gateway.write_page.calls.map(call => call.args.index) }

pub fn expect_marker_last() {
  expect before Gateway.write_page(_, index, _) {
    index != marker_page
      or (Gateway.write_page(index: 0) returned :acknowledged
        and Gateway.write_page(index: 3) returned :acknowledged)
  }
}

// Returns the most that any one second holds of these times, which are in milliseconds.
pub fn busiest_second(times: [Int]) -> Int {
  times.map(start => times.count(time => start <= time < start + 1000)).max() else 0
}
