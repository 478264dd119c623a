const valid = `
  {
    "image_size": 12,
    "page_size": 4,
    "marker": {"offset": 4, "value": "Ab01"},
    "settings": {
      "gain": {"offset": 0, "size": 4},
      "mode": {"offset": 10, "size": 2, "default": "00ff"}
    }
  }
  `

fn parse_with(part: Str, replacement: Str) -> Layout {
  Layout.parse(valid.replace(part, replacement))
}

test "a layout is read from JSON" {
  layout = Layout.parse(valid)
  expect layout.marker_page() == 1
  expect layout.marker.value.bytes == [0xab, 0x01]
  expect layout.settings.get("gain") == Setting { offset: 0, size: 4, default: none }
  expect layout.settings.get("mode")?.default == Hex { bytes: [0x00, 0xff] }
  expect "{layout.marker_of("....v2......")}" == "7632"
}

test "the marker has to be in one page of the image" {
  expect parse_with(`"Ab01"`, `""`) fails Invalid.empty_marker
  expect parse_with(`"offset": 4`, `"offset": 11`) fails Invalid.marker_outside_image
  expect parse_with(`"offset": 4`, `"offset": 7`) fails Invalid.marker_spans_pages
  expect parse_with(`"offset": 4`, `"offset": 6`).marker_page() == 1
}

test "each setting needs bytes of its own in the image" {
  expect parse_with(`"offset": 10`, `"offset": 11`) fails Invalid.outside_image("mode")
  expect parse_with(`"offset": 10`, `"offset": 5`) fails Invalid.overlaps_marker("mode")
  expect parse_with(`"offset": 10`, `"offset": 1`) fails Invalid.overlap("gain", "mode")
  expect parse_with(`"offset": 10`, `"offset": 6`).settings.size == 2
}

test "a default has its setting's size" {
  expect parse_with(`"00ff"`, each(`"00"`, `"00ff00"`)) fails Invalid.wrong_default_size("mode")
}

test "a slip in the file is refused" {
  (part, replacement) = each(
    (`"mode"`, `"gain"`),
    (`"default"`, `"defualt"`),
    (`"00ff"`, `"00f"`),
    (`"page_size": 4`, `"page_size": 0`),
    (`"size": 4`, `"size": 0`),
    (`"offset": 0`, `"offset": -1`),
    (`"offset": 0`, `"offset": 9223372036854775807`),
  )

  expect parse_with(part, replacement) fails json.Error { .. }
}
