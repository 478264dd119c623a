import random
import ./helpers { image_v1, image_v2, layout_v1, layout_v2, v1_to_v2 }

expect v1_to_v2().convert(image_v1) == image_v2.bytes

fn to_v2_with(part: Str, replacement: Str) -> Migration {
  Migration(Layout.parse(layout_v1), Layout.parse(layout_v2.replace(part, replacement)))
}

test "the image, its pages and the marker's place have to stay the same" {
  expect to_v2_with(`"image_size": 16`, `"image_size": 20`) fails Incompatible.sizes_differ
  expect to_v2_with(`"page_size": 4`, `"page_size": 8`) fails Incompatible.sizes_differ
  expect to_v2_with(`"offset": 4`, `"offset": 5`) fails Incompatible.marker_moved
  expect to_v2_with(`"7632"`, `"763200"`) fails Incompatible.marker_moved
  expect to_v2_with(`"7632"`, `"7631"`) fails Incompatible.same_marker
}

test "no setting may lose its value or be left without one" {
  expect to_v2_with(`"name"`, `"label"`) fails Incompatible.dropped("name")
  expect to_v2_with(`"size": 4`, `"size": 3`) fails Incompatible.resized("name")
  expect to_v2_with(`, "default": "4d"`, "") fails Incompatible.no_default("mode")
}

test "a default doesn't replace a value that the device has" {
  migration = to_v2_with(`"size": 4`, `"size": 4, "default": "00000000"`)
  expect migration.convert(image_v1) == image_v2.bytes
}

test "unused bytes are left as they were, even where a setting has moved away" {
  migration = to_v2_with(`"offset": 12`, `"offset": 14`)
  expect migration.convert("Gg01v123nameRr45") == "Rr01v22MnameRrGg".bytes
}

type Value = List<u8> where not it.is_empty()

// Packs the values in this order, after a one-byte marker. Each is named by its index.
fn packed(marker: u8, values: [Value], order: [Int]) -> (Layout, List<u8>) {
  var image: List<u8> = [marker], settings = List<Text>()
  for index in order {
    settings.push("\"{index}\": \{\"offset\": {image.size}, \"size\": {values[index].size}}")
    image.extend(values[index])
  }

  source = """
    \{
      "image_size": {image.size},
      "page_size": 4,
      "marker": \{"offset": 0, "value": "{marker.hex(2)}"},
      "settings": \{{settings.join(", ")}}
    }
    """

  (Layout.parse(source), image)
}

test "settings keep their values however they're reordered" (values: List<Value>, seed: u64) {
  var order = List.filled_by(values.size, index => index), rng = random.new(seed)
  (from, image) = packed(1, values, order)
  rng.shuffle(edit order)
  (to, expected) = packed(2, values, order)
  expect Migration(from, to).convert(image) == expected
}
