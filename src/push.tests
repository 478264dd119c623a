import ./helpers { image_v1, image_v2, v1_to_v2 }

// One device. Its gateway gives up on `bad_page`.
type FakeGateway { image: List<u8> = image_v1.bytes, bad_page: Int? = none }

FakeGateway is Gateway {
  fn read_image(self, _device: Str) -> Gateway.read_image { :image(@image) }

  fn write_page(edit self, _device: Str, index: Int, bytes: [u8]) -> Gateway.write_page {
    if index == @bad_page { return :failed("out of range") }
    @image[index * 4..index * 4 + 4].copy_from(bytes)
    :acknowledged
  }
}

with Gateway = FakeGateway {}

const marker_page = 1

fn written_pages() -> List<Int> { Gateway.write_page.calls.map(call => call.args.index) }

fn expect_marker_last() {
  expect before Gateway.write_page(_, index, _) {
    index != marker_page
      or (Gateway.write_page(index: 0) returned :acknowledged
        and Gateway.write_page(index: 3) returned :acknowledged)
  }
}

test "only the changed pages are written, and the marker page is last" {
  expect push("a", v1_to_v2()) == :updated(3)
  expect Gateway.image == image_v2.bytes
  expect written_pages() == [0, 3, marker_page]
  expect_marker_last()
}

test "the marker page isn't written unless every other page was acknowledged" {
  (page, acknowledged_count) = each((0, 0), (3, 1))
  Gateway.bad_page = page
  expect push("a", v1_to_v2()) fails Problem.unacknowledged(Stall {
    page,
    reason: "out of range",
    acknowledged_count,
    changed_count: 3,
  })

  expect Gateway.write_page(index: marker_page) never called
}

test "a device isn't reported as updated if its marker page wasn't acknowledged" {
  Gateway.bad_page = marker_page
  expect push("a", v1_to_v2()) fails Problem.unacknowledged(Stall { acknowledged_count: 2, .. })
}

test "the marker page is last whichever calls or answers are lost" {
  outcome: Outcome? = simulate(() => push("a", v1_to_v2())) catch _ { none }
  expect_marker_last()
  if outcome is not none { expect Gateway.image == image_v2.bytes }
}

test "if no setting's bytes change, only the marker page is written" {
  Gateway.image = "xx..v1..namexx..".bytes
  expect push("a", v1_to_v2()) == :updated(1)
  expect written_pages() == [marker_page]
}

test "a device that has the new marker is left alone" {
  Gateway.image = image_v2.bytes
  expect push("a", v1_to_v2()) == :up_to_date
  expect Gateway.write_page never called
}

test "an image that isn't in the old layout is left alone" {
  Gateway.image = image_v1.replace("v1", "v0").bytes
  expect push("a", v1_to_v2()) fails Problem.unknown_marker(Hex { bytes: ['v', '0'] })

  Gateway.image = image_v1.bytes[..15]
  expect push("a", v1_to_v2()) fails Problem.wrong_size(actual: 15, expected: 16)
  expect Gateway.write_page never called
}

test "a device that can't be read is left alone" {
  Gateway.read_image.answer_next(:failed("out of range"))
  expect push("a", v1_to_v2()) fails Problem.unreadable("out of range")
  expect Gateway.write_page never called
}
