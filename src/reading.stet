// The reads of a device's image that a push and an undo share.
import ./gateway { Gateway, interrupted }
import ./layout { Layout }
import ./migration { Migration }
import ./originals { Originals }
import ./problem { Problem }

// A push or an undo begins with this read. It fails unless the image has the layouts' size, and one
// of their markers.
pub fn read_checked(device: Str, migration: Migration) -> List<u8> {
  claim Gateway.read_image.calls.size <= 1 and Gateway.read_image(device) called
  claim if succeeds { Gateway.read_image(device) returned :image(result) }
  claim succeeds
    == any Gateway.read_image(_) returned :image(image) {
      migration.from.marks(image) or migration.to.marks(image)
    }

  image = match Gateway.read_image(device) {
    :image(image) => image
    :failed(reason) => fail Problem.unreadable(reason)
    :timed_out | :canceled | :malformed => fail Problem.unreadable(interrupted)
  }

  size = migration.from.image_size
  if image.size != size { fail Problem.wrong_size(actual: image.size, expected: size) }

  marker = migration.from.marker_of(image)
  if marker != migration.from.marker.value and marker != migration.to.marker.value {
    fail Problem.unknown_marker(marker)
  }

  image
}

// Reads the device for --verify. Any marker will do, since a garbled one is just a wrong page.
pub fn read_back(device: Str, size: Int) -> List<u8> {
  claim if succeeds {
    Gateway.read_image(device) returned :image(result) and result.size == size
  }

  claim succeeds == any Gateway.read_image(_) returned :image(image) { image.size == size }

  image = match Gateway.read_image(device) {
    :image(image) => image
    :failed(reason) => fail Problem.unverifiable(reason)
    :timed_out | :canceled | :malformed => fail Problem.unverifiable(interrupted)
  }

  if image.size != size {
    fail Problem.unverifiable_size(actual: image.size, expected: size)
  }

  image
}

// Reads the device once more, and returns true if it still has this image.
pub fn reread_matches(device: Str, image: [u8]) -> Bool {
  Gateway.read_image(device) is :image(found) and found == image
}

// Whether the device has been read, and had this layout's marker.
pub spec fn was_read_in(device: Str, layout: Layout) -> Bool {
  any read_checked(id, _) returned image { id == device and layout.marks(image) }
}

// Whether the device was read in this layout, and is known to have no saved original.
pub spec fn is_settled_in(device: Str, layout: Layout) -> Bool {
  was_read_in(device, layout) and Originals.load(device: device) returned none
}
