// Converts an image from one layout to the next.
import ./layout { Layout }

// A pair of layouts between which every setting's value can be kept.
pub type Migration { pub readonly from: Layout, pub readonly to: Layout }
  claim @from.image_size == @to.image_size and @from.page_size == @to.page_size
  claim @from.marker.span() == @to.marker.span() and @from.marker.value != @to.marker.value
  claim every name, setting in @from.settings {
    @to.settings.get(name) is some(moved) and moved.size == setting.size
  }
  claim every name, setting in @to.settings {
    @from.settings.has(name) or setting.default is not none
  }

pub type Incompatible =
  | sizes_differ
  | marker_moved
  | same_marker
  | dropped(name: Text)
  | resized(name: Text)
  | no_default(name: Text)

pub Incompatible is Shown {
  fn text(self) -> LogLine {
    match self {
      :sizes_differ => "the layouts have to have the same image size and page size"
      :marker_moved => "the layouts' markers have to have the same offset and size"
      :same_marker => "the layouts' markers have to have different values"
      :dropped(name) => "setting {name} is missing from the new layout"
      :resized(name) => "setting {name} has another size in the new layout"
      :no_default(name) => "setting {name} is new, so it needs a default"
    }
  }
}

pub fn Migration.new(take from: Layout, take to: Layout) -> Migration {
  if from.image_size != to.image_size or from.page_size != to.page_size {
    fail Incompatible.sizes_differ
  }

  if from.marker.span() != to.marker.span() { fail Incompatible.marker_moved }
  if from.marker.value == to.marker.value { fail Incompatible.same_marker }

  for name, setting in from.settings {
    moved = to.settings.get(name) else fail Incompatible.dropped(name)
    if moved.size != setting.size { fail Incompatible.resized(name) }
  }

  for name, setting in to.settings {
    if not from.settings.has(name) and setting.default is none {
      fail Incompatible.no_default(name)
    }
  }

  Migration { from, to }
}

// Bytes that the new layout doesn't use are left as they were, so that they cost no page write.
pub fn Migration.convert(self, image: [u8]) -> List<u8> {
  require image.size == @from.image_size
  claim result.size == image.size
  claim holds(result, @to.marker.offset, @to.marker.value.bytes)

  // Every setting keeps its value, at its offset in the new layout.
  claim every name, setting in @from.settings {
    @to.settings.get(name) is some(moved)
      and holds(result, moved.offset, image[setting.offset..setting.offset + setting.size])
  }

  // A new setting starts with its default.
  claim every name, setting in @to.settings {
    @from.settings.has(name)
      or (setting.default is some(value) and holds(result, setting.offset, value.bytes))
  }

  // The other bytes are left as they were.
  claim every at in 0..image.size { is_used(@to, at) or result[at] == image[at] }

  var converted = copy image
  for name, setting in @to.settings {
    invariant every done, original in @from.settings {
      if not _rest.has(done) and @to.settings.get(done) is some(moved) {
        holds(converted, moved.offset, image[original.offset..original.offset + original.size])
      }
    }

    converted[setting.offset..setting.span().end].copy_from(@value_of(name, image))
  }

  converted[@to.marker.offset..@to.marker.span().end].copy_from(@to.marker.value.bytes)
  converted
}

// Returns the value that a setting of the new layout gets.
fn Migration.value_of(self, name: Str, image: [u8]) -> [u8] {
  if @from.settings.get(name) is some(setting) { return image[setting.offset..setting.span().end] }
  default = @to.settings.get(name)?.default else panic("a new setting has a default")
  default.bytes
}

spec fn holds(image: [u8], offset: Int, value: [u8]) -> Bool {
  0 <= offset
    and offset + value.size <= image.size
    and every at in 0..value.size { image[offset + at] == value[at] }
}

// Whether this byte belongs to the layout's marker or to one of its settings.
spec fn is_used(layout: Layout, at: Int) -> Bool {
  0 <= at - layout.marker.offset < layout.marker.value.bytes.size
    or any _, setting in layout.settings { 0 <= at - setting.offset < setting.size }
}
