// A layout says where an image keeps its version marker and each of its settings.
import codec
import json { Json }
import ./pages { PageSize }

// Bytes, which a layout file gives in hex.
pub data Hex { bytes: List<u8> }

pub Hex is Shown {
  fn text(self) -> Text { codec.hex(@bytes) }
}

pub Hex is FromText {
  misfit = "must be bytes in hex, such as \"01ff\""

  fn read(text: Str) -> Hex? { Hex { bytes: try codec.from_hex(text) } }
}

pub type ByteCount = Size where it >= 1

// The bytes from `start` up to, but not including, `end`.
pub data Span { start: Int, end: Int }

pub fn Span.overlaps(self, other: Span) -> Bool { @start < other.end and other.start < @end }

// The bytes by which an image says which layout it's in.
pub data Marker { offset: Size, value: Hex }

pub fn Marker.span(self) -> Span { Span { start: @offset, end: @offset + @value.bytes.size } }

// `default` is the value that a setting starts with, if the previous layout didn't have it.
pub data Setting { offset: Size, size: ByteCount, default: Hex? }

pub fn Setting.span(self) -> Span { Span { start: @offset, end: @offset + @size } }

// A layout as its file gives it, before it's checked.
data Draft is Json {
  image_size: ByteCount,
  page_size: PageSize,
  marker: Marker,
  settings: Map<Text, Setting>,
}

pub type Layout {
  pub readonly image_size: ByteCount,
  pub readonly page_size: PageSize,
  pub readonly marker: Marker,
  pub readonly settings: Map<Text, Setting>,
}
  claim @marker.span().start < @marker.span().end <= @image_size
  claim @marker.span().start / @page_size == (@marker.span().end - 1) / @page_size
  claim every _, setting in @settings {
    setting.span().end <= @image_size and not setting.span().overlaps(@marker.span())
  }
  claim every _, setting in @settings {
    if setting.default is some(value) { value.bytes.size == setting.size }
  }
  claim every name, setting in @settings {
    every other_name, other in @settings {
      name == other_name or not setting.span().overlaps(other.span())
    }
  }

pub type Invalid =
  | empty_marker
  | marker_outside_image
  | marker_spans_pages
  | outside_image(name: Text)
  | overlaps_marker(name: Text)
  | overlap(name: Text, other_name: Text)
  | wrong_default_size(name: Text)

pub Invalid is Shown {
  fn text(self) -> LogLine {
    match self {
      :empty_marker => "the marker has no bytes"
      :marker_outside_image => "the marker goes past the end of the image"
      :marker_spans_pages => "the marker has to be within one page"
      :outside_image(name) => "setting {name} goes past the end of the image"
      :overlaps_marker(name) => "setting {name} overlaps the marker"
      :overlap(name, other_name) => "settings {name} and {other_name} overlap"
      :wrong_default_size(name) => "setting {name} has a default of another size"
    }
  }
}

pub fn Layout.parse(source: [u8]) -> Layout {
  Draft { image_size, page_size, marker, settings } = json.decode_strict<Draft>(source)
  Span { start, end } = marker.span()
  if start == end { fail Invalid.empty_marker }
  if end > image_size { fail Invalid.marker_outside_image }
  if start / page_size != (end - 1) / page_size { fail Invalid.marker_spans_pages }

  for name, setting in settings {
    if setting.span().end > image_size { fail Invalid.outside_image(name) }
    if setting.span().overlaps(marker.span()) { fail Invalid.overlaps_marker(name) }
    if setting.default is some(value) and value.bytes.size != setting.size {
      fail Invalid.wrong_default_size(name)
    }

    for other_name, other in settings {
      if setting.span().overlaps(other.span()) and name != other_name {
        fail Invalid.overlap(name, other_name)
      }
    }
  }

  Layout { image_size, page_size, marker, settings }
}

pub fn Layout.marker_page(self) -> Int { @marker.offset / @page_size }

// Returns the bytes that an image has where this layout keeps its marker.
pub fn Layout.marker_of(self, image: [u8]) -> Hex {
  require image.size == @image_size

  Hex { bytes: image[@marker.offset..@marker.span().end] }
}

// Whether an image has this layout's size and marker.
pub spec fn Layout.marks(self, image: [u8]) -> Bool {
  image.size == @image_size and appears_at(image, @marker.value.bytes, @marker.offset)
}
