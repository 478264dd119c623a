// An image is divided into pages of one size, numbered from 0. The last page may be shorter.

pub type PageSize = Size where it >= 1

pub fn count(image_size: Size, page_size: PageSize) -> Size { image_size.ceil_div(page_size) }

pub fn page(image: [u8], index: Int, page_size: PageSize) -> [u8] {
  require 0 <= index < count(image.size, page_size)
  claim result.size == min(page_size, image.size - index * page_size)
  claim every at in 0..result.size { result[at] == image[index * page_size + at] }

  start = index * page_size
  image[start..min(start + page_size, image.size)]
}

// Returns the indices of the pages whose bytes differ, in increasing order.
pub fn changed(a: [u8], b: [u8], page_size: PageSize) -> List<Int> {
  require a.size == b.size

  // This is stated byte by byte, so that it doesn't rely on `page` or `count`.
  claim every at in 0..a.size {
    if a[at] != b[at] { result.has(at / page_size) }
  }

  claim every index in result {
    any at in 0..a.size { at / page_size == index and a[at] != b[at] }
  }

  claim every i in 1..result.size { result[i - 1] < result[i] }
  claim if a == b { result.is_empty() }

  var indices = List<Int>()
  for index in 0..count(a.size, page_size) {
    if page(a, index, page_size) != page(b, index, page_size) { indices.push(index) }
  }

  indices
}

// Returns true if each page of `image` is the same as in `a` or as in `b`.
pub fn is_mix_of(image: [u8], a: [u8], b: [u8], page_size: PageSize) -> Bool {
  require image.size == a.size == b.size
  claim result == mixes(image, a, b, page_size)

  changed(image, a, page_size)
    .all(index => { page(image, index, page_size) == page(b, index, page_size) })
}

// The same, byte by byte: a page that differs from `a` anywhere is the same as in `b` throughout.
pub spec fn mixes(image: [u8], a: [u8], b: [u8], page_size: Int) -> Bool {
  page_size >= 1 and image.size == a.size == b.size and every at in 0..image.size {
    image[at] == a[at] or every other in 0..image.size {
      other / page_size != at / page_size or image[other] == b[other]
    }
  }
}
