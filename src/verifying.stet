// For --verify, reads a device back, and sends again the pages that it didn't keep.
import ./gateway { Gateway }
import ./layout { Layout }
import ./pages { PageSize }
import ./problem { Problem }
import ./reading { read_back }
import ./sending { is_increasing, send_page, wrote_only }

// The most acknowledged writes that a page gets in one run.
const max_writes = 3

// Returns once the `written` pages all read back as they are in `target`, and sends again those
// that don't. Fails at once if a page that needed no write has changed.
pub fn verify_pages(
  device: Str,
  written: [Int],
  changed_count: Int,
  current: [u8],
  target: [u8],
  layout: Layout,
) {
  require current.size == target.size
  proved require is_increasing(written)

  // Only those pages are sent again, twice at most.
  claim before Gateway.write_page(_, index, _) { Gateway.write_page(index: index).calls.size < 2 }
  claim if succeeds { wrote_only(written, target, layout.page_size) }
  claim if succeeds {
    every page: Int {
      written.has(page) or Gateway.write_page(index: page) never called
    }
  }

  // It ends with a read that has all of them right.
  claim if succeeds {
    last read_back(device) returned image
      and every page in written { has_page(image, target, page, layout.page_size) }
  }

  // Once every changed page has been written, that read has the whole image right.
  spec is_complete = every at in 0..target.size {
    current[at] == target[at] or written.has(at / layout.page_size)
  }

  claim if succeeds and is_complete {
    Gateway.read_image(device) returned :image(target) and is_verified(device, target)
  }

  // It goes no further than a read in which a page that needed no write has changed.
  claim before Gateway.write_page(_, _, _) { is_undisturbed(current, target, layout.page_size) }
  claim if succeeds { is_undisturbed(current, target, layout.page_size) }

  // No device fails without cause, and a page is only blamed if it was last read wrong.
  claim if fails {
    read_back failed
      or (any Gateway.write_page(_, _, _) returned answer { answer is not :acknowledged })
      or (last read_back(device) returned image
        and (not keeps_shared_pages(image, current, target, layout.page_size)
          or any page in written { not has_page(image, target, page, layout.page_size) }))
  }

  // A page that's sent again is never taken for a first write.
  claim never fails Problem.first_write_refused(_)
  claim if fails Problem.unacknowledged(write) { write.acknowledged_count > 0 }

  (page_size, marker_page) = (layout.page_size, layout.marker_page())
  var write_counts = Map.of(written, page => (page, 1))
  loop {
    invariant every page in written {
      write_counts.get(page) is some(count)
        and count == Gateway.write_page(index: page).calls.size + 1
    }

    invariant wrote_only(written, target, page_size)
    invariant is_undisturbed(current, target, page_size)

    image = read_back(device, target.size)
    if first_disturbed(image, current, target, page_size) is some(page) {
      fail Problem.disturbed(page)
    }

    wrong = wrong_pages(written, image, target, page_size)
    lowest = wrong.first() else return
    prove written.has(lowest) and not has_page(image, target, lowest, page_size)

    // No other page may follow the marker's, and that isn't sent while another is wrong.
    if written.has(marker_page) and wrong.any(page => page != marker_page) {
      fail Problem.not_kept(lowest)
    }

    resendable = wrong.filter(page => write_counts[page] < max_writes)
    if resendable.is_empty() { fail Problem.not_kept(lowest) }
    prove is_increasing(resendable)

    for at, page in resendable {
      invariant every other in written {
        write_counts.get(other) is some(count)
          and count == Gateway.write_page(index: other).calls.size + 1
      }

      invariant wrote_only(written, target, page_size)

      invariant every later in at..resendable.size { write_counts[resendable[later]] < max_writes }

      bytes = pages.page(target, page, page_size)
      send_page(device, page, bytes, written.size, changed_count, is_first: false)
      write_counts.increment(page)
    }
  }
}

// Returns those of the `written` pages in which `image` differs from `target`, in the same order.
fn wrong_pages(written: [Int], image: [u8], target: [u8], page_size: PageSize) -> List<Int> {
  require image.size == target.size
  proved require is_increasing(written)

  claim is_increasing(result)

  claim every page in result {
    written.has(page) and not has_page(image, target, page, page_size)
  }

  claim every page in written { result.has(page) or has_page(image, target, page, page_size) }

  written.filter(page => pages.page(image, page, page_size) != pages.page(target, page, page_size))
}

// Returns the lowest page that's the same in `current` and `target`, but not in `image`.
fn first_disturbed(image: [u8], current: [u8], target: [u8], page_size: PageSize) -> Int? {
  require image.size == current.size == target.size
  claim (result is none) == keeps_shared_pages(image, current, target, page_size)

  pages.changed(image, target, page_size).first_where(
    page => pages.page(current, page, page_size) == pages.page(target, page, page_size)
  )
}

// Whether each write so far has been followed by a read of exactly this image.
pub spec fn is_verified(device: Str, image: [u8]) -> Bool {
  after Gateway.write_page(_, _, _) returned _ { Gateway.read_image(device) returned :image(image) }
}

// Whether `image` is the same as `target` throughout this page.
pub spec fn has_page(image: [u8], target: [u8], index: Int, page_size: Int) -> Bool {
  page_size >= 1
    and image.size == target.size
    and every at in 0..image.size { at / page_size != index or image[at] == target[at] }
}

// Whether `image` is the same as `target` wherever a whole page of `current` was.
spec fn keeps_shared_pages(image: [u8], current: [u8], target: [u8], page_size: Int) -> Bool {
  page_size >= 1 and image.size == target.size and every at in 0..image.size {
    image[at] == target[at] or not has_page(current, target, at / page_size, page_size)
  }
}

pub spec fn is_undisturbed(current: [u8], target: [u8], page_size: Int) -> Bool {
  every read_back(_, _) returned image { keeps_shared_pages(image, current, target, page_size) }
}
