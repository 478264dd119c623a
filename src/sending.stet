// Sends a device the pages that differ from a target image, with the marker page last.
import ./gateway { Gateway, GaveUp, interrupted }
import ./layout { Layout }
import ./pages { PageSize }
import ./problem { FailedWrite, Problem }
import ./reading { read_back, read_checked }
import ./verifying { has_page, is_undisturbed, is_verified, verify_pages }

// How many different pages a device was sent, and whether its image was then read back right.
pub data Sent { page_count: Int, is_verified: Bool }

// Sends the pages of `target` that differ from `current`, and stops at the first one that isn't
// acknowledged. With `verify`, it also fails unless the device kept them.
pub fn send_changes(
  device: Str,
  current: [u8],
  target: [u8],
  layout: Layout,
  verify: Bool,
) -> Sent {
  require current.size == target.size
  spec changed = pages.changed(current, target, layout.page_size)
  spec marker_page = layout.marker.offset / layout.page_size

  // Only changed pages are sent, each with its new bytes.
  claim before Gateway.write_page(id, index, bytes) {
    id == device and changed.has(index) and bytes == pages.page(target, index, layout.page_size)
  }

  // The marker page waits until all the others have been acknowledged, and no other follows it.
  claim before Gateway.write_page(_, index, _) {
    index != marker_page or every other in changed {
      other == marker_page or Gateway.write_page(device, other) returned :acknowledged
    }
  }

  claim before Gateway.write_page(_, index, _) {
    index == marker_page or Gateway.write_page(index: marker_page) never called
  }

  // A page is written once, or up to three times with `verify`.
  claim before Gateway.write_page(_, index, _) {
    Gateway.write_page(index: index).calls.size < if verify { 3 } else { 1 }
  }

  // With `verify`, the marker page is only sent if the latest read had all the others right. So a
  // device that drops a setting doesn't get a marker that would hide it.
  claim before Gateway.write_page(_, index, _) {
    not verify or index != marker_page or every other in changed {
      other == marker_page
        or (last read_back(device) returned image
          and has_page(image, target, other, layout.page_size))
    }
  }

  claim if succeeds and verify { is_verified(device, target) }

  // Nothing more is written once a page that needs no write has been read back changed.
  claim before Gateway.write_page(_, _, _) { is_undisturbed(current, target, layout.page_size) }

  claim if not verify {
    verify_pages never called and Gateway.read_image never called
  }

  // It succeeds only if every changed page was acknowledged, and fails only if one wasn't, or can't
  // be verified.
  claim if succeeds {
    result == Sent { page_count: changed.size, is_verified: verify }
      and every index in changed { Gateway.write_page(device, index) returned :acknowledged }
  }

  claim if fails {
    verify_pages failed
      or any Gateway.write_page(_, _, _) returned answer { answer is not :acknowledged }
  }

  // Its failure shows whether the first write was refused, and nothing is read back after that.
  claim if fails Problem.first_write_refused(_) {
    was_refused_at_once() and Gateway.read_image never called
  } else {
    not was_refused_at_once()
  }

  indices = pages.changed(current, target, layout.page_size)
  last = layout.marker_page()
  others = indices.filter(page => page != last)
  prove is_increasing(indices)

  prove is_increasing(others)

  prove every page in others { changed.has(page) and page != marker_page }
  prove every page in changed { page == marker_page or others.has(page) }
  for acknowledged_count, page in others {
    invariant every at in 0..acknowledged_count {
      Gateway.write_page(device, others[at]) returned :acknowledged
    }

    invariant every index: Int {
      Gateway.write_page(index: index).calls.size
        == if others[..acknowledged_count].has(index) { 1 } else { 0 }
    }

    invariant Gateway.write_page.calls.size == acknowledged_count
    invariant wrote_only(others, target, layout.page_size)

    send_page(
      device,
      page,
      pages.page(target, page, layout.page_size),
      acknowledged_count,
      indices.size,
      is_first: acknowledged_count == 0,
    )
  }

  prove every page in others { Gateway.write_page(device, page) returned :acknowledged }
  if indices.has(last) {
    // The marker vouches for the other pages, so they have to be right before it's sent.
    if verify and not others.is_empty() {
      verify_pages(device, others, indices.size, current, target, layout)
    }

    send_page(
      device,
      last,
      pages.page(target, last, layout.page_size),
      others.size,
      indices.size,
      is_first: others.is_empty(),
    )
  }

  if verify {
    verify_pages(device, indices, indices.size, current, target, layout)
  }

  Sent { page_count: indices.size, is_verified: verify }
}

// `is_first` says that the device has had no write in this run. It decides whether a refusal is
// `:first_write_refused`, after which a saved original may be deleted. The counts decide nothing.
pub fn send_page(
  device: Str,
  page: Int,
  bytes: [u8],
  acknowledged_count: Int,
  changed_count: Int,
  is_first: Bool,
) {
  gave_up = match Gateway.write_page(device, page, bytes) {
    :acknowledged => return
    :gave_up(why) => why
    :timed_out | :canceled | :malformed => GaveUp.failed(interrupted)
  }

  write = FailedWrite { page, reason: gave_up.reason(), acknowledged_count, changed_count }
  if is_first and gave_up is :refused(_) { fail Problem.first_write_refused(write) }
  fail Problem.unacknowledged(write)
}

// Whether there has been just one write, and the gateway refused it.
spec fn was_refused_at_once() -> Bool {
  Gateway.write_page.calls.size == 1 and Gateway.write_page returned :gave_up(:refused(_))
}

// Whether the run never began: its only write was refused, and the device was then read as it had
// been at first.
pub spec fn has_not_begun(device: Str) -> Bool {
  was_refused_at_once() and any read_checked(id, _) returned image {
    id == device
      and after Gateway.write_page(_, _, _) returned _ {
        Gateway.read_image(device) returned :image(image)
      }
  }
}

pub spec fn most_unverified_reads() -> Int {
  if was_refused_at_once() { 2 } else { 1 }
}

pub spec fn is_increasing(indices: [Int]) -> Bool {
  every i in 0..indices.size {
    every j in 0..i { indices[j] < indices[i] }
  }
}

// Whether each write so far was of one of these pages, with its bytes in `target`.
pub spec fn wrote_only(indices: [Int], target: [u8], page_size: PageSize) -> Bool {
  every Gateway.write_page(_, index, bytes) returned _ {
    indices.has(index) and bytes == pages.page(target, index, page_size)
  }
}
