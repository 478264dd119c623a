// Moves one device to the new layout.
import io
import ./gateway { Gateway, interrupted }
import ./layout { Layout }
import ./migration { Migration }
import ./originals { MarkerElsewhere, Originals, Saved }
import ./pages { PageSize }
import ./problem { Problem, Stall }

pub type Outcome = updated(page_count: Int) | up_to_date

// The most acknowledged writes that a page gets in one run.
const max_writes = 3

pub fn push(
  device: Str,
  migration: Migration,
  originals: Originals,
  verify: Bool = false,
) -> Outcome {
  claim never uses Gateway.write_page except [send_changes]

  // With `verify`, the whole image is read back right after the last write. Without it, no
  // acknowledged page is read back.
  claim if succeeds and verify {
    every send_changes(_, _, target, _, _) returned _ { is_verified(device, target) }
  }

  claim if not verify {
    verify_pages never called and Gateway.read_image.calls.size <= most_unverified_reads()
  }

  claim never uses Originals.load_backup
  claim if succeeds and result is :updated(_) {
    Gateway.write_page(device, migration.to.marker_page()) returned :acknowledged
  }

  // The device and its file are read once each, apart from reading back, so all of these claims are
  // about the same images.
  claim read_image.calls.size <= 1 and Originals.load.calls.size <= 1
  claim before read_image(_, _) { Gateway.write_page never called }

  // The file is kept with this push's marker, so it isn't used by a push that has it elsewhere.
  claim before Originals.load(_, _, layout) { identical(layout, migration.from) }
  claim before Originals.save(_, _, _, layout) { identical(layout, migration.from) }

  // Only a device that has the old marker is written to.
  claim before Gateway.write_page(_, _, _) { was_read_in(device, migration.from) }

  // Only one that has the new marker is called up to date, and not if its original is in doubt.
  claim if succeeds and result is :up_to_date {
    (is_settled_in(device, migration.to) or is_converted(device, migration))
      and Gateway.write_page never called
  }

  // What's sent is the difference between the device's image and the conversion of its original,
  // which is safely saved by then. Each of the device's pages is from one of those two.
  claim send_changes.calls.size <= 1
  claim before send_changes(id, image, target, layout, is_verifying) {
    id == device
      and is_verifying == verify
      and identical(layout, migration.to)
      and read_image(device) returned image
      and any Originals.save(_, saved_id, original, _) returned _ {
        saved_id == device
          and target == migration.convert(original)
          and pages.mixes(image, original, target, layout.page_size)
      }
  }

  // That original is the saved one if there is one, and else the device's image. So no other image
  // is ever saved over it.
  claim before Originals.save(_, id, image, _) {
    id == device
      and was_read_in(device, migration.from)
      and Gateway.write_page never called
      and if is_settled_in(device, migration.from) {
        read_image(device) returned image
      } else {
        migration.from.marks(image)
          and any Originals.load(_, loaded_id, _) returned some(saved) {
            loaded_id == device and saved.image == image
          }
      }
  }

  // It only becomes the backup once the device is known to hold all of its settings in the new
  // layout.
  claim before Originals.keep_as_backup(_, id) {
    id == device
      and ((Gateway.write_page(device, migration.to.marker_page()) returned :acknowledged
          and send_changes returned _)
        or is_converted(device, migration))
  }

  claim if succeeds and (result is :updated(_) or not is_settled_in(device, migration.to)) {
    Originals.keep_as_backup(device: device) called
  }

  // It's only deleted if this push saved it and never began, and then it always is.
  claim before Originals.remove(_, id) {
    id == device and is_settled_in(device, migration.from) and has_not_begun(device)
  }

  claim Originals.remove(device: device) called
    or not (is_settled_in(device, migration.from) and has_not_begun(device))

  // No device is refused without cause. One in the old layout is updated if it has no saved
  // original, or is partway through this push, unless the disk, the gateway or verifying fails.
  claim if fails {
    Originals.load failed
      or Originals.save failed
      or (any Gateway.write_page(_, _, _) returned answer { answer is not :acknowledged })
      or verify_pages failed
      or not (is_settled_in(device, migration.from)
        or is_partway(device, migration)
        or is_converted(device, migration)
        or is_settled_in(device, migration.to))
  }

  claim read_image(device) called
  claim Originals.load(device: device) called
    or not (was_read_in(device, migration.from) or was_read_in(device, migration.to))

  current = read_image(device, migration)
  marker = migration.from.marker_of(current)
  saved = load_original(device, migration.from, originals)
  original = saved?.image else current
  original_marker = migration.from.marker_of(original)
  if original_marker != marker {
    // That doesn't show that the original's push finished, since this may be another device.
    if original_marker != migration.from.marker.value or current != migration.convert(original) {
      if saved is some(found) and found.is_undoing { fail Problem.undo_unfinished }
      fail Problem.original_in_doubt
    }

    retire_original(device, originals)
    return :up_to_date
  }

  if marker == migration.to.marker.value {
    // A push away from this layout has begun, so the marker doesn't describe the other pages.
    if saved is not none { fail Problem.other_push_unfinished }
    return :up_to_date
  }

  target = migration.convert(original)
  if not pages.is_mix_of(current, original, target, migration.to.page_size) {
    fail Problem.differs_from_original
  }

  // A loaded original is saved again, since its run may have been killed before the file was
  // synced, or may have been an undo.
  originals.save(device, original, migration.from) catch e { fail Problem.storage(e) }

  page_count = send_changes(device, current, target, migration.to, verify) catch problem {
    if saved is none and never_began(device, current, problem) {
      originals.remove(device) catch e { report_left_behind(e) }
    }

    fail problem
  }

  retire_original(device, originals)
  :updated(page_count)
}

// Whether a push or an undo that failed this way left the device as `current`. A later run would
// take a change for this one's work, if it found a saved original.
pub fn never_began(device: Str, current: [u8], problem: Problem) -> Bool {
  problem is :unacknowledged(Stall { acknowledged_count: 0, is_refused: true, .. })
    and Gateway.read_image(device) is :image(image)
    and image == current
}

// Whether there has been just one write, and the gateway refused it.
spec fn was_refused_at_once() -> Bool {
  Gateway.write_page.calls.size == 1 and Gateway.write_page returned :refused(_)
}

// Whether the only write was refused, and the device was then read as it had been at first.
pub spec fn has_not_begun(device: Str) -> Bool {
  was_refused_at_once() and any read_image(id, _) returned image {
    id == device
      and after Gateway.write_page(_, _, _) returned _ {
        Gateway.read_image(device) returned :image(image)
      }
  }
}

pub spec fn most_unverified_reads() -> Int {
  if was_refused_at_once() { 2 } else { 1 }
}

// Whether each write so far has been followed by a read of exactly this image.
pub spec fn is_verified(device: Str, image: [u8]) -> Bool {
  after Gateway.write_page(_, _, _) returned _ { Gateway.read_image(device) returned :image(image) }
}

// Whether the device has been read, and had this layout's marker.
pub spec fn was_read_in(device: Str, layout: Layout) -> Bool {
  any read_image(id, _) returned image { id == device and layout.marks(image) }
}

// Whether the device was read in this layout, and is known to have no saved original.
pub spec fn is_settled_in(device: Str, layout: Layout) -> Bool {
  was_read_in(device, layout) and Originals.load(device: device) returned none
}

// Whether the device has a saved original with the old marker, and was read as exactly its
// conversion.
spec fn is_converted(device: Str, migration: Migration) -> Bool {
  any Originals.load(_, id, _) returned some(saved) {
    id == device
      and migration.from.marks(saved.image)
      and any read_image(read_id, _) returned image {
        read_id == device and image == migration.convert(saved.image)
      }
  }
}

// Whether the device was read with the old marker, and with each page as in its saved original or
// as in that original's conversion.
spec fn is_partway(device: Str, migration: Migration) -> Bool {
  any read_image(_, _) returned image {
    migration.from.marks(image)
      and any Originals.load(_, id, _) returned some(saved) {
        id == device
          and migration.from.marks(saved.image)
          and pages.mixes(
            image,
            saved.image,
            migration.convert(saved.image),
            migration.to.page_size,
          )
      }
  }
}

// Returns the image that an earlier push began with.
pub fn load_original(device: Str, layout: Layout, originals: Originals) -> Saved? {
  saved = originals.load(device, layout) catch e {
    fail match e {
      io.Error(error) => Problem.storage(error)
      MarkerElsewhere(_) => Problem.other_push_unfinished
    }
  }

  original = try saved
  if original.image.size != layout.image_size { fail Problem.differs_from_original }
  original
}

// The device is in the new layout even if this fails, and running the push again moves the file.
fn retire_original(device: Str, originals: Originals) {
  originals.keep_as_backup(device) catch e { report_left_behind(e) }
}

pub fn report_left_behind(error: io.Error) { Log.line("can't set aside a saved original: {error}") }

// Fails unless the image has the layouts' size, and one of their markers.
pub fn read_image(device: Str, migration: Migration) -> List<u8> {
  claim Gateway.read_image.calls.size <= 1 and Gateway.read_image(device) called
  claim if succeeds { Gateway.read_image(device) returned :image(result) }
  claim succeeds
    == any Gateway.read_image(_) returned :image(image) {
      migration.from.marks(image) or migration.to.marks(image)
    }

  image = match Gateway.read_image(device) {
    :image(image) => image
    :failed(reason) => fail Problem.unreadable(reason)
    :timed_out | :canceled | :malformed => fail Problem.unreadable(interrupted)
  }

  size = migration.from.image_size
  if image.size != size { fail Problem.wrong_size(actual: image.size, expected: size) }

  marker = migration.from.marker_of(image)
  if marker != migration.from.marker.value and marker != migration.to.marker.value {
    fail Problem.unknown_marker(marker)
  }

  image
}

// Sends the pages of `target` that differ from `current`, and returns how many there were. Stops at
// the first one that isn't acknowledged. With `verify`, it also fails unless the device kept them.
pub fn send_changes(device: Str, current: [u8], target: [u8], layout: Layout, verify: Bool) -> Int {
  require current.size == target.size
  spec changed = pages.changed(current, target, layout.page_size)
  spec marker_page = layout.marker.offset / layout.page_size

  // Only changed pages are sent, each with its new bytes.
  claim before Gateway.write_page(id, index, bytes) {
    id == device and changed.has(index) and bytes == pages.page(target, index, layout.page_size)
  }

  // The marker page waits until all the others have been acknowledged, and no other follows it.
  claim before Gateway.write_page(_, index, _) {
    index != marker_page or every other in changed {
      other == marker_page or Gateway.write_page(device, other) returned :acknowledged
    }
  }

  claim before Gateway.write_page(_, index, _) {
    index == marker_page or Gateway.write_page(index: marker_page) never called
  }

  // A page is written once, or up to three times with `verify`.
  claim before Gateway.write_page(_, index, _) {
    Gateway.write_page(index: index).calls.size < if verify { 3 } else { 1 }
  }

  // With `verify`, the marker page is only sent if the latest read had all the others right. So a
  // device that drops a setting doesn't get a marker that would hide it.
  claim before Gateway.write_page(_, index, _) {
    not verify or index != marker_page or every other in changed {
      other == marker_page
        or (last read_back(device) returned image
          and has_page(image, target, other, layout.page_size))
    }
  }

  claim if succeeds and verify { is_verified(device, target) }

  // Nothing more is written once a page that needs no write has been read back changed.
  claim before Gateway.write_page(_, _, _) { is_undisturbed(current, target, layout.page_size) }

  claim if not verify {
    verify_pages never called and Gateway.read_image never called
  }

  // It succeeds only if every changed page was acknowledged, and fails only if one wasn't, or can't
  // be verified.
  claim if succeeds {
    result == changed.size
      and every index in changed { Gateway.write_page(device, index) returned :acknowledged }
  }

  claim if fails {
    verify_pages failed
      or any Gateway.write_page(_, _, _) returned answer { answer is not :acknowledged }
  }

  // Its failure shows whether the first write was refused, and nothing is read back after that.
  claim if fails Problem.unacknowledged(Stall { acknowledged_count: 0, is_refused: true, .. }) {
    was_refused_at_once() and Gateway.read_image never called
  } else {
    not was_refused_at_once()
  }

  indices = pages.changed(current, target, layout.page_size)
  last = layout.marker_page()
  others = indices.filter(page => page != last)
  prove is_increasing(indices)

  prove is_increasing(others)

  prove every page in others { changed.has(page) and page != marker_page }
  prove every page in changed { page == marker_page or others.has(page) }
  for acknowledged_count, page in others {
    invariant every at in 0..acknowledged_count {
      Gateway.write_page(device, others[at]) returned :acknowledged
    }

    invariant every index: Int {
      Gateway.write_page(index: index).calls.size
        == if others[..acknowledged_count].has(index) { 1 } else { 0 }
    }

    invariant Gateway.write_page.calls.size == acknowledged_count
    invariant wrote_only(others, target, layout.page_size)

    send_page(
      device,
      page,
      pages.page(target, page, layout.page_size),
      acknowledged_count,
      indices.size,
    )
  }

  prove every page in others { Gateway.write_page(device, page) returned :acknowledged }
  if indices.has(last) {
    // The marker vouches for the other pages, so they have to be right before it's sent.
    if verify and not others.is_empty() {
      verify_pages(device, others, indices.size, current, target, layout)
    }

    send_page(device, last, pages.page(target, last, layout.page_size), others.size, indices.size)
  }

  if verify {
    verify_pages(device, indices, indices.size, current, target, layout)
  }

  indices.size
}

// The counts are of different pages, and are only for the failure.
fn send_page(device: Str, page: Int, bytes: [u8], acknowledged_count: Int, changed_count: Int) {
  answer = Gateway.write_page(device, page, bytes)
  reason = match answer {
    :acknowledged => return
    :refused(reason) | :failed(reason) => reason
    :timed_out | :canceled | :malformed => interrupted
  }

  is_refused = answer is :refused(_)
  fail Problem.unacknowledged(Stall { page, reason, acknowledged_count, changed_count, is_refused })
}

// Returns once the `written` pages all read back as they are in `target`, and sends again those
// that don't. Fails at once if a page that needed no write has changed.
fn verify_pages(
  device: Str,
  written: [Int],
  changed_count: Int,
  current: [u8],
  target: [u8],
  layout: Layout,
) {
  require current.size == target.size
  proved require is_increasing(written)

  // Only those pages are sent again, twice at most.
  claim before Gateway.write_page(_, index, _) { Gateway.write_page(index: index).calls.size < 2 }
  claim if succeeds { wrote_only(written, target, layout.page_size) }
  claim if succeeds {
    every page: Int {
      written.has(page) or Gateway.write_page(index: page) never called
    }
  }

  // It ends with a read that has all of them right.
  claim if succeeds {
    last read_back(device) returned image
      and every page in written { has_page(image, target, page, layout.page_size) }
  }

  // Once every changed page has been written, that read has the whole image right.
  spec is_complete = every at in 0..target.size {
    current[at] == target[at] or written.has(at / layout.page_size)
  }

  claim if succeeds and is_complete {
    Gateway.read_image(device) returned :image(target) and is_verified(device, target)
  }

  // It goes no further than a read in which a page that needed no write has changed.
  claim before Gateway.write_page(_, _, _) { is_undisturbed(current, target, layout.page_size) }
  claim if succeeds { is_undisturbed(current, target, layout.page_size) }

  // No device fails without cause, and a page is only blamed if it was last read wrong.
  claim if fails {
    read_back failed
      or (any Gateway.write_page(_, _, _) returned answer { answer is not :acknowledged })
      or (last read_back(device) returned image
        and (not keeps_shared_pages(image, current, target, layout.page_size)
          or any page in written { not has_page(image, target, page, layout.page_size) }))
  }

  // A page that's sent again is never taken for a first write.
  claim if fails Problem.unacknowledged(stall) { stall.acknowledged_count > 0 }

  (page_size, marker_page) = (layout.page_size, layout.marker_page())
  var write_counts = Map.of(written, page => (page, 1))
  loop {
    invariant every page in written {
      write_counts.get(page) is some(count)
        and count == Gateway.write_page(index: page).calls.size + 1
    }

    invariant wrote_only(written, target, page_size)
    invariant is_undisturbed(current, target, page_size)

    image = read_back(device, target.size)
    if first_disturbed(image, current, target, page_size) is some(page) {
      fail Problem.disturbed(page)
    }

    wrong = wrong_pages(written, image, target, page_size)
    lowest = wrong.first() else return
    prove written.has(lowest) and not has_page(image, target, lowest, page_size)

    // No other page may follow the marker's, and that isn't sent while another is wrong.
    if written.has(marker_page) and wrong.any(page => page != marker_page) {
      fail Problem.not_kept(lowest)
    }

    resendable = wrong.filter(page => write_counts[page] < max_writes)
    if resendable.is_empty() { fail Problem.not_kept(lowest) }
    prove is_increasing(resendable)

    for at, page in resendable {
      invariant every other in written {
        write_counts.get(other) is some(count)
          and count == Gateway.write_page(index: other).calls.size + 1
      }

      invariant wrote_only(written, target, page_size)

      invariant every later in at..resendable.size { write_counts[resendable[later]] < max_writes }

      send_page(device, page, pages.page(target, page, page_size), written.size, changed_count)
      write_counts.increment(page)
    }
  }
}

// Returns those of the `written` pages in which `image` differs from `target`, in the same order.
fn wrong_pages(written: [Int], image: [u8], target: [u8], page_size: PageSize) -> List<Int> {
  require image.size == target.size
  proved require is_increasing(written)

  claim is_increasing(result)

  claim every page in result {
    written.has(page) and not has_page(image, target, page, page_size)
  }

  claim every page in written { result.has(page) or has_page(image, target, page, page_size) }

  written.filter(page => pages.page(image, page, page_size) != pages.page(target, page, page_size))
}

// Returns the lowest page that's the same in `current` and `target`, but not in `image`.
fn first_disturbed(image: [u8], current: [u8], target: [u8], page_size: PageSize) -> Int? {
  require image.size == current.size == target.size
  claim (result is none) == keeps_shared_pages(image, current, target, page_size)

  pages.changed(image, target, page_size).first_where(
    page => pages.page(current, page, page_size) == pages.page(target, page, page_size)
  )
}

spec fn is_increasing(indices: [Int]) -> Bool {
  every i in 0..indices.size {
    every j in 0..i { indices[j] < indices[i] }
  }
}

// Whether each write so far was of one of these pages, with its bytes in `target`.
spec fn wrote_only(indices: [Int], target: [u8], page_size: PageSize) -> Bool {
  every Gateway.write_page(_, index, bytes) returned _ {
    indices.has(index) and bytes == pages.page(target, index, page_size)
  }
}

// Whether `image` is the same as `target` throughout this page.
spec fn has_page(image: [u8], target: [u8], index: Int, page_size: Int) -> Bool {
  page_size >= 1
    and image.size == target.size
    and every at in 0..image.size { at / page_size != index or image[at] == target[at] }
}

// Whether `image` is the same as `target` wherever a whole page of `current` was.
spec fn keeps_shared_pages(image: [u8], current: [u8], target: [u8], page_size: Int) -> Bool {
  page_size >= 1 and image.size == target.size and every at in 0..image.size {
    image[at] == target[at] or not has_page(current, target, at / page_size, page_size)
  }
}

spec fn is_undisturbed(current: [u8], target: [u8], page_size: Int) -> Bool {
  every read_back(_, _) returned image { keeps_shared_pages(image, current, target, page_size) }
}

// Any marker will do here, since a garbled one is just a page that wasn't kept.
fn read_back(device: Str, size: Int) -> List<u8> {
  claim if succeeds {
    Gateway.read_image(device) returned :image(result) and result.size == size
  }

  claim succeeds == any Gateway.read_image(_) returned :image(image) { image.size == size }

  image = match Gateway.read_image(device) {
    :image(image) => image
    :failed(reason) => fail Problem.unverifiable(reason)
    :timed_out | :canceled | :malformed => fail Problem.unverifiable(interrupted)
  }

  if image.size != size {
    fail Problem.unverifiable_size(actual: image.size, expected: size)
  }

  image
}

// Wherever a push stops, the next can go on from there. A device stays partway when any page but
// the marker's is written, whether or not that's acknowledged, and the marker's ends the push.
pub proof fn write_leaves_it_resumable(
  migration: Migration,
  original: [u8],
  current: [u8],
  index: Int,
  written: [u8],
) {
  require migration.from.marks(original) and migration.from.marks(current)

  spec target = migration.convert(original)
  spec page_size = migration.to.page_size

  require pages.mixes(current, original, target, page_size)
  require written.size == current.size and every at in 0..written.size {
    written[at] == if at / page_size == index { target[at] } else { current[at] }
  }

  claim pages.mixes(written, original, target, page_size)
  claim if index == migration.to.marker_page() {
    migration.to.marks(written)
  } else {
    migration.from.marks(written)
  }
}
