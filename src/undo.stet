// Puts one device back as it was before a push.
import io
import ./gateway { Gateway }
import ./layout { Hex }
import ./migration { Migration }
import ./originals { Originals, Saved, report_left_behind }
import ./pages
import ./problem { Problem }
import ./reading { is_settled_in, read_checked, reread_matches, was_read_in }
import ./sending { Sent, has_not_begun, most_unverified_reads, send_changes }
import ./verifying { is_verified, verify_pages }

pub type Outcome = restored(Sent) | nothing_to_undo(marker: Hex)

// `migration` is the push's, so the device goes back to its `from`. It goes back to its saved
// original, or to its backup if it has none. `force` lifts `:changed_since_push`, and no other
// refusal.
pub fn undo(
  device: Str,
  migration: Migration,
  originals: Originals,
  verify: Bool = false,
  force: Bool = false,
) -> Outcome {
  claim never uses Gateway.write_page except [send_changes]

  // It deletes no file, since a device may not have kept what it acknowledged.
  claim never uses files except [files.read, io.save_private, io.rename]

  // With `verify`, the whole image is read back right after the last write. Without it, no
  // acknowledged page is read back.
  claim if succeeds and verify {
    every send_changes(_, _, target, _, _) returned _ { is_verified(device, target) }
  }

  claim if not verify {
    verify_pages never called and Gateway.read_image.calls.size <= most_unverified_reads()
  }

  // The device and its files are read once each, apart from reading back, so all of these claims
  // are about the same images.
  claim read_checked.calls.size <= 1 and Originals.load.calls.size <= 1
  claim before read_checked(_, _) { Gateway.write_page never called }
  claim Originals.load_backup.calls.size <= 1
  claim before Originals.load(_, _, layout) { identical(layout, migration.from) }
  claim before Originals.load_backup(_, _, layout) { identical(layout, migration.from) }

  // What's sent is the difference between the device's image and its original. By then the undo is
  // safely recorded, so no later run takes a half-restored device for a whole one.
  claim send_changes.calls.size <= 1
  claim before send_changes(id, image, original, layout, is_verifying) {
    id == device
      and is_verifying == verify
      and identical(layout, migration.from)
      and read_checked(device) returned image
      and (Originals.begin_undo(device: device, image: original) returned _
        or Originals.begin_undo_from_backup(device: device, image: original) returned _)
  }

  // It only begins on a device that's as the push left it, unless it's forced, and saves no other
  // image over the original.
  claim before Originals.begin_undo(_, id, image, layout) {
    id == device
      and identical(layout, migration.from)
      and any Originals.load(_, loaded_id, _) returned some(saved) {
        loaded_id == device
          and saved.image == image
          and may_restore(device, migration, saved, force)
      }
  }

  claim before Originals.begin_undo_from_backup(_, id, image, layout) {
    id == device
      and identical(layout, migration.from)
      and is_settled_in(device, migration.to)
      and any Originals.load_backup(_, loaded_id, _) returned some(backup) {
        loaded_id == device
          and backup == Saved { image, is_undoing: false }
          and may_restore(device, migration, backup, force)
      }
  }

  claim if succeeds {
    match result {
      :restored(sent) => send_changes returned sent
      :nothing_to_undo(marker) => marker == migration.from.marker.value
        and (is_settled_in(device, migration.from) or is_as_saved(device, migration))
        and Gateway.write_page never called
    }
  }

  // The original is only set aside once the device has had all of it.
  claim before Originals.set_aside(_, id) {
    id == device and (send_changes returned _ or is_as_saved(device, migration))
  }

  claim if succeeds and not is_settled_in(device, migration.from) {
    Originals.set_aside(device: device) called
  }

  // It only goes back to being the backup if this undo took it from there and never began, and
  // then it always does.
  claim before Originals.cancel_undo(_, id, image, layout) {
    id == device
      and identical(layout, migration.from)
      and Originals.begin_undo_from_backup(device: device, image: image) returned _
      and has_not_begun(device)
  }

  claim Originals.cancel_undo(device: device) called
    or not (is_settled_in(device, migration.to) and has_not_begun(device))

  // A restored device has each byte of its original, since the page either had it or was written.
  claim if succeeds and result is :restored(_) {
    any send_changes(_, image, original, _, _) returned _ {
      image.size == original.size and every at in 0..original.size {
        image[at] == original[at]
          or Gateway.write_page(device, at / migration.from.page_size) returned :acknowledged
      }
    }
  }

  // No device is refused without cause. One that's as the push left it, or is forced, is put back
  // unless the disk, the gateway or verifying fails.
  claim if fails {
    Originals.load failed
      or Originals.begin_undo failed
      or Originals.begin_undo_from_backup failed
      or (any Gateway.write_page(_, _, _) returned answer { answer is not :acknowledged })
      or verify_pages failed
      or not (is_settled_in(device, migration.from)
        or (any Originals.load(_, _, _) returned some(saved) {
          may_restore(device, migration, saved, force)
        })
        or any Originals.load_backup(_, _, _) returned some(backup) {
          may_restore(device, migration, backup, force)
        })
  }

  claim read_checked(device) called
  claim Originals.load(device: device) called
    or not (was_read_in(device, migration.from) or was_read_in(device, migration.to))
  claim Originals.load_backup(device: device) called or not is_settled_in(device, migration.to)

  current = read_checked(device, migration)
  marker = migration.from.marker_of(current)
  saved = originals.load(device, migration.from)
  is_from_backup = saved is none
  if is_from_backup and marker == migration.from.marker.value { return :nothing_to_undo(marker) }

  original = (saved else originals.load_backup(device, migration.from)) else fail Problem.no_backup
  if migration.from.marker_of(original.image) != migration.from.marker.value {
    fail Problem.other_push_unfinished
  }

  if current == original.image {
    originals.set_aside(device) catch e { report_left_behind(e) }
    return :nothing_to_undo(marker)
  }

  if not force and has_changed_since_push(current, original, migration) {
    fail Problem.changed_since_push
  }

  if is_from_backup {
    originals.begin_undo_from_backup(device, original.image, migration.from)
  } else {
    // An unfinished undo is recorded again, since its run may have been killed before the file was
    // synced.
    originals.begin_undo(device, original.image, migration.from)
  }

  sent = send_changes(device, current, original.image, migration.from, verify) catch problem {
    // If the undo never began, its file would make later pushes refuse the device.
    if is_from_backup and problem is :first_write_refused(_) and reread_matches(device, current) {
      originals.cancel_undo(device, original.image, migration.from) catch e {
        report_left_behind(e)
      }
    }

    fail problem
  }

  originals.set_aside(device) catch e { report_left_behind(e) }
  :restored(sent)
}

// A push that got as far as the marker left exactly the conversion. One that didn't, or an undo
// that has begun, may have left any mix of the two images' pages.
fn has_changed_since_push(current: [u8], original: Saved, migration: Migration) -> Bool {
  target = migration.convert(original.image)
  if current == target { return false }

  has_old_marker = migration.from.marker_of(current) == migration.from.marker.value
  may_be_partway = has_old_marker or original.is_undoing
  not (may_be_partway and pages.is_mix_of(current, original.image, target, migration.to.page_size))
}

// Whether the device was read with the old marker, and as exactly its saved original.
spec fn is_as_saved(device: Str, migration: Migration) -> Bool {
  any Originals.load(_, id, _) returned some(saved) {
    id == device and migration.from.marks(saved.image) and read_checked(device) returned saved.image
  }
}

// Whether an undo may put `original` back, be that a saved original or a backup. This is the only
// rule that `force` enters.
spec fn may_restore(device: Str, migration: Migration, original: Saved, force: Bool) -> Bool {
  migration.from.marks(original.image) and any read_checked(id, _) returned image {
    id == device and (force or is_as_left(image, original, migration))
  }
}

// Whether a push from `original`, or an undo of that push, could have left this image.
spec fn is_as_left(image: [u8], original: Saved, migration: Migration) -> Bool {
  target = migration.convert(original.image)
  if migration.from.marks(image) or original.is_undoing {
    pages.mixes(image, original.image, target, migration.to.page_size)
  } else {
    image == target
  }
}

// Wherever an undo stops, the same undo can go on from there. Whichever page is put back, and
// whether or not that's acknowledged, the device has one of the two markers, which is all that a
// forced undo asks. And if it was as an unforced one expects, it still is.
pub proof fn write_leaves_it_restorable(
  migration: Migration,
  saved: Saved,
  current: [u8],
  index: Int,
  written: [u8],
) {
  require saved.is_undoing and migration.from.marks(saved.image)
  require migration.from.marks(current) or migration.to.marks(current)
  require written.size == current.size and every at in 0..written.size {
    written[at] == if at / migration.to.page_size == index { saved.image[at] } else { current[at] }
  }

  claim if is_as_left(current, saved, migration) { is_as_left(written, saved, migration) }
  claim if index == migration.to.marker_page() or migration.from.marks(current) {
    migration.from.marks(written)
  } else {
    migration.to.marks(written)
  }
}
