// Moves one device to the new layout.
import ./gateway { Gateway }
import ./layout { Layout }
import ./migration { Migration }
import ./originals { Originals, report_left_behind }
import ./pages
import ./problem { Problem }
import ./reading { is_settled_in, read_checked, reread_matches, was_read_in }
import ./sending { Sent, has_not_begun, most_unverified_reads, send_changes }
import ./verifying { is_verified, verify_pages }

pub type Outcome = updated(Sent) | up_to_date

pub fn push(
  device: Str,
  migration: Migration,
  originals: Originals,
  verify: Bool = false,
) -> Outcome {
  claim never uses Gateway.write_page except [send_changes]

  // With `verify`, the whole image is read back right after the last write. Without it, no
  // acknowledged page is read back.
  claim if succeeds and verify {
    every send_changes(_, _, target, _, _) returned _ { is_verified(device, target) }
  }

  claim if not verify {
    verify_pages never called and Gateway.read_image.calls.size <= most_unverified_reads()
  }

  claim never uses Originals.load_backup
  claim if succeeds and result is :updated(_) {
    Gateway.write_page(device, migration.to.marker_page()) returned :acknowledged
  }

  claim if succeeds and result is :updated(sent) { send_changes returned sent }

  // The device and its file are read once each, apart from reading back, so all of these claims are
  // about the same images.
  claim read_checked.calls.size <= 1 and Originals.load.calls.size <= 1
  claim before read_checked(_, _) { Gateway.write_page never called }

  // The file is kept with this push's marker, so it isn't used by a push that has it elsewhere.
  claim before Originals.load(_, _, layout) { identical(layout, migration.from) }
  claim before Originals.save(_, _, _, layout) { identical(layout, migration.from) }

  // Only a device that has the old marker is written to.
  claim before Gateway.write_page(_, _, _) { was_read_in(device, migration.from) }

  // Only one that has the new marker is called up to date, and not if its original is in doubt.
  claim if succeeds and result is :up_to_date {
    (is_settled_in(device, migration.to) or is_converted(device, migration))
      and Gateway.write_page never called
  }

  // What's sent is the difference between the device's image and the conversion of its original,
  // which is safely saved by then. Each of the device's pages is from one of those two.
  claim send_changes.calls.size <= 1
  claim before send_changes(id, image, target, layout, is_verifying) {
    id == device
      and is_verifying == verify
      and identical(layout, migration.to)
      and read_checked(device) returned image
      and any Originals.save(_, saved_id, original, _) returned _ {
        saved_id == device
          and target == migration.convert(original)
          and pages.mixes(image, original, target, layout.page_size)
      }
  }

  // That original is the saved one if there is one, and else the device's image. So no other image
  // is ever saved over it.
  claim before Originals.save(_, id, image, _) {
    id == device
      and was_read_in(device, migration.from)
      and Gateway.write_page never called
      and if is_settled_in(device, migration.from) {
        read_checked(device) returned image
      } else {
        migration.from.marks(image)
          and any Originals.load(_, loaded_id, _) returned some(saved) {
            loaded_id == device and saved.image == image
          }
      }
  }

  // It only becomes the backup once the device is known to hold all of its settings in the new
  // layout.
  claim before Originals.keep_as_backup(_, id) {
    id == device
      and ((Gateway.write_page(device, migration.to.marker_page()) returned :acknowledged
          and send_changes returned _)
        or is_converted(device, migration))
  }

  claim if succeeds and (result is :updated(_) or not is_settled_in(device, migration.to)) {
    Originals.keep_as_backup(device: device) called
  }

  // It's only deleted if this push saved it and never began, and then it always is.
  claim before Originals.remove(_, id) {
    id == device and is_settled_in(device, migration.from) and has_not_begun(device)
  }

  claim Originals.remove(device: device) called
    or not (is_settled_in(device, migration.from) and has_not_begun(device))

  // No device is refused without cause. One in the old layout is updated if it has no saved
  // original, or is partway through this push, unless the disk, the gateway or verifying fails.
  claim if fails {
    Originals.load failed
      or Originals.save failed
      or (any Gateway.write_page(_, _, _) returned answer { answer is not :acknowledged })
      or verify_pages failed
      or not (is_settled_in(device, migration.from)
        or is_partway(device, migration)
        or is_converted(device, migration)
        or is_settled_in(device, migration.to))
  }

  claim read_checked(device) called
  claim Originals.load(device: device) called
    or not (was_read_in(device, migration.from) or was_read_in(device, migration.to))

  current = read_checked(device, migration)
  marker = migration.from.marker_of(current)
  saved = originals.load(device, migration.from)
  original = saved?.image else current
  original_marker = migration.from.marker_of(original)
  if original_marker != marker {
    // That doesn't show that the original's push finished, since this may be another device.
    if original_marker != migration.from.marker.value or current != migration.convert(original) {
      if saved is some(found) and found.is_undoing { fail Problem.undo_unfinished }
      fail Problem.original_in_doubt
    }

    originals.keep_as_backup(device) catch e { report_left_behind(e) }
    return :up_to_date
  }

  if marker == migration.to.marker.value {
    // A push away from this layout has begun, so the marker doesn't describe the other pages.
    if saved is not none { fail Problem.other_push_unfinished }
    return :up_to_date
  }

  target = migration.convert(original)
  if not pages.is_mix_of(current, original, target, migration.to.page_size) {
    fail Problem.differs_from_original
  }

  // A loaded original is saved again, since its run may have been killed before the file was
  // synced, or may have been an undo.
  originals.save(device, original, migration.from)

  sent = send_changes(device, current, target, migration.to, verify) catch problem {
    // If the push never began, its file would make a later run take a change for this one's work.
    if saved is none and problem is :first_write_refused(_) and reread_matches(device, current) {
      originals.remove(device) catch e { report_left_behind(e) }
    }

    fail problem
  }

  originals.keep_as_backup(device) catch e { report_left_behind(e) }
  :updated(sent)
}

// Whether the device has a saved original with the old marker, and was read as exactly its
// conversion.
spec fn is_converted(device: Str, migration: Migration) -> Bool {
  any Originals.load(_, id, _) returned some(saved) {
    id == device
      and migration.from.marks(saved.image)
      and any read_checked(read_id, _) returned image {
        read_id == device and image == migration.convert(saved.image)
      }
  }
}

// Whether the device was read with the old marker, and with each page as in its saved original or
// as in that original's conversion.
spec fn is_partway(device: Str, migration: Migration) -> Bool {
  any read_checked(_, _) returned image {
    migration.from.marks(image)
      and any Originals.load(_, id, _) returned some(saved) {
        id == device
          and migration.from.marks(saved.image)
          and pages.mixes(
            image,
            saved.image,
            migration.convert(saved.image),
            migration.to.page_size,
          )
      }
  }
}

// Wherever a push stops, the next can go on from there. A device stays partway when any page but
// the marker's is written, whether or not that's acknowledged, and the marker's ends the push.
pub proof fn write_leaves_it_resumable(
  migration: Migration,
  original: [u8],
  current: [u8],
  index: Int,
  written: [u8],
) {
  require migration.from.marks(original) and migration.from.marks(current)

  spec target = migration.convert(original)
  spec page_size = migration.to.page_size

  require pages.mixes(current, original, target, page_size)
  require written.size == current.size and every at in 0..written.size {
    written[at] == if at / page_size == index { target[at] } else { current[at] }
  }

  claim pages.mixes(written, original, target, page_size)
  claim if index == migration.to.marker_page() {
    migration.to.marks(written)
  } else {
    migration.from.marks(written)
  }
}
