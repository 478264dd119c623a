// The --state folder. While a device is being pushed to, its pages are a mix of two layouts, and
// some of its settings may be in neither. So the image that it had before is kept in a file:
//
//   DEVICE.bin     The saved original, while a push or an undo is unfinished.
//   DEVICE.bak     The backup, which is the original of the latest push that finished.
//   DEVICE.undone  The original that the latest undo worked from. No run reads it.
//
// A file holds the image, then a footer, and then a note if an undo has begun. These are its only
// moves, and each replaces any file that's in the way:
//
//   Method                  From         To                When
//   save                    none, .bin   .bin, no note     before a push's first write
//   keep_as_backup          .bin         .bak              the push has finished
//   remove                  .bin         none              the push that saved it never began
//   begin_undo              .bin         .bin, with note   before an undo's first write
//   begin_undo_from_backup  .bak         .bin, with note   the same, if there's no .bin
//   set_aside               .bin         .undone           the undo has finished, or isn't needed
//   cancel_undo             .bin         .bak, no note     the undo that took the .bak never began
//
// A load, or a move that has to come before a write, fails with the device's Problem. The other
// moves only tidy up, so they fail with an io.Error, for `report_left_behind`.
import io
import ./layout { Layout }
import ./problem { Problem }

pub type Originals { folder: Path, _lock: io.Lock }

// Only one run can have the folder at a time. Fails with `:busy` if another has it, and with
// `:missing` if it isn't there.
pub fn Originals.open(take folder: Path) -> Originals {
  // It creates nothing, since a new folder would hide every unfinished push. A lock's path that
  // ends in a slash has to exist already.
  claim never uses files except [io.lock, io.sync_parent]
  claim before io.lock(path, _, _) { identical(path, lock_path(folder)) }
  claim if succeeds { io.lock returned _ }

  lock = io.lock(lock_path(folder), wait: 0s)
  io.sync_parent(folder)  // It may have only just been made, and has to outlast a power cut.
  Originals { _lock: lock, folder }
}

fn lock_path(folder: Path) -> Path { "{folder}/" }

// Returns the devices that have a saved original.
pub fn Originals.devices(self) -> List<Text> {
  io.list_names(@folder).filter_map(name => copy try name.strip_suffix(".bin"))
}

// The image that a push began with, and whether an undo has begun to put it back.
pub data Saved { image: List<u8>, is_undoing: Bool }

// Returns none if the device has no saved original. Fails if it doesn't fit these layouts.
pub fn Originals.load(self, device: Str, layout: Layout) -> Saved? {
  claim never uses files except [read_saved]
  claim before read_saved(path, given) {
    identical(path, @path(device)) and identical(given, layout)
  }

  claim if succeeds { read_saved returned result } else { read_saved failed }

  read_saved(@path(device), layout) catch e {
    fail match e {
      io.Error(error) => Problem.storage(error)
      Misfit(:wrong_size) => Problem.differs_from_original
      Misfit(:marker_elsewhere) => Problem.other_push_unfinished
    }
  }
}

// Returns none if there's no backup, or if it's from layouts with another size or marker. A note
// means nothing in a backup, so it's left out.
pub fn Originals.load_backup(self, device: Str, layout: Layout) -> Saved? {
  claim never uses files except [read_saved]
  claim before read_saved(path, given) {
    identical(path, @backup_path(device)) and identical(given, layout)
  }

  claim if succeeds and result is some(backup) {
    layout.marks(backup.image) and not backup.is_undoing
  }

  claim every read_saved(_, _) returned found {
    succeeds
      and if found is some(saved) and layout.marks(saved.image) {
        result == Saved { image: saved.image, is_undoing: false }
      } else {
        result is none
      }
  }

  claim read_saved called
  claim if read_saved failed io.Error { .. } { fails }

  found = read_saved(@backup_path(device), layout) catch e {
    match e {
      io.Error(error) => fail Problem.storage(error)
      Misfit(_) => none
    }
  }

  saved = try found
  if layout.marker_of(saved.image) != layout.marker.value { return none }
  Saved { ..saved, is_undoing: false }
}

// The file has been cut short, or was saved by a push with other layouts.
type Misfit = wrong_size | marker_elsewhere

// A file that has just the image, as earlier versions saved, is taken to fit.
fn read_saved(path: Path, layout: Layout) -> Saved? {
  // It's none only if there's no such file, and not if the file can't be read.
  claim never uses files except [io.read]
  claim before io.read(read_path, _) { identical(read_path, path) }
  claim if succeeds and result is none { io.read failed io.Error { reason: :missing, .. } }
  claim if succeeds and result is some(saved) { saved.image.size == layout.image_size }
  claim if succeeds and result is some(saved) {
    any io.read(_, _) returned contents {
      if contents.size == layout.image_size + footer(layout).size {
        contents == saved.image + footer(layout) and not saved.is_undoing
      } else if contents.size == layout.image_size + undo_footer(layout).size
          and contents.ends_with(undo_tag) {
        contents == saved.image + undo_footer(layout) and saved.is_undoing
      } else {
        contents == saved.image and not saved.is_undoing
      }
    }
  }

  // What was saved with this layout's size and marker is never refused.
  claim if fails {
    io.read failed or any io.read(_, _) returned contents {
      contents.size != layout.image_size
        and not has_ending(contents, layout.image_size, footer(layout))
        and not has_ending(contents, layout.image_size, undo_footer(layout))
    }
  }

  contents = try (io.read(path) catch io.Error { reason: :missing, .. } { none })
  extra_size = contents.size - layout.image_size
  if extra_size == 0 { return Saved { image: contents, is_undoing: false } }

  is_undoing = extra_size == footer_size + undo_tag.size and contents.ends_with(undo_tag)
  if extra_size != footer_size and not is_undoing { fail Misfit.wrong_size }

  ending = if is_undoing { undo_footer(layout) } else { footer(layout) }
  image = contents.strip_suffix(ending) else fail Misfit.marker_elsewhere
  Saved { image, is_undoing }
}

spec fn has_ending(contents: [u8], image_size: Int, ending: [u8]) -> Bool {
  contents.size == image_size + ending.size and contents.ends_with(ending)
}

// This also ends any unfinished undo.
pub fn Originals.save(self, device: Str, image: [u8], layout: Layout) {
  // This kind of save leaves the old file or the new one, and is synced by the time it returns.
  claim never uses files except [io.save_private]
  claim before io.save_private(path, bytes) {
    identical(path, @path(device)) and bytes == image + footer(layout)
  }

  claim if succeeds { io.save_private returned _ }

  io.save_private(@path(device), image + footer(layout)) catch e { fail Problem.storage(e) }
}

// Saves the original again, with a note that it's being put back.
pub fn Originals.begin_undo(self, device: Str, image: [u8], layout: Layout) {
  claim never uses files except [io.save_private]
  claim before io.save_private(path, bytes) {
    identical(path, @path(device)) and bytes == image + undo_footer(layout)
  }

  claim if succeeds { io.save_private returned _ }

  io.save_private(@path(device), image + undo_footer(layout)) catch e { fail Problem.storage(e) }
}

// The same, for a device that has only a backup, which becomes its saved original. The note means
// nothing in a backup, so it's the rename alone that begins the undo.
pub fn Originals.begin_undo_from_backup(self, device: Str, image: [u8], layout: Layout) {
  claim never uses files except [io.save_private, io.rename]
  claim before io.save_private(path, bytes) {
    identical(path, @backup_path(device)) and bytes == image + undo_footer(layout)
  }

  claim before io.rename(from, to, _) {
    identical(from, @backup_path(device))
      and identical(to, @path(device))
      and io.save_private returned _
  }

  claim if succeeds { io.rename returned _ }

  io.save_private(@backup_path(device), image + undo_footer(layout)) catch e {
    fail Problem.storage(e)
  }

  io.rename(@backup_path(device), @path(device)) catch e { fail Problem.storage(e) }
}

// Reverses `begin_undo_from_backup`. The rename comes first, so that there's never a saved original
// without the note.
pub fn Originals.cancel_undo(self, device: Str, image: [u8], layout: Layout) {
  claim never uses files except [Originals.keep_as_backup, io.save_private]
  claim before Originals.keep_as_backup(_, id) { id == device }
  claim before io.save_private(path, bytes) {
    identical(path, @backup_path(device))
      and bytes == image + footer(layout)
      and Originals.keep_as_backup returned _
  }

  claim if succeeds { io.save_private returned _ }

  @keep_as_backup(device)
  io.save_private(@backup_path(device), image + footer(layout))
}

// Makes the saved original the backup, in place of any earlier one, in a single step.
pub fn Originals.keep_as_backup(self, device: Str) {
  claim never uses files except [io.rename]
  claim before io.rename(from, to, _) {
    identical(from, @path(device)) and identical(to, @backup_path(device))
  }

  claim if succeeds { io.rename returned _ }

  io.rename(@path(device), @backup_path(device))
}

// Ends an undo. The file replaces any earlier one that was set aside, and is only for the engineer.
pub fn Originals.set_aside(self, device: Str) {
  claim never uses files except [io.rename]
  claim before io.rename(from, to, _) {
    identical(from, @path(device)) and identical(to, @undone_path(device))
  }

  claim if succeeds { io.rename returned _ }

  io.rename(@path(device), @undone_path(device))
}

pub fn Originals.remove(self, device: Str) {
  claim never uses files except [io.remove]
  claim before io.remove(path, _) { identical(path, @path(device)) }

  io.remove(@path(device))
}

// The device's line stands even so, and running the same command again moves the file.
pub fn report_left_behind(error: io.Error) { Log.line("can't set aside a saved original: {error}") }

fn Originals.path(self, device: Str) -> Path { "{@folder}/{device}.bin" }

fn Originals.backup_path(self, device: Str) -> Path { "{@folder}/{device.lower_ascii()}.bak" }

fn Originals.undone_path(self, device: Str) -> Path { "{@folder}/{device.lower_ascii()}.undone" }

const footer_size = 16

// A file ends with where its image's marker is. Only those bytes tell which layout the device is
// in, since the push may have changed any of the others.
fn footer(layout: Layout) -> List<u8> {
  claim result.size == footer_size
  claim result.be64(0) == u64(layout.marker.offset)
  claim result.be64(8) == u64(layout.marker.value.bytes.size)

  var bytes = List<u8>()
  bytes.put_be64(u64(layout.marker.offset))
  bytes.put_be64(u64(layout.marker.value.bytes.size))
  bytes
}

const undo_tag = "undo"

// While an undo is unfinished, the device may have the new marker and pages of both layouts.
fn undo_footer(layout: Layout) -> List<u8> { footer(layout) + undo_tag.bytes }
