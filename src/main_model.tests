// A plain model of the whole program, for one device and its files, and the test that the real main
// agrees with it. It's written from the rules' words, and shares no code with the program.
import server/scenarios { Peers }
import ./pumps { Pumps, image_in_file, with_pumps }
import ./runs { DropCount, Run }

with Peers = Pumps {}

// Each page holds one setting or the marker, so an image is just four numbers.
type Image = [u8; 4]

type Model {
  image: Image = [1, 2, 3, 4],
  saved: Image? = none,
  is_undoing: Bool = false,
  backup: Image? = none,
  undone: Image? = none,
  written: List<Int> = [],
}

fn bytes_of(image: Image) -> List<u8> {
  [image[0], 0, 0, 0, 0, 0, 0, image[1], 0, 0, 0, image[2], 0, 0, 0, image[3]]
}

fn converted(image: Image) -> Image {
  [image[0] + 1, image[2], image[1], if image[0] == 1 { 1 } else { image[3] }]
}

fn Model.is_partway_from(self, original: Image) -> Bool {
  [0, 1, 2, 3].all(
    page => @image[page] == original[page] or @image[page] == converted(original)[page]
  )
}

// Why the device's line says that it failed.
type Failed { reason: Text, wrote_nothing: Bool = false }

fn Model.write(edit self, target: Image, run: Run) -> Text {
  changed = [1, 2, 3, 0].filter(page => @image[page] != target[page])
  drops = run.verified_drops else [0; 4]
  for count, page in changed {
    if page == 0 { @resend(changed[..count], target, drops) }
    @written.push(page)
    is_kept = if page == run.refused_page { run.is_stored } else { drops[page] == 0 }
    if is_kept { @image[page] = target[page] }
    if page == run.refused_page {
      fail Failed {
        reason: "page {page} wasn't acknowledged (answered 403), after {count} of {changed.size} "
          + "were; run again to finish",
        wrote_nothing: count == 0 and not is_kept,
      }
    }
  }

  @resend(changed, target, drops)
  verified = if run.verified_drops is none { "" } else { ", verified" }
  "{changed.size.with_noun("page", "pages")} written{verified}"
}

// Gives those of `pages` that are wrong their second and third writes.
fn Model.resend(edit self, pages: [Int], target: Image, drops: [DropCount; 4]) {
  for write_number in 2..=3 {
    for page in pages {
      if @image[page] == target[page] { continue }
      @written.push(page)
      if write_number > drops[page] { @image[page] = target[page] }
    }
  }

  for page in 0..4 {
    if pages.has(page) and @image[page] != target[page] {
      fail Failed { reason: "page {page} didn't keep its bytes" }
    }
  }
}

const other_push = Failed {
  reason: "a push to another layout is unfinished; finish that one first",
}

fn Model.push(edit self, run: Run) -> Text {
  original = @saved else @image
  if original[0] != @image[0] {
    if original[0] == run.from and @image == converted(original) {
      @end_push()
      return "already up to date"
    }

    if @is_undoing {
      fail Failed { reason: "an undo is unfinished; run it again first" }
    }

    fail Failed {
      reason: "its saved original may be another device's, or a page has gone wrong; "
        + "keep pump-1.bin",
    }
  }

  if @image[0] != run.from {
    if @saved is not none { fail other_push }
    return "already up to date"
  }

  if not @is_partway_from(original) {
    fail Failed { reason: "its image doesn't match the one saved by an unfinished push" }
  }

  had_original = @saved is not none
  @saved = original
  @is_undoing = false
  written = @write(converted(original), run) catch e {
    if not had_original and e.wrote_nothing { @saved = none }
    fail e
  }

  @end_push()
  "updated, {written}"
}

fn Model.end_push(edit self) {
  @backup = @saved.take()
  @is_undoing = false
}

fn Model.undo(edit self, run: Run) -> Text {
  if @saved is some(saved) and saved[0] != run.from { fail other_push }

  has_old_marker = @image[0] == run.from
  if has_old_marker and (@saved is none or @saved == @image) {
    @end_undo()
    return "nothing to undo, its marker is 0{run.from}"
  }

  no_backup = Failed { reason: "there's no backup from that push" }
  original = (@saved else @backup) else fail no_backup
  if original[0] != run.from { fail no_backup }

  is_as_left = if has_old_marker or @is_undoing {
    @is_partway_from(original)
  } else {
    @image == converted(original)
  }

  if not is_as_left and not run.is_forced {
    fail Failed { reason: "its image isn't as that push left it" }
  }

  had_original = @saved is not none
  if not had_original { @saved = @backup.take() }
  @is_undoing = true
  written = @write(original, run) catch e {
    if not had_original and e.wrote_nothing {
      @backup = @saved.take()
      @is_undoing = false
    }

    fail e
  }

  @end_undo()
  "restored, {written}"
}

fn Model.end_undo(edit self) {
  @undone = @saved.take() else @undone
  @is_undoing = false
}

fn Model.line(edit self, run: Run) -> Text {
  if @image[0] != run.from and @image[0] != run.from + 1 {
    return "FAILED: its marker is 0{@image[0]}, which is neither layout's"
  }

  (if run.is_undo { @undo(run) } else { @push(run) }) catch e { "FAILED: {e.reason}" }
}

// A run, and perhaps then a setting that the sensor changes itself.
data Step { run: Run, change: (SettingPage, SettingValue)? }
type SettingPage = Int where 1 <= it <= 3
type SettingValue = u8 where 1 <= it <= 5

test "pushes and undos print, send and keep what the model does" (steps: [Step; 10])
    with scenarios {
  with_pumps(() => {
    var model = Model {}
    for step in steps {
      Peers.images["pump-1"] = bytes_of(model.image)
      expect step.run.carry_out() == model.line(step.run)
      expect Peers.images.get("pump-1") == bytes_of(model.image)
      expect Peers.written_pages() == model.written
      expect image_in_file("bin") == model.saved.map(image => bytes_of(image))
      expect image_in_file("bak") == model.backup.map(image => bytes_of(image))
      expect image_in_file("undone") == model.undone.map(image => bytes_of(image))
      if step.change is some((page, value)) { model.image[page] = value }
    }
  })
}
