import io
import ./helpers {
  FakeGateway, disk_with_state_folder, expect_marker_last, image_v1, image_v2, layout_v1,
  marker_page, unverified, v1_to_v2, verified, written_pages,
}
import ./layout { Layout }
import ./problem { FailedWrite }
import ./push

with Gateway = FakeGateway {}, Fs, Disk, FileInfo, FileControl = disk_with_state_folder()

fn undo_v2() -> Outcome { undo("a", v1_to_v2(), Originals.open("state")) }

fn saved_original() -> Saved? { Originals.open("state").load("a", v1_to_v2().from) }

// Sets up what a push leaves if it stops with the device holding `image`.
fn leave_push_unfinished(image: Str) {
  Originals.open("state").save("a", image_v1, v1_to_v2().from)
  Gateway.image = image.bytes
}

fn expect_refused(problem: Problem) {
  (files, write_count) = (copy Fs.files, Gateway.write_page.calls.size)
  expect undo_v2() fails Problem(found) and found == problem
  expect Gateway.write_page.calls.size == write_count
  expect Fs.files == files
}

test "a half-converted device is restored, even from a file that has just the image" {
  leave_push_unfinished("Rr..v1..nameRr..")
  if each(false, true) { io.save("state/a.bin", image_v1) }
  expect undo_v2() == :restored(unverified(1))
  expect written_pages() == [0]
  expect Gateway.image == image_v1.bytes
  expect saved_original() is none
}

test "a device whose push lost its last acknowledgment is restored, with the marker page last" {
  leave_push_unfinished(image_v2)
  expect undo_v2() == :restored(unverified(3))
  expect written_pages() == [0, 3, marker_page]
  expect Gateway.image == image_v1.bytes
}

test "there's nothing to undo on a device that's as it began, and its original is set aside" {
  has_original = each(false, true)
  if has_original { leave_push_unfinished(image_v1) }
  expect undo_v2() == :nothing_to_undo(Hex { bytes: "v1".bytes })
  expect Gateway.write_page never called
  expect saved_original() is none
  expect io.exists("state/a.undone") == has_original
}

test "a device that can't be read, or is in neither layout, is left alone" {
  leave_push_unfinished(image_v2.replace("v2", "v3"))
  Gateway.read_image.answer_next(:failed("out of range"))
  expect_refused(:unreadable("out of range"))
  expect_refused(:unknown_marker(Hex { bytes: "v3".bytes }))

  Gateway.image = image_v2.bytes[..15]
  expect_refused(:wrong_size(actual: 15, expected: 16))
}

test "a device whose saved original lacks the old marker is left alone" {
  Originals.open("state").save("a", each(image_v2, "....v0.........."), v1_to_v2().from)
  Gateway.image = each(image_v1, image_v2).bytes
  expect_refused(:other_push_unfinished)
}

test "a device whose saved original has been cut short is left alone" {
  leave_push_unfinished("Rr..v1..nameRr..")
  io.save("state/a.bin", io.read("state/a.bin")[..each(0, 15, 17, 31)])
  expect_refused(:differs_from_original)
}

test "a later change isn't overwritten, even if it's back to the original's bytes" {
  leave_push_unfinished(each("Rr..v1..NameRr..", "Rr..v2.MnameGg.?", "Gg..v2.MnameGg.."))
  expect_refused(:changed_since_push)
}

test "an undo that stops is finished by the next, unless the device has changed" {
  leave_push_unfinished(image_v2)
  Gateway.bad_page = 3
  expect undo_v2() fails Problem.unacknowledged(FailedWrite { page: 3, acknowledged_count: 1, .. })
  expect saved_original() == Saved { image: image_v1.bytes, is_undoing: true }

  Gateway.bad_page = none
  Gateway.image[8] = 'N'
  expect_refused(:changed_since_push)

  Gateway.image[8] = 'n'
  expect undo_v2() == :restored(unverified(2))
  expect written_pages() == [0, 3, 3, marker_page]
  expect Gateway.image == image_v1.bytes
}

test "a device isn't reported as restored if its marker page wasn't acknowledged" {
  leave_push_unfinished(image_v2)
  Gateway.bad_page = marker_page
  Gateway.stores_bad_page = true
  expect undo_v2() fails Problem.unacknowledged(FailedWrite { acknowledged_count: 2, .. })
  expect undo_v2() is :nothing_to_undo(_)
  expect saved_original() is none
}

test "nothing is written if the undo can't be recorded" {
  leave_push_unfinished(image_v2)
  Fs.free_bytes = 0
  expect undo_v2() fails Problem.storage(_)
  expect Gateway.write_page never called
  expect saved_original() == Saved { image: image_v1.bytes, is_undoing: false }
}

test "a device is restored even if its original can't be set aside" {
  leave_push_unfinished(image_v2)
  io.make_folders("state/a.undone")
  expect undo_v2() == :restored(unverified(3))
  expect saved_original() is not none

  io.remove("state/a.undone")
  expect undo_v2() is :nothing_to_undo(_)
  expect saved_original() is none
}

fn save_backup(image: Str, layout: Layout) {
  originals = Originals.open("state")
  originals.save("a", image, layout)
  originals.keep_as_backup("a")
}

// Sets up what a push leaves when it finishes.
fn leave_push_finished() {
  save_backup(image_v1, v1_to_v2().from)
  Gateway.image = image_v2.bytes
}

test "a device is restored from its backup, whatever the id's case, and the backup is set aside" {
  leave_push_finished()
  io.save("state/a.undone", "an earlier one")
  expect undo(each("a", "A"), v1_to_v2(), Originals.open("state")) == :restored(unverified(3))
  expect Gateway.image == image_v1.bytes
  expect io.list_names("state") == ["a.undone"] and io.read("state/a.undone").starts_with(image_v1)
}

test "an undo's marker page is last whichever calls or answers are lost" {
  leave_push_finished()
  outcome: Outcome? = simulate(() => undo_v2()) catch _ { none }
  expect_marker_last()
  if outcome is not none { expect Gateway.image == image_v1.bytes }
}

test "a backup stays if the undo works from a saved original, or has nothing to do" {
  save_backup("12..v1..bbbb34..", v1_to_v2().from)
  backup = io.read("state/a.bak")
  has_original = each(false, true)
  if has_original {
    leave_push_unfinished(each(image_v1, "Rr..v1..nameRr..", image_v2))
  }

  _ = undo_v2()
  expect Gateway.image == image_v1.bytes
  expect io.list_names("state").join(" ") == if has_original { "a.bak a.undone" } else { "a.bak" }
  expect io.read("state/a.bak") == backup
}

test "a backup from other layouts doesn't count" {
  Gateway.image = image_v2.bytes
  expect_refused(:no_backup)

  save_backup(each("Gg..v0..nameRr..", image_v1 + "...."), v1_to_v2().from)
  expect_refused(:no_backup)

  save_backup(image_v1, Layout.parse(layout_v1.replace(`"offset": 4`, `"offset": 5`)))
  expect_refused(:no_backup)
}

test "a backup that can't be read isn't taken to be missing" {
  leave_push_finished()
  Fs.denied = ["state/a.bak"]
  expect undo_v2() fails Problem.storage(_)
}

test "a backup isn't written over any later change, even after an undo that a push ended" {
  leave_push_finished()
  if each(false, true) {
    Gateway.bad_page = 0
    expect undo_v2() fails Problem.unacknowledged(_)
    expect push.push("a", v1_to_v2(), Originals.open("state")) == :up_to_date
  }

  Gateway.image = each("Gg..v2.MnameGg..", "Rr..v2.MNameGg..", "Rr..v2.MnameGg.?").bytes
  expect_refused(:changed_since_push)
}

test "a backup stays the backup if the undo can't be recorded" {
  leave_push_finished()
  Fs.free_bytes = 0
  expect undo_v2() fails Problem.storage(_)
  expect Gateway.write_page never called
  expect io.list_names("state") == ["a.bak"]
}

fn undo_refused() {
  Gateway.write_page.answer_next(:gave_up(:refused("answered 403")))
  expect undo_v2() fails Problem.first_write_refused(FailedWrite { acknowledged_count: 0, .. })
}

test "an undo that never began leaves the folder as it was" {
  leave_push_finished()
  io.save("state/a.undone", "an earlier one")
  files = copy Fs.files
  undo_refused()
  expect Fs.files == files
}

test "a refused undo is unfinished if the device has changed, or had a saved original" {
  if each(false, true) {
    leave_push_unfinished(image_v2)
  } else {
    leave_push_finished()
    Gateway.read_image.answer_next(:image(image_v2.bytes))
    Gateway.read_image.answer_next(each(:image("Gg..v2.MnameGg..".bytes), :failed("out of range")))
  }

  undo_refused()
  expect saved_original() == Saved { image: image_v1.bytes, is_undoing: true }
  expect io.list_names("state") == ["a.bin"]
}

fn undo_verified() -> Outcome { undo("a", v1_to_v2(), Originals.open("state"), verify: true) }

test "an undo stays unfinished if the device doesn't keep a page" {
  if each(false, true) { leave_push_finished() } else { leave_push_unfinished(image_v2) }
  page = each(3, marker_page)
  Gateway.drops = [page, page, page]
  expect undo_verified() fails Problem.not_kept(page)
  expect written_pages().has(marker_page) == (page == marker_page)
  expect saved_original() == Saved { image: image_v1.bytes, is_undoing: true }

  Gateway.drops = []
  expect undo_verified() is :restored(_)
  expect Gateway.image == image_v1.bytes
  expect io.list_names("state") == ["a.undone"]
}

test "an undo that has no marker page to send is verified too" {
  leave_push_unfinished("Rr..v1..nameRr..")
  Gateway.drops = [0, 0, 0]
  expect undo_verified() fails Problem.not_kept(0)
  expect saved_original() is not none
}

test "an undo fails if a marker page that it didn't send reads back changed" {
  leave_push_unfinished("Rr..v1..nameRr..")
  Gateway.read_image.answer_next(:image(Gateway.image))
  Gateway.read_image.answer_next(:image("Gg..v?..nameRr..".bytes))
  expect undo_verified() fails Problem.disturbed(marker_page)
  expect written_pages() == [0]
  expect saved_original() is not none
}

test "an undo sends wrong pages again, with the marker page last" {
  leave_push_finished()
  Gateway.drops = [0, marker_page]
  expect undo_verified() == :restored(verified(3))
  expect written_pages() == [0, 3, 0, marker_page, marker_page]
  expect Gateway.image == image_v1.bytes
}

fn undo_forced() -> Outcome { undo("a", v1_to_v2(), Originals.open("state"), force: true) }

test "a forced undo sends the marker page last, even if only a setting in it is damaged" {
  leave_push_unfinished("Rr..v1??nameRr.?")
  expect undo_forced() == :restored(unverified(3))
  expect written_pages() == [0, 3, marker_page]
  expect Gateway.image == image_v1.bytes
}

test "a forced undo that stops needs forcing again while any damage is left" {
  leave_push_finished()
  Gateway.image[15] = '?'
  Gateway.bad_page = 3
  expect undo_forced() fails Problem.unacknowledged(FailedWrite { acknowledged_count: 1, .. })

  Gateway.bad_page = none
  expect_refused(:changed_since_push)
  expect undo_forced() == :restored(unverified(2))
  expect Gateway.image == image_v1.bytes
}

test "forcing lifts no refusal but that the device has changed since its push" {
  (saved, image, problem): (Str?, Str, Problem) = each(
    (none, image_v2, :no_backup),
    (image_v2, image_v2, :other_push_unfinished),
    (image_v1[..15], image_v2, :differs_from_original),
    (image_v1, image_v2[..15], :wrong_size(actual: 15, expected: 16)),
    (image_v1, "Rr..v?.MnameGg..", :unknown_marker(Hex { bytes: "v?".bytes })),
  )

  if saved is some(file) { io.save("state/a.bin", file) }
  Gateway.image = image.bytes
  files = copy Fs.files
  expect undo_forced() fails Problem(found) and found == problem
  expect Gateway.write_page never called
  expect Fs.files == files
}

test "a forced undo doesn't put a backup over a device that has the old marker" {
  save_backup("12..v1..bbbb34..", v1_to_v2().from)
  expect undo_forced() is :nothing_to_undo(_)
  expect Gateway.write_page never called
}
