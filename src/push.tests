import io
import ./helpers {
  FakeGateway, Stop, disk_with_state_folder, expect_marker_last, image_v1, image_v2, layout_v1,
  marker_page, unverified, v1_to_v2, verified, written_pages,
}
import ./layout { Hex }
import ./originals { Saved }
import ./problem { FailedWrite }

with Gateway = FakeGateway {}, Fs, Disk, FileInfo, FileControl = disk_with_state_folder()

fn push_v2() -> Outcome { push("a", v1_to_v2(), Originals.open("state")) }

fn saved_original() -> List<u8>? { Originals.open("state").load("a", v1_to_v2().from)?.image }

fn save_original(image: [u8]) { Originals.open("state").save("a", image, v1_to_v2().from) }

fn save_without_footer(image: [u8]) { io.save("state/a.bin", image) }

test "only the changed pages are written, and the marker page is last" {
  expect push_v2() == :updated(unverified(3))
  expect Gateway.image == image_v2.bytes
  expect written_pages() == [0, 3, marker_page]
  expect_marker_last()
}

test "the marker page isn't written unless every other page was acknowledged" {
  (page, acknowledged_count) = each((0, 0), (3, 1))
  Gateway.bad_page = page
  expect push_v2() fails Problem.unacknowledged(FailedWrite {
    page,
    reason: "out of range",
    acknowledged_count,
    changed_count: 3,
  })

  expect Gateway.write_page(index: marker_page) never called
}

test "a device isn't reported as updated if its marker page wasn't acknowledged" {
  Gateway.bad_page = marker_page
  expect push_v2() fails Problem.unacknowledged(FailedWrite { acknowledged_count: 2, .. })
}

test "the marker page is last whichever calls or answers are lost" {
  outcome: Outcome? = simulate(() => push_v2()) catch _ { none }
  expect_marker_last()
  if outcome is not none { expect Gateway.image == image_v2.bytes }
}

test "if no setting's bytes change, only the marker page is written" {
  Gateway.image = "xx..v1..namexx..".bytes
  expect push_v2() == :updated(unverified(1))
  expect written_pages() == [marker_page]
}

test "a device that has the new marker is left alone" {
  Gateway.image = image_v2.bytes
  expect push_v2() == :up_to_date
  expect Gateway.write_page never called
}

test "an image that isn't in the old layout is left alone" {
  Gateway.image = image_v1.replace("v1", "v0").bytes
  expect push_v2() fails Problem.unknown_marker(Hex { bytes: ['v', '0'] })

  Gateway.image = image_v1.bytes[..15]
  expect push_v2() fails Problem.wrong_size(actual: 15, expected: 16)
  expect Gateway.write_page never called
}

test "a device that can't be read is left alone" {
  Gateway.read_image.answer_next(:failed("out of range"))
  expect push_v2() fails Problem.unreadable("out of range")
  expect Gateway.write_page never called
}

// Leaves the device with `gain` overwritten, and not yet in its new place.
fn push_halfway() {
  Gateway.bad_page = 3
  expect push_v2() fails Problem.unacknowledged(_)
  expect Gateway.image == "Rr..v1..nameRr..".bytes
  Gateway.bad_page = none
}

test "a push that stopped halfway is finished from the saved original" {
  push_halfway()
  expect saved_original() == copy image_v1.bytes
  expect push_v2() == :updated(unverified(2))
  expect Gateway.image == image_v2.bytes
  expect saved_original() is none
}

test "no setting is lost, however often a push stops" (bytes: [u8; 14], stops: List<Stop>) {
  image = concat([bytes[..4], "v1", bytes[4..]])
  Gateway.image = image
  for stop in stops {
    Gateway.bad_page = stop.page
    Gateway.stores_bad_page = stop.is_stored
    _ = push_v2() catch Problem(:unacknowledged(_)) {}
  }

  Gateway.bad_page = none
  _ = push_v2()

  (gain, name, rate) = (image[0..2], image[8..12], image[12..14])
  expect Gateway.image
    == concat([rate, image[2..4], "v2", image[6..7], "M", name, gain, image[14..]])
  expect saved_original() is none
}

test "a push isn't finished over a setting that has changed since" {
  push_halfway()
  Gateway.image[8] = 'N'
  expect push_v2() fails Problem.differs_from_original
  expect written_pages() == [0, 3]
  expect saved_original() == copy image_v1.bytes
}

test "a push isn't finished from a file that has been cut short" {
  push_halfway()
  io.save("state/a.bin", io.read("state/a.bin")[..each(0, 15, 17, 31)])
  expect push_v2() fails Problem.differs_from_original
  expect written_pages() == [0, 3]
}

test "a push is finished from a file that has just the image, as earlier versions saved" {
  push_halfway()
  save_without_footer(image_v1)
  expect push_v2() == :updated(unverified(2))
  expect Gateway.image == image_v2.bytes
}

test "a file that can't be read isn't taken to be missing" {
  push_halfway()
  originals = Originals.open("state")
  Fs.read.answer_next(:failed(:denied))
  expect push("a", v1_to_v2(), originals) fails Problem.storage(_)
  expect written_pages() == [0, 3]
  expect originals.load("a", v1_to_v2().from)?.image == copy image_v1.bytes
}

test "a half-converted device isn't called up to date by a push in the other direction" {
  push_halfway()
  v2_to_v1 = Migration(Layout.parse(layout_v1.replace("7631", "7632")), Layout.parse(layout_v1))

  expect push("a", v2_to_v1, Originals.open("state")) fails Problem.other_push_unfinished
  expect saved_original() == copy image_v1.bytes
}

// Layouts for some other kind of device, which have a marker and no settings.
fn other_migration(offset: Int, from: [u8], to: [u8]) -> Migration {
  Migration(marker_only(offset, from), marker_only(offset, to))
}

fn marker_only(offset: Int, value: [u8]) -> Layout {
  Layout.parse("""
    \{
      "image_size": 16,
      "page_size": 4,
      "marker": \{"offset": {offset}, "value": "{Hex { bytes: value }}"},
      "settings": \{}
    }
    """)
}

test "layouts with their marker elsewhere don't take an unfinished push for finished" {
  push_halfway()
  other = if each(true, false) {
    other_migration(0, "Zz", "Rr")
  } else {
    other_migration(0, "Rr", "Zz")
  }

  expect push("a", other, Originals.open("state")) fails Problem.other_push_unfinished
  expect push_v2() == :updated(unverified(2))
  expect Gateway.image == image_v2.bytes
}

// A push with other layouts, whose old or new marker is whatever the device has in that place.
data OtherPush { offset: ByteIndex, size: MarkerSize, has_new_marker: Bool }
type ByteIndex = Int where 0 <= it < 16
type MarkerSize = Int where 1 <= it <= 4

fn OtherPush.migration(self, image: [u8]) -> Migration {
  page_end = @offset / 4 * 4 + 4
  found = image[@offset..min(@offset + @size, page_end)]
  other = found.map(byte => ~byte)
  if @has_new_marker {
    other_migration(@offset, other, found)
  } else {
    other_migration(@offset, found, other)
  }
}

test "no other layouts can cost a half-converted device a setting" (others: List<OtherPush>) {
  push_halfway()
  for other in others {
    _ = push("a", other.migration(Gateway.image), Originals.open("state")) catch Problem(_) {}
  }

  expect push_v2() is :updated(_)
  expect Gateway.image == image_v2.bytes
}

test "an original becomes the backup if its device is exactly its conversion" {
  save_original(image_v1)
  file = io.read("state/a.bin")
  Gateway.image = image_v2.bytes
  expect push_v2() == :up_to_date
  expect saved_original() is none
  expect io.read("state/a.bak") == file
}

test "a finished push's original replaces the backup, whatever the id's case" {
  expect push_v2() == :updated(unverified(3))
  expect io.read("state/a.bak").starts_with(image_v1)

  Gateway.image = "12..v1..bbbb34..".bytes
  expect push("A", v1_to_v2(), Originals.open("state")) == :updated(unverified(3))
  expect io.list_names("state") == ["a.bak"]
  expect io.read("state/a.bak").starts_with("12..v1..bbbb34..")
}

test "the backup stays until a push finishes, and makes no difference to one" {
  backup = each("", "12..v1..bbbb34..", "....v0..........", image_v2)
  io.save("state/a.bak", backup)

  Gateway.image = image_v2.bytes
  expect push_v2() == :up_to_date

  Gateway.image = image_v1.bytes
  push_halfway()
  expect io.read("state/a.bak") == backup.bytes
  expect push_v2() == :updated(unverified(2))
  expect Gateway.image == image_v2.bytes
}

fn expect_original_kept() {
  file = io.read("state/a.bin")
  expect push_v2() fails Problem.original_in_doubt
  expect Gateway.write_page never called
  expect io.read("state/a.bin") == file
}

test "an original is kept if its device differs from its conversion, even in an unused byte" {
  if each(true, false) { save_original(image_v1) } else { save_without_footer(image_v1) }
  Gateway.image = image_v2.bytes
  Gateway.image[each(0, 2, 7, 8, 12, 15)] = '?'
  expect_original_kept()
}

test "an original is kept if its marker is neither the device's nor the old one" {
  (saved_marker, image) = each(("v0", image_v1), ("v0", image_v2), ("v2", image_v1))
  save_original(image_v1.replace("v1", saved_marker))
  Gateway.image = image.bytes
  expect_original_kept()
}

test "a device is updated even if its original can't be made the backup" {
  originals = Originals.open("state")
  io.make_folders("state/a.bak")
  expect push("a", v1_to_v2(), originals) == :updated(unverified(3))
  expect originals.load("a", v1_to_v2().from)?.image == copy image_v1.bytes
}

test "each device has its own original" {
  push_halfway()
  Gateway.image = "12..v1..bbbb34..".bytes
  expect push(each("b", "a.bin", "aa"), v1_to_v2(), Originals.open("state"))
    == :updated(unverified(3))
  expect saved_original() == copy image_v1.bytes
}

test "nothing is written if the original can't be saved" {
  originals = Originals.open("state")
  io.remove("state")
  expect push("a", v1_to_v2(), originals) fails Problem.storage(_)
  expect Gateway.write_page never called
}

fn push_refused(originals: Originals) {
  Gateway.write_page.answer_next(:gave_up(:refused("answered 403")))
  expect push("a", v1_to_v2(), originals) fails Problem.first_write_refused(FailedWrite {
    reason: "answered 403",
    acknowledged_count: 0,
    ..,
  })
}

test "a push that never began leaves the folder as it was" {
  io.save("state/a.bak", "a backup")
  io.save("state/a.undone", "an undone push's")
  files = copy Fs.files
  push_refused(Originals.open("state"))
  expect Fs.files == files
}

test "a refused push keeps its original unless the device is then read unchanged" {
  answer_reads([image_v1])
  Gateway.read_image.answer_next(
    each(
      :image("Rr..v1..nameRr..".bytes),
      :image("Gg..v1..nameRr.?".bytes),
      :image(image_v1.bytes[..15]),
      :failed("out of range"),
      :canceled,
    )
  )

  push_refused(Originals.open("state"))
  expect saved_original() == copy image_v1.bytes
}

test "a refused push keeps an original that an earlier run saved, with no second read" {
  if each(false, true) { push_halfway() } else { save_original(image_v1) }
  read_count = Gateway.read_image.calls.size
  push_refused(Originals.open("state"))
  expect saved_original() == copy image_v1.bytes
  expect Gateway.read_image.calls.size == read_count + 1
}

test "a page that's refused when it's sent again isn't a first write" {
  Gateway.image = "xx..v1..namexx..".bytes
  Gateway.write_page.answer_next(:acknowledged)
  Gateway.write_page.answer_next(:gave_up(:refused("answered 403")))
  expect push_verified() fails Problem.unacknowledged(_)
  expect saved_original() is not none
}

fn leave_undo_unfinished(image: Str) {
  Originals.open("state").begin_undo("a", image_v1, v1_to_v2().from)
  Gateway.image = image.bytes
}

test "a half-restored device isn't called up to date, or converted as if it were whole" {
  leave_undo_unfinished("Gg..v2.MnameGg..")
  file = io.read("state/a.bin")
  (from, to) = each(("v1", "v2"), ("v2", "v3"), ("v2", "v1"), ("v0", "v2"))
  expect push(
    "a",
    other_migration(4, from, to),
    Originals.open("state"),
  ) fails Problem.undo_unfinished
  expect push_v2() fails Problem.undo_unfinished
  expect Gateway.write_page never called
  expect io.read("state/a.bin") == file
}

test "layouts with their marker elsewhere don't take a half-restored device for whole" {
  leave_undo_unfinished("Gg..v2.MnameGg..")
  (from, to) = each(("Gg", "Zz"), ("Zz", "Gg"))
  expect push(
    "a",
    other_migration(0, from, to),
    Originals.open("state"),
  ) fails Problem.other_push_unfinished
}

test "a push that finds its device exactly converted ends an unfinished undo" {
  leave_undo_unfinished(image_v2)
  expect push_v2() == :up_to_date
  expect io.list_names("state") == ["a.bak"]
}

test "a push that goes on from the old marker ends an unfinished undo, even if it then stops" {
  leave_undo_unfinished("Gg..v1..nameGg..")
  Gateway.bad_page = marker_page
  expect push_v2() fails Problem.unacknowledged(FailedWrite { acknowledged_count: 1, .. })
  expect Originals.open("state").load("a", v1_to_v2().from)
    == Saved { image: image_v1.bytes, is_undoing: false }

  Gateway.bad_page = none
  expect push_v2() == :updated(unverified(1))
  expect Gateway.image == image_v2.bytes
}

fn push_verified() -> Outcome { push("a", v1_to_v2(), Originals.open("state"), verify: true) }

fn answer_reads(images: [Str]) {
  for image in images { Gateway.read_image.answer_next(:image(image.bytes)) }
}

// The device once it has every page but the marker's.
const all_but_marker = "Rr..v1..nameGg.."

test "a sound device is read back before its marker page and after it" {
  expect push_verified() == :updated(verified(3))
  expect written_pages() == [0, 3, marker_page]
  expect Gateway.read_image.calls.map(call => call.result)
    == [:image(image_v1.bytes), :image(all_but_marker.bytes), :image(image_v2.bytes)]
  expect saved_original() is none
}

test "a device is read back once if only its marker page changes, and not at all if none does" {
  Gateway.image = "xx..v1..namexx..".bytes
  expect push_verified() == :updated(verified(1))
  expect Gateway.read_image.calls.size == 2
  expect push_verified() == :up_to_date
  expect Gateway.read_image.calls.size == 3
}

test "nothing is read back without --verify" {
  Gateway.drops = [0]
  expect push_v2() == :updated(unverified(3))
  expect Gateway.read_image.calls.size == 1
}

test "a device that doesn't keep a page gets no marker, and a later push finishes it" {
  Gateway.drops = [3, 3, 3, 0, 0, 0]
  expect push_verified() fails Problem.not_kept(0)
  expect written_pages() == [0, 3, 0, 3, 0, 3]
  expect saved_original() == copy image_v1.bytes

  Gateway.drops = []
  expect push_verified() == :updated(verified(3))
  expect Gateway.image == image_v2.bytes
}

test "a device that can't be read back gets no marker" {
  (answer, problem): (Gateway.read_image, Problem) = each(
    (:failed("out of range"), :unverifiable("out of range")),
    (:image(image_v1.bytes[..12]), :unverifiable_size(actual: 12, expected: 16)),
    (:canceled, :unverifiable("the call was interrupted")),
  )

  answer_reads([image_v1])
  Gateway.read_image.answer_next(answer)
  expect push_verified() fails Problem(found) and found == problem
  expect written_pages() == [0, 3]
  expect saved_original() == copy image_v1.bytes
}

test "the marker page isn't compared until it has been written" {
  answer_reads([image_v1, "Rr..v?..nameGg..", image_v2])
  expect push_verified() == :updated(verified(3))
  expect written_pages() == [0, 3, marker_page]
}

test "a page that needed no write fails the device at any read that finds it changed" {
  (images, written): (List<Str>, List<Int>) = each(
    (["Rr..v1..NameGg.."], [0, 3]),
    (["Gg..v1..namEGg.."], [0, 3]),  // Page 0 isn't sent again.
    (["Gg..v1..nameGg..", "Rr..v1..NameGg.."], [0, 3, 0]),
    ([all_but_marker, "Rr..v2.MNameGg.."], [0, 3, marker_page]),
    ([all_but_marker, "Rr..v1..NameGg.."], [0, 3, marker_page]),  // Nor is the marker page.
  )

  answer_reads([image_v1])
  answer_reads(images)
  expect push_verified() fails Problem.disturbed(2)
  expect written_pages() == written
  expect saved_original() == copy image_v1.bytes
}

test "the lowest page that changed with no write is named, even if an earlier run wrote it" {
  push_halfway()
  answer_reads(["Rr..v1..nameRr..", "Rr.?v1..NameGg.."])
  expect push_verified() fails Problem.disturbed(0)
}

test "a page that goes wrong once the marker page has been sent fails the device" {
  (image, lowest) = each(("Rr..v2.MnameRr..", 3), ("Rr..v1..nameRr..", marker_page))
  answer_reads([image_v1, all_but_marker, image])
  expect push_verified() fails Problem.not_kept(lowest)
  expect written_pages() == [0, 3, marker_page]
  expect saved_original() == copy image_v1.bytes
}

test "wrong pages are sent again before the marker page, and count once" {
  Gateway.drops = [0, 3, 3, marker_page, marker_page]
  expect push_verified() == :updated(verified(3))
  expect written_pages() == [0, 3, 0, 3, 3, marker_page, marker_page, marker_page]
  expect Gateway.image == image_v2.bytes
}

test "each page has three writes of its own, even if it was right at first" {
  answer_reads([
    image_v1,
    "Gg..v1..nameGg..",
    "Gg..v1..nameGg..",
    "Rr..v1..name??..",
    "Rr..v1..name??..",
  ])
  expect push_verified() == :updated(verified(3))
  expect written_pages() == [0, 3, 0, 0, 3, 3, marker_page]
}

test "a garbled marker is sent again" {
  answer_reads([image_v1, all_but_marker, "Rr..??.MnameGg.."])
  expect push_verified() == :updated(verified(3))
  expect written_pages() == [0, 3, marker_page, marker_page]
}

test "a page that was sent again counts once if another isn't acknowledged" {
  Gateway.drops = [0, 0]
  Gateway.bad_page = marker_page
  expect push_verified() fails Problem.unacknowledged(FailedWrite {
    page: 1,
    acknowledged_count: 2,
    changed_count: 3,
    ..,
  })
}

test "a page keeps its first acknowledgment if it gets none when it's sent again" {
  (page, acknowledged_count) = each((0, 2), (marker_page, 3))
  Gateway.drops = [page]
  Gateway.bad_page = page
  expect push_verified() fails Problem.unacknowledged(FailedWrite {
    page,
    reason: "out of range",
    acknowledged_count,
    changed_count: 3,
  })

  expect saved_original() == copy image_v1.bytes
}
