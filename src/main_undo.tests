// These tests run the real main with --undo, on a simulated machine.
import server/scenarios {
  CommandResult, FakeResponse, Peers, checkpoint, read_file_bytes, run_command, write_file,
}
import ./helpers { PageIndex, busiest_second }
import ./pumps {
  cannot_connect, no_gateway, Pumps, after_push, before_push, expect_line, hex, pump_command,
  state_files, with_pumps,
}

with Peers = Pumps {}

// Begins by pushing pump-1 from v1 to v2.
fn with_pushed_pump(story: fn()) {
  with_pumps(() => {
    expect_line(1, 2, "pump-1", "pump-1: updated, 4 pages written")
    expect Peers.images.get("pump-1") == after_push
    Peers.calls.clear()
    story()
  })
}

test "an undo has a push's checks, and totals of its own" with scenarios {
  with_pumps(() => {
    write_file("state/pump-1.bin", "\u{1}\0\0\0GGGGRRRRCCCC")
    expect run_command(no_gateway(1, 2, "--undo pump-1")) == CommandResult {
      exit_code: 1,
      stdout: "pump-1: FAILED: {cannot_connect}\n0 restored, 0 with nothing to undo, 1 failed\n",
    }

    other_case = run_command(no_gateway(1, 2, "--undo PUMP-1"))
    expect other_case.exit_code == 2 and other_case.stdout == ""
    expect other_case.stderr.contains("pump-1")

    swapped = run_command(no_gateway(2, 1, "--undo pump-1"))
    expect swapped.exit_code == 2 and swapped.stdout == "" and swapped.stderr.contains("mode")

    expect run_command(no_gateway(1, 2, "pump-1")) == CommandResult {
      exit_code: 1,
      stdout: "pump-1: FAILED: {cannot_connect}\n0 updated, 0 already up to date, 1 failed\n",
    }
  })
}

test "an undo restores the devices that were pushed, and no others" with scenarios {
  with_pushed_pump(() => {
    Peers.images["pump-2"] = before_push
    Peers.images["pump-3"] = after_push
    expect run_command(pump_command(1, 2, "--undo --parallel 1 pump-1 pump-2 pump-3"))
      == CommandResult {
        exit_code: 1,
        stdout: """
          pump-1: restored, 4 pages written
          pump-2: nothing to undo, its marker is 01
          pump-3: FAILED: there's no backup from that push
          1 restored, 1 with nothing to undo, 1 failed

          """,
      }

    expect_line(1, 2, "--undo pump-1", "pump-1: nothing to undo, its marker is 01")
    expect Peers.writes() == [("pump-1", 1), ("pump-1", 2), ("pump-1", 3), ("pump-1", 0)]
    expect Peers.images.get("pump-1") == before_push
  })
}

test "an unfinished push is undone first, and then the one before it" with scenarios {
  with_pushed_pump(() => {
    Peers.refused_page = 2
    expect run_command(pump_command(2, 3, "pump-1")).exit_code == 1
    expect Peers.images.get("pump-1") == hex("02000000 aaaaaaaa aaaaaaaa 00000001")

    Peers.calls.clear()
    expect_line(
      1,
      2,
      "--undo pump-1",
      "pump-1: FAILED: a push to another layout is unfinished; finish that one first",
    )
    expect Peers.writes().is_empty()
    expect_line(2, 3, "--undo pump-1", "pump-1: restored, 1 page written")
    expect Peers.writes() == [("pump-1", 1)]

    Peers.refused_page = none
    expect_line(1, 2, "--undo pump-1", "pump-1: restored, 4 pages written")
    expect Peers.images.get("pump-1") == before_push
  })
}

test "an unfinished undo has to be run again before a push" with scenarios {
  with_pushed_pump(() => {
    Peers.refused_page = 2
    expect_line(
      1,
      2,
      "--undo pump-1",
      "pump-1: FAILED: page 2 wasn't acknowledged (answered 403), after 1 of 4 were; "
        + "run again to finish",
    )
    expect Peers.images.get("pump-1") == hex("02000000 aaaaaaaa aaaaaaaa 00000001")

    Peers.refused_page = none
    Peers.calls.clear()
    expect_line(1, 2, "pump-1", "pump-1: FAILED: an undo is unfinished; run it again first")
    expect_line(2, 3, "pump-1", "pump-1: FAILED: an undo is unfinished; run it again first")
    expect run_command(pump_command(1, 2, "PUMP-1")).exit_code == 2
    expect Peers.writes().is_empty()

    expect_line(1, 2, "--undo pump-1", "pump-1: restored, 3 pages written")
    expect Peers.images.get("pump-1") == before_push
  })
}

test "a later change is never lost, and only the latest push can be undone" with scenarios {
  with_pushed_pump(() => {
    changed = hex("02000000 bbbbbbbb aaaaaaaa cccccccc")
    Peers.images["pump-1"] = changed
    expect_line(1, 2, "--undo pump-1", "pump-1: FAILED: its image isn't as that push left it")
    expect_line(1, 2, "pump-1", "pump-1: already up to date")
    expect Peers.writes().is_empty()

    expect_line(2, 3, "pump-1", "pump-1: updated, 3 pages written")
    expect_line(2, 3, "--undo PUMP-1", "PUMP-1: restored, 3 pages written")
    expect Peers.images.get("pump-1") == changed
    expect_line(1, 2, "--undo pump-1", "pump-1: FAILED: there's no backup from that push")
  })
}

// A push from one version to the next, or its undo, which may stop at a page.
data Run {
  from: Version,
  is_undo: Bool,
  is_forced: Bool = false,  // This means nothing in a push.
  refused_page: PageIndex? = none,
  is_stored: Bool = false,
  verified_drops: [DropCount; 4]? = none,  // With --verify, how many writes each page doesn't keep.
}

type DropCount = Int where 0 <= it <= 3
type Version = Int where 1 <= it <= 2

fn Run.command(self) -> Text {
  undo = if not @is_undo { "" } else if @is_forced { "--undo --force " } else { "--undo " }
  verify = if @verified_drops is none { "" } else { "--verify " }
  pump_command(@from, @from + 1, "{undo}{verify}pump-1")
}

// Returns what pump-1's line says of it. The pump doesn't keep its first write to `dropped_page`.
fn Run.carry_out(self, dropped_page: Int? = none) -> Text {
  Peers.refused_page = @refused_page
  Peers.stores_refused_page = @is_stored
  Peers.drops.clear()
  if dropped_page is some(page) { Peers.drops.push(page) }
  if @verified_drops is some(counts) {
    for page, count in counts { Peers.drops.grow_by(count, page) }
  }

  run_command(@command()).stdout.lines()[0].trim_prefix("pump-1: ")
}

// pump-1 as it has to be in v1, v2 and v3.
const whole_images = [before_push, after_push, hex("03000000 aaaaaaaa bbbbbbbb 00000001")]

// Unless a run's line says that it failed, the device is whole.
fn expect_truthful(run: Run, line: Str) {
  if line.contains("FAILED") { return }
  version = if run.is_undo { run.from } else { run.from + 1 }
  expect Peers.images.get("pump-1") == whole_images[version - 1]
}

test "however pushes and undos stop and are mixed, no setting is lost" (runs: [Run; 8])
    with scenarios {
  with_pumps(() => {
    for run in runs { expect_truthful(run, run.carry_out()) }

    for (from, is_undo) in [(2, true), (1, true), (1, false), (2, false)] {
      run = Run { from, is_undo }
      expect_truthful(run, run.carry_out())
    }

    expect Peers.images.get("pump-1") == whole_images[2]
  })
}

fn image_in_file(extension: Str) -> List<u8>? {
  copy (try read_file_bytes("state/pump-1.{extension}"))[..16]
}

test "whatever a pump drops, the image that an undo worked from stays in the folder" (
  steps: [(Run, PageIndex?); 8],
) with scenarios {
  with_pumps(() => {
    for (run, dropped_page) in steps {
      source = image_in_file("bin") else image_in_file("bak")
      _ = run.carry_out(dropped_page)
      if run.is_undo and source is not none {
        expect ["bin", "bak", "undone"].any(extension => image_in_file(extension) == source)
      }
    }
  })
}

type RefusalStatus = u16 where 400 <= it <= 499 and it != 408

fn folder_contents() -> List<(Text, List<u8>?)> {
  state_files().map(name => (copy name, image_in_file(name.trim_prefix("pump-1."))))
}

test "a run whose writes are all refused leaves nothing that could mislead the next" (
  steps: [(Run, RefusalStatus); 5],
) with scenarios {
  with_pumps(() => {
    for (run, status) in steps {
      if image_in_file("bin") is none {
        contents = folder_contents()
        Peers.refusals = List.filled(99, FakeResponse { status })
        _ = run.carry_out()
        expect folder_contents() == contents
        Peers.refusals.clear()
      }

      _ = run.carry_out()
    }
  })
}

test "whatever fails in a push, it can be undone" with scenarios {
  with_pumps(() => {
    _ = simulate(() => run_command(pump_command(1, 2, "pump-1")))
    expect run_command(pump_command(1, 2, "--undo pump-1")).exit_code == 0
    expect Peers.images.get("pump-1") == before_push
  })
}

test "whatever fails in an undo, no push is misled, and running it again finishes it"
    with scenarios {
  set_time_limit(120s)
  has_backup = each(true, false)
  with_pumps(() => {
    _ = Run {
      from: 1,
      is_undo: false,
      refused_page: if has_backup { none } else { 0 },
      is_stored: true,
    }.carry_out()

    Peers.refused_page = none

    undo = Run { from: 1, is_undo: true }
    if simulate(() => run_command(undo.command())).stdout.starts_with("pump-1: restored") {
      expect Peers.images.get("pump-1") == before_push
    }

    expect ["bin", "bak", "undone"].any(extension => image_in_file(extension) == before_push)

    push = Run { from: 1, is_undo: false }
    expect_truthful(push, push.carry_out())
    expect run_command(undo.command()).exit_code == 0
    expect Peers.images.get("pump-1") == before_push
  })
}

test "devices that are undone together share the gateway's limit" with scenarios {
  with_pumps(() => {
    ids = List.filled_by(12, index => "pump-{index}")
    for index, id in ids { Peers.images[id] = before_push[..15] + [u8(index)] }
    began_as = copy Peers.images
    expect run_command(pump_command(1, 2, ids.join(" "))).exit_code == 0

    calls = checkpoint()
    expect run_command(pump_command(1, 2, "--undo {ids.join(" ")}")).stdout
      .ends_with("\n12 restored, 0 with nothing to undo, 0 failed\n")
    expect Peers.images == began_as
    expect busiest_second(calls.outgoing_calls("PUT").map(call => call.at)) == 20
  })
}

// A plain model of one device and its files, from the tickets' words. Each page holds one setting
// or the marker, so an image is just four numbers.
type Image = [u8; 4]

type Model {
  image: Image = [1, 2, 3, 4],
  saved: Image? = none,
  is_undoing: Bool = false,
  backup: Image? = none,
  undone: Image? = none,
  written: List<Int> = [],
}

fn bytes_of(image: Image) -> List<u8> {
  [image[0], 0, 0, 0, 0, 0, 0, image[1], 0, 0, 0, image[2], 0, 0, 0, image[3]]
}

fn converted(image: Image) -> Image {
  [image[0] + 1, image[2], image[1], if image[0] == 1 { 1 } else { image[3] }]
}

fn Model.is_partway_from(self, original: Image) -> Bool {
  [0, 1, 2, 3].all(
    page => @image[page] == original[page] or @image[page] == converted(original)[page]
  )
}

// Why the device's line says that it failed.
type Failed { reason: Text, wrote_nothing: Bool = false }

fn Model.write(edit self, target: Image, run: Run) -> Text {
  changed = [1, 2, 3, 0].filter(page => @image[page] != target[page])
  drops = run.verified_drops else [0; 4]
  for count, page in changed {
    if page == 0 { @resend(changed[..count], target, drops) }
    @written.push(page)
    is_kept = if page == run.refused_page { run.is_stored } else { drops[page] == 0 }
    if is_kept { @image[page] = target[page] }
    if page == run.refused_page {
      fail Failed {
        reason: "page {page} wasn't acknowledged (answered 403), after {count} of {changed.size} "
          + "were; run again to finish",
        wrote_nothing: count == 0 and not is_kept,
      }
    }
  }

  @resend(changed, target, drops)
  verified = if run.verified_drops is none { "" } else { ", verified" }
  "{changed.size.with_noun("page", "pages")} written{verified}"
}

// Gives those of `pages` that are wrong their second and third writes.
fn Model.resend(edit self, pages: [Int], target: Image, drops: [DropCount; 4]) {
  for write_number in 2..=3 {
    for page in pages {
      if @image[page] == target[page] { continue }
      @written.push(page)
      if write_number > drops[page] { @image[page] = target[page] }
    }
  }

  for page in 0..4 {
    if pages.has(page) and @image[page] != target[page] {
      fail Failed { reason: "page {page} didn't keep its bytes" }
    }
  }
}

const other_push = Failed {
  reason: "a push to another layout is unfinished; finish that one first",
}

fn Model.push(edit self, run: Run) -> Text {
  original = @saved else @image
  if original[0] != @image[0] {
    if original[0] == run.from and @image == converted(original) {
      @end_push()
      return "already up to date"
    }

    if @is_undoing {
      fail Failed { reason: "an undo is unfinished; run it again first" }
    }

    fail Failed {
      reason: "its saved original may be another device's, or a page has gone wrong; "
        + "keep pump-1.bin",
    }
  }

  if @image[0] != run.from {
    if @saved is not none { fail other_push }
    return "already up to date"
  }

  if not @is_partway_from(original) {
    fail Failed { reason: "its image doesn't match the one saved by an unfinished push" }
  }

  had_original = @saved is not none
  @saved = original
  @is_undoing = false
  written = @write(converted(original), run) catch e {
    if not had_original and e.wrote_nothing { @saved = none }
    fail e
  }

  @end_push()
  "updated, {written}"
}

fn Model.end_push(edit self) {
  @backup = @saved.take()
  @is_undoing = false
}

fn Model.undo(edit self, run: Run) -> Text {
  if @saved is some(saved) and saved[0] != run.from { fail other_push }

  has_old_marker = @image[0] == run.from
  if has_old_marker and (@saved is none or @saved == @image) {
    @end_undo()
    return "nothing to undo, its marker is 0{run.from}"
  }

  no_backup = Failed { reason: "there's no backup from that push" }
  original = (@saved else @backup) else fail no_backup
  if original[0] != run.from { fail no_backup }

  is_as_left = if has_old_marker or @is_undoing {
    @is_partway_from(original)
  } else {
    @image == converted(original)
  }

  if not is_as_left and not run.is_forced {
    fail Failed { reason: "its image isn't as that push left it" }
  }

  had_original = @saved is not none
  if not had_original { @saved = @backup.take() }
  @is_undoing = true
  written = @write(original, run) catch e {
    if not had_original and e.wrote_nothing {
      @backup = @saved.take()
      @is_undoing = false
    }

    fail e
  }

  @end_undo()
  "restored, {written}"
}

fn Model.end_undo(edit self) {
  @undone = @saved.take() else @undone
  @is_undoing = false
}

fn Model.line(edit self, run: Run) -> Text {
  if @image[0] != run.from and @image[0] != run.from + 1 {
    return "FAILED: its marker is 0{@image[0]}, which is neither layout's"
  }

  (if run.is_undo { @undo(run) } else { @push(run) }) catch e { "FAILED: {e.reason}" }
}

// A run, and perhaps then a setting that the sensor changes itself.
data Step { run: Run, change: (SettingPage, SettingValue)? }
type SettingPage = Int where 1 <= it <= 3
type SettingValue = u8 where 1 <= it <= 5

test "pushes and undos print, send and keep what the model does" (steps: [Step; 10])
    with scenarios {
  with_pumps(() => {
    var model = Model {}
    for step in steps {
      Peers.images["pump-1"] = bytes_of(model.image)
      expect step.run.carry_out() == model.line(step.run)
      expect Peers.images.get("pump-1") == bytes_of(model.image)
      expect Peers.written_pages() == model.written
      expect image_in_file("bin") == model.saved.map(image => bytes_of(image))
      expect image_in_file("bak") == model.backup.map(image => bytes_of(image))
      expect image_in_file("undone") == model.undone.map(image => bytes_of(image))
      if step.change is some((page, value)) { model.image[page] = value }
    }
  })
}
