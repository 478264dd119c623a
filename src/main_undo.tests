// These tests run the real main with --undo, on a simulated machine.
import server/scenarios {
  CommandResult, FakeResponse, Peers, checkpoint, read_file_bytes, run_command, write_file,
}
import ./helpers { PageIndex, busiest_second }
import ./pumps {
  Pumps, after_push, before_push, cannot_connect, expect_line, hex, image_in_file, no_gateway,
  pump_command, state_files, with_pumps,
}
import ./runs { Run }

with Peers = Pumps {}

// Begins by pushing pump-1 from v1 to v2.
fn with_pushed_pump(story: fn()) {
  with_pumps(() => {
    expect_line(1, 2, "pump-1", "pump-1: updated, 4 pages written")
    expect Peers.images.get("pump-1") == after_push
    Peers.calls.clear()
    story()
  })
}

test "an undo has a push's checks, and totals of its own" with scenarios {
  with_pumps(() => {
    write_file("state/pump-1.bin", "\u{1}\0\0\0GGGGRRRRCCCC")
    expect run_command(no_gateway(1, 2, "--undo pump-1")) == CommandResult {
      exit_code: 1,
      stdout: "pump-1: FAILED: {cannot_connect}\n0 restored, 0 with nothing to undo, 1 failed\n",
    }

    other_case = run_command(no_gateway(1, 2, "--undo PUMP-1"))
    expect other_case.exit_code == 2 and other_case.stdout == ""
    expect other_case.stderr.contains("pump-1")

    swapped = run_command(no_gateway(2, 1, "--undo pump-1"))
    expect swapped.exit_code == 2 and swapped.stdout == "" and swapped.stderr.contains("mode")

    expect run_command(no_gateway(1, 2, "pump-1")) == CommandResult {
      exit_code: 1,
      stdout: "pump-1: FAILED: {cannot_connect}\n0 updated, 0 already up to date, 1 failed\n",
    }
  })
}

test "an undo restores the devices that were pushed, and no others" with scenarios {
  with_pushed_pump(() => {
    Peers.images["pump-2"] = before_push
    Peers.images["pump-3"] = after_push
    expect run_command(pump_command(1, 2, "--undo --parallel 1 pump-1 pump-2 pump-3"))
      == CommandResult {
        exit_code: 1,
        stdout: """
          pump-1: restored, 4 pages written
          pump-2: nothing to undo, its marker is 01
          pump-3: FAILED: there's no backup from that push
          1 restored, 1 with nothing to undo, 1 failed

          """,
      }

    expect_line(1, 2, "--undo pump-1", "pump-1: nothing to undo, its marker is 01")
    expect Peers.writes() == [("pump-1", 1), ("pump-1", 2), ("pump-1", 3), ("pump-1", 0)]
    expect Peers.images.get("pump-1") == before_push
  })
}

test "an unfinished push is undone first, and then the one before it" with scenarios {
  with_pushed_pump(() => {
    Peers.refused_page = 2
    expect run_command(pump_command(2, 3, "pump-1")).exit_code == 1
    expect Peers.images.get("pump-1") == hex("02000000 aaaaaaaa aaaaaaaa 00000001")

    Peers.calls.clear()
    expect_line(
      1,
      2,
      "--undo pump-1",
      "pump-1: FAILED: a push to another layout is unfinished; finish that one first",
    )
    expect Peers.writes().is_empty()
    expect_line(2, 3, "--undo pump-1", "pump-1: restored, 1 page written")
    expect Peers.writes() == [("pump-1", 1)]

    Peers.refused_page = none
    expect_line(1, 2, "--undo pump-1", "pump-1: restored, 4 pages written")
    expect Peers.images.get("pump-1") == before_push
  })
}

test "an unfinished undo has to be run again before a push" with scenarios {
  with_pushed_pump(() => {
    Peers.refused_page = 2
    expect_line(
      1,
      2,
      "--undo pump-1",
      "pump-1: FAILED: page 2 wasn't acknowledged (answered 403), after 1 of 4 were; "
        + "run again to finish",
    )
    expect Peers.images.get("pump-1") == hex("02000000 aaaaaaaa aaaaaaaa 00000001")

    Peers.refused_page = none
    Peers.calls.clear()
    expect_line(1, 2, "pump-1", "pump-1: FAILED: an undo is unfinished; run it again first")
    expect_line(2, 3, "pump-1", "pump-1: FAILED: an undo is unfinished; run it again first")
    expect run_command(pump_command(1, 2, "PUMP-1")).exit_code == 2
    expect Peers.writes().is_empty()

    expect_line(1, 2, "--undo pump-1", "pump-1: restored, 3 pages written")
    expect Peers.images.get("pump-1") == before_push
  })
}

test "a later change is never lost, and only the latest push can be undone" with scenarios {
  with_pushed_pump(() => {
    changed = hex("02000000 bbbbbbbb aaaaaaaa cccccccc")
    Peers.images["pump-1"] = changed
    expect_line(1, 2, "--undo pump-1", "pump-1: FAILED: its image isn't as that push left it")
    expect_line(1, 2, "pump-1", "pump-1: already up to date")
    expect Peers.writes().is_empty()

    expect_line(2, 3, "pump-1", "pump-1: updated, 3 pages written")
    expect_line(2, 3, "--undo PUMP-1", "PUMP-1: restored, 3 pages written")
    expect Peers.images.get("pump-1") == changed
    expect_line(1, 2, "--undo pump-1", "pump-1: FAILED: there's no backup from that push")
  })
}

// pump-1 as it has to be in v1, v2 and v3.
const whole_images = [before_push, after_push, hex("03000000 aaaaaaaa bbbbbbbb 00000001")]

// Unless a run's line says that it failed, the device is whole.
fn expect_truthful(run: Run, line: Str) {
  if line.contains("FAILED") { return }
  version = if run.is_undo { run.from } else { run.from + 1 }
  expect Peers.images.get("pump-1") == whole_images[version - 1]
}

test "however pushes and undos stop and are mixed, no setting is lost" (runs: [Run; 8])
    with scenarios {
  with_pumps(() => {
    for run in runs { expect_truthful(run, run.carry_out()) }

    for (from, is_undo) in [(2, true), (1, true), (1, false), (2, false)] {
      run = Run { from, is_undo }
      expect_truthful(run, run.carry_out())
    }

    expect Peers.images.get("pump-1") == whole_images[2]
  })
}

test "whatever a pump drops, the image that an undo worked from stays in the folder" (
  steps: [(Run, PageIndex?); 8],
) with scenarios {
  with_pumps(() => {
    for (run, dropped_page) in steps {
      source = image_in_file("bin") else image_in_file("bak")
      _ = run.carry_out(dropped_page)
      if run.is_undo and source is not none {
        expect ["bin", "bak", "undone"].any(extension => image_in_file(extension) == source)
      }
    }
  })
}

type RefusalStatus = u16 where 400 <= it <= 499 and it != 408

fn folder_contents() -> List<(Text, List<u8>?)> {
  state_files().map(name => (copy name, image_in_file(name.trim_prefix("pump-1."))))
}

test "a run whose writes are all refused leaves nothing that could mislead the next" (
  steps: [(Run, RefusalStatus); 5],
) with scenarios {
  with_pumps(() => {
    for (run, status) in steps {
      if image_in_file("bin") is none {
        contents = folder_contents()
        Peers.refusals = List.filled(99, FakeResponse { status })
        _ = run.carry_out()
        expect folder_contents() == contents
        Peers.refusals.clear()
      }

      _ = run.carry_out()
    }
  })
}

test "whatever fails in a push, it can be undone" with scenarios {
  with_pumps(() => {
    _ = simulate(() => run_command(pump_command(1, 2, "pump-1")))
    expect run_command(pump_command(1, 2, "--undo pump-1")).exit_code == 0
    expect Peers.images.get("pump-1") == before_push
  })
}

test "whatever fails in an undo, no push is misled, and running it again finishes it"
    with scenarios {
  set_time_limit(120s)
  has_backup = each(true, false)
  with_pumps(() => {
    _ = Run {
      from: 1,
      is_undo: false,
      refused_page: if has_backup { none } else { 0 },
      is_stored: true,
    }.carry_out()

    Peers.refused_page = none

    undo = Run { from: 1, is_undo: true }
    if simulate(() => run_command(undo.command())).stdout.starts_with("pump-1: restored") {
      expect Peers.images.get("pump-1") == before_push
    }

    expect ["bin", "bak", "undone"].any(extension => image_in_file(extension) == before_push)

    push = Run { from: 1, is_undo: false }
    expect_truthful(push, push.carry_out())
    expect run_command(undo.command()).exit_code == 0
    expect Peers.images.get("pump-1") == before_push
  })
}

test "devices that are undone together share the gateway's limit" with scenarios {
  with_pumps(() => {
    ids = List.filled_by(12, index => "pump-{index}")
    for index, id in ids { Peers.images[id] = before_push[..15] + [u8(index)] }
    began_as = copy Peers.images
    expect run_command(pump_command(1, 2, ids.join(" "))).exit_code == 0

    calls = checkpoint()
    expect run_command(pump_command(1, 2, "--undo {ids.join(" ")}")).stdout
      .ends_with("\n12 restored, 0 with nothing to undo, 0 failed\n")
    expect Peers.images == began_as
    expect busiest_second(calls.outgoing_calls("PUT").map(call => call.at)) == 20
  })
}
