// These tests run the real main on a simulated machine, with a pump that has been damaged.
import server/scenarios {
  CommandResult, FakeResponse, Peers, checkpoint, read_file_bytes, run_command, write_file,
}
import ./helpers { PageIndex, Stop, busiest_second, pump_layout }
import ./pumps {
  Erasure, Pumps, after_push, before_push, cannot_connect, expect_line, hex, no_gateway,
  pump_command, state_files, with_mode, with_pumps,
}

with Peers = Pumps {}

const not_as_left = "pump-1: FAILED: its image isn't as that push left it"

test "--force needs --undo and exactly one device" with scenarios {
  with_pumps(() => {
    for (rest, message) in [
      ("--force pump-1", "--force needs --undo"),
      ("--undo --force pump-1 pump-2", "--force needs exactly one device"),
      ("--undo --force", "DEVICE: name at least one"),
    ] {
      expect run_command(no_gateway(1, 2, rest))
        == CommandResult { exit_code: 2, stderr: "layout-push: {message} (see --help)\n" }
    }

    expect run_command(no_gateway(1, 2, "--undo --force --verify pump-1")) == CommandResult {
      exit_code: 1,
      stdout: "pump-1: FAILED: {cannot_connect}\n0 restored, 0 with nothing to undo, 1 failed\n",
    }
  })
}

test "a forced undo mends a pump whose page went back to its old bytes" with scenarios {
  has_backup = each(false, true)
  with_pumps(() => {
    if has_backup {
      Peers.drops = [2]
      expect_line(1, 2, "pump-1", "pump-1: updated, 4 pages written")
    } else {
      Peers.erasure = Erasure { cause: 0, victim: 2, byte: 0xbb }
      expect_line(1, 2, "--verify pump-1", "pump-1: FAILED: page 2 didn't keep its bytes")
    }

    expect Peers.images.get("pump-1") == hex("02000000 bbbbbbbb bbbbbbbb 00000001")
    Peers.erasure = none
    Peers.calls.clear()
    if not has_backup {
      expect_line(
        1,
        2,
        "pump-1",
        "pump-1: FAILED: its saved original may be another device's, or a page has gone wrong; "
          + "keep pump-1.bin",
      )
    }

    expect_line(1, 2, "--undo pump-1", not_as_left)
    expect_line(1, 2, "--undo --force pump-1", "pump-1: restored, 3 pages written")
    expect Peers.written_pages() == [1, 3, 0]
    expect Peers.images.get("pump-1") == before_push
    expect state_files() == ["pump-1.undone"]
  })
}

test "a forced undo mends a pump that had a page erased during an undo" with scenarios {
  with_pumps(() => {
    write_file("v1.json", with_mode(pump_layout("01", gain_at: 4, rate_at: 8)))
    expect_line(1, 2, "pump-1", "pump-1: updated, 3 pages written")
    Peers.erasure = Erasure { cause: 2, victim: 3 }
    expect_line(
      1,
      2,
      "--undo --verify pump-1",
      "pump-1: FAILED: page 3 changed, though it wasn't written",
    )

    Peers.erasure = none
    Peers.calls.clear()
    expect_line(
      1,
      2,
      "--undo --force --verify pump-1",
      "pump-1: restored, 2 pages written, verified",
    )
    expect Peers.written_pages() == [3, 0]
    expect Peers.images.get("pump-1") == before_push
  })
}

test "a forced undo mends a pump whose marker page alone differs from its original" with scenarios {
  with_pumps(() => {
    expect_line(1, 2, "pump-1", "pump-1: updated, 4 pages written")
    Peers.images["pump-1"] = hex("02ffffff aaaaaaaa bbbbbbbb cccccccc")
    expect_line(1, 2, "--undo pump-1", not_as_left)

    Peers.calls.clear()
    expect_line(
      1,
      2,
      "--undo --force --verify pump-1",
      "pump-1: restored, 1 page written, verified",
    )
    expect Peers.call_names() == ["read", "write 0", "read"]
    expect Peers.images.get("pump-1") == before_push
  })
}

test "a forced undo that never began leaves the backup as it was" with scenarios {
  with_pumps(() => {
    expect_line(1, 2, "pump-1", "pump-1: updated, 4 pages written")
    backup = read_file_bytes("state/pump-1.bak")
    Peers.images["pump-1"] = hex("02000000 bbbbbbbb ffffffff 00000001")

    Peers.calls.clear()
    Peers.refusals = [FakeResponse { status: 403 }]
    expect_line(
      1,
      2,
      "--undo --force --verify pump-1",
      "pump-1: FAILED: page 1 wasn't acknowledged (answered 403), after 0 of 4 were; "
        + "run again to finish",
    )
    expect Peers.call_names() == ["read", "write 1", "read"]
    expect state_files() == ["pump-1.bak"]
    expect read_file_bytes("state/pump-1.bak") == backup
    expect_line(1, 2, "pump-1", "pump-1: already up to date")
  })
}

test "a forced undo keeps to the limit" with scenarios {
  with_pumps(() => {
    expect_line(1, 2, "pump-1", "pump-1: updated, 4 pages written")
    Peers.images["pump-1"] = hex("02ffffff ffffffff ffffffff ffffffff")

    calls = checkpoint()
    command = pump_command(1, 2, "--undo --force pump-1", rate: 1)
    expect run_command(command).stdout.starts_with("pump-1: restored, 4 pages written\n")
    expect busiest_second(calls.outgoing_calls("PUT").map(call => call.at)) == 1
  })
}

type ByteAfterMarker = Int where 1 <= it < 16

// The run's write to the page of `stop` gets a 403.
fn run_until(stop: Stop?, from: Int, options: Str) -> CommandResult {
  Peers.refused_page = stop?.page
  Peers.stores_refused_page = stop?.is_stored else false
  Peers.calls.clear()
  result = run_command(pump_command(from, from + 1, "{options} pump-1"))
  expect not result.stdout.contains("delete")
  expect Peers.written_pages().find(0) is not some(at) or at == Peers.writes().size - 1
  result
}

test "any damage but to the marker can be mended, and no push is misled meanwhile" (
  last_page: PageIndex?,
  damage: [(ByteAfterMarker, u8); 3],
  stops: [Stop; 2],
) with scenarios {
  with_pumps(() => {
    _ = run_until(last_page.map(page => Stop { page, is_stored: true }), 1, "")
    var image = copy (Peers.images.get("pump-1") else panic("there's a pump"))
    for (at, byte) in damage { image[at] = byte }
    Peers.images["pump-1"] = image

    for stop in stops {
      _ = run_until(stop, 1, "--undo --force")
      if not state_files().has("pump-1.bin") {
        // It finished, or it never began.
        expect Peers.images.get("pump-1") == before_push or Peers.writes().size == 1
        continue
      }

      expect run_until(none, 2, "").exit_code == 1
      if run_until(none, 1, "").exit_code == 0 { expect Peers.images.get("pump-1") == after_push }
    }

    expect run_until(none, 1, "--undo --force --verify").exit_code == 0
    expect Peers.images.get("pump-1") == before_push
  })
}
