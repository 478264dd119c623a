// These tests run the real main on a simulated machine, with a pump that has been damaged.
import server/scenarios { CommandResult, Peers, run_command, write_file }
import ./helpers { pump_layout }
import ./pumps {
  Erasure, Pumps, before_push, expect_line, hex, state_files, with_mode, with_mode_layouts,
}

with Peers = Pumps {}

fn with_pump(story: fn()) {
  with_mode_layouts(() => {
    Peers.images["pump-1"] = before_push
    story()
  })
}

fn written_pages() -> List<Int> { Peers.writes.map(write => write.1) }

const not_as_left = "pump-1: FAILED: its image isn't as that push left it"

test "--force needs --undo and exactly one device" with scenarios {
  no_gateway = "--gateway http://127.0.0.1:1 --rate 20 --from v1.json --to v2.json --state state"
  with_mode_layouts(() => {
    for (rest, message) in [
      ("--force pump-1", "--force needs --undo"),
      ("--undo --force pump-1 pump-2", "--force needs exactly one device"),
      ("--undo --force", "DEVICE: name at least one"),
    ] {
      expect run_command("{no_gateway} {rest}")
        == CommandResult { exit_code: 2, stderr: "layout-push: {message} (see --help)\n" }
    }

    expect run_command("{no_gateway} --undo --force --verify pump-1") == CommandResult {
      exit_code: 1,
      stdout: "pump-1: FAILED: can't read its image "
        + "(not sent, because the connection failed: connection refused)\n"
        + "0 restored, 0 with nothing to undo, 1 failed\n",
    }
  })
}

test "a forced undo mends a pump whose page went back to its old bytes" with scenarios {
  has_backup = each(false, true)
  with_pump(() => {
    if has_backup {
      Peers.drops = [2]
      expect_line(1, 2, "pump-1", "pump-1: updated, 4 pages written")
    } else {
      Peers.erasure = Erasure { cause: 0, victim: 2, byte: 0xbb }
      expect_line(1, 2, "--verify pump-1", "pump-1: FAILED: page 2 didn't keep its bytes")
    }

    expect Peers.images.get("pump-1") == hex("02000000 bbbbbbbb bbbbbbbb 00000001")
    Peers.erasure = none
    Peers.writes.clear()
    if not has_backup {
      expect_line(
        1,
        2,
        "pump-1",
        "pump-1: FAILED: its saved original may be another device's, or a page has gone wrong; "
          + "keep pump-1.bin",
      )
    }

    expect_line(1, 2, "--undo pump-1", not_as_left)
    expect_line(1, 2, "--undo --force pump-1", "pump-1: restored, 3 pages written")
    expect written_pages() == [1, 3, 0]
    expect Peers.images.get("pump-1") == before_push
    expect state_files() == ["pump-1.undone"]
  })
}

test "and one that had a page erased during an undo" with scenarios {
  with_pump(() => {
    write_file("v1.json", with_mode(pump_layout("01", gain_at: 4, rate_at: 8)))
    expect_line(1, 2, "pump-1", "pump-1: updated, 3 pages written")
    Peers.erasure = Erasure { cause: 2, victim: 3 }
    expect_line(
      1,
      2,
      "--undo --verify pump-1",
      "pump-1: FAILED: page 3 changed, though it wasn't written",
    )

    Peers.erasure = none
    Peers.writes.clear()
    expect_line(
      1,
      2,
      "--undo --force --verify pump-1",
      "pump-1: restored, 2 pages written, verified",
    )
    expect written_pages() == [3, 0]
    expect Peers.images.get("pump-1") == before_push
  })
}
