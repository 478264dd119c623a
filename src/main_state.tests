// These tests run the real main on a simulated machine, and look at what's left in its folder.
import server/scenarios {
  CommandResult, Peers, checkpoint, read_file_bytes, remove_file, run_command, write_file,
}
import ./helpers { pump_layout }
import ./pumps {
  LostAnswer, Pumps, after_push, before_push, cannot_connect, expect_line, hex, no_gateway,
  pump_command, state_files, with_pumps,
}

with Peers = Pumps {}

const folder_missing = CommandResult {
  exit_code: 2,
  stderr: "layout-push: the --state folder sttae is missing; "
    + "make it only for a gateway's first push\n",
}

fn run_mistyped(from: Int, to: Int, rest: Str) -> CommandResult {
  run_command(pump_command(from, to, rest).replace("--state state", "--state sttae"))
}

test "a mistyped folder stops the run, so that a pump isn't converted twice" with scenarios {
  options = each("", "--verify", "--verify --undo")
  with_pumps(() => {
    Peers.refused_page = 2
    expect run_command(pump_command(1, 2, "pump-1")).exit_code == 1

    Peers.refused_page = none
    calls = checkpoint()
    for _ in 0..2 {
      expect run_mistyped(1, 2, "{options} pump-1") == folder_missing
    }

    expect calls.outgoing_calls("GET").is_empty() and calls.outgoing_calls("PUT").is_empty()

    expect_line(1, 2, "--verify pump-1", "pump-1: updated, 3 pages written, verified")
    expect Peers.images.get("pump-1") == after_push
  })
}

test "bad options and layouts are reported before a missing folder" with scenarios {
  with_pumps(() => {
    expect run_mistyped(1, 2, "").stderr.contains("DEVICE")
    expect run_mistyped(1, 4, "pump-1").stderr.contains("v4.json")
    expect run_mistyped(2, 1, "pump-1").stderr.contains("mode")
  })
}

const original_kept = CommandResult {
  exit_code: 1,
  stdout: "pump-1: FAILED: its saved original may be another device's, or a page has gone wrong; "
    + "keep pump-1.bin\n0 updated, 0 already up to date, 1 failed\n",
}

test "another site's device doesn't clear a saved original" with scenarios {
  with_pumps(() => {
    Peers.refused_page = 2
    expect run_command(pump_command(1, 2, "pump-1")).exit_code == 1
    halfway = hex("01000000 bbbbbbbb bbbbbbbb cccccccc")
    expect Peers.images.get("pump-1") == halfway
    saved = read_file_bytes("state/pump-1.bin")

    Peers.refused_page = none
    Peers.calls.clear()
    Peers.images["pump-1"] = hex("02000000 dddddddd eeeeeeee 00000001")
    expect run_command(pump_command(1, 2, "pump-1", site: "other-site")) == original_kept
    expect run_command(pump_command(2, 3, "pump-1", site: "other-site")) == original_kept
    expect Peers.writes().is_empty()
    expect read_file_bytes("state/pump-1.bin") == saved

    Peers.images["pump-1"] = halfway
    expect_line(1, 2, "pump-1", "pump-1: updated, 3 pages written")
    expect Peers.images.get("pump-1") == after_push
  })
}

test "a push whose last acknowledgment was lost has to be run again before the next"
    with scenarios {
  with_pumps(() => {
    Peers.lost_answer = LostAnswer { page: 0, status: 0 }
    expect run_command(pump_command(1, 2, "pump-1")).exit_code == 1

    Peers.lost_answer = none
    expect run_command(pump_command(2, 3, "pump-1")) == original_kept
    expect_line(1, 2, "pump-1", "pump-1: already up to date")
    expect state_files() == ["pump-1.bak"]

    expect_line(2, 3, "pump-1", "pump-1: updated, 3 pages written")
    expect Peers.images.get("pump-1") == hex("03000000 aaaaaaaa bbbbbbbb 00000001")
  })
}

test "an undo keeps its original, which can still restore a pump that dropped a page"
    with scenarios {
  with_pumps(() => {
    Peers.drops = [2, 2, 2, 3, 3, 3]
    expect_line(1, 2, "--verify pump-1", "pump-1: FAILED: page 2 didn't keep its bytes")

    Peers.drops = [1]
    expect_line(1, 2, "--undo pump-1", "pump-1: restored, 1 page written")
    expect Peers.images.get("pump-1") == hex("01000000 bbbbbbbb bbbbbbbb cccccccc")
    expect state_files() == ["pump-1.undone"]
    undone = read_file_bytes("state/pump-1.undone") else panic("it's in the folder")
    expect undone.starts_with(before_push)

    // No run reads it until it's renamed.
    expect_line(1, 2, "--undo pump-1", "pump-1: nothing to undo, its marker is 01")
    write_file("state/pump-1.bin", undone)
    remove_file("state/pump-1.undone")
    expect_line(1, 2, "--undo --verify pump-1", "pump-1: restored, 1 page written, verified")
    expect Peers.images.get("pump-1") == before_push
  })
}

test "a push goes on from an original that was set aside and then renamed" with scenarios {
  with_pumps(() => {
    expect_line(1, 2, "pump-1", "pump-1: updated, 4 pages written")
    expect_line(1, 2, "--undo pump-1", "pump-1: restored, 4 pages written")
    undone = read_file_bytes("state/pump-1.undone") else panic("an undo sets it aside")
    write_file("state/pump-1.bin", undone)
    remove_file("state/pump-1.undone")

    expect_line(1, 2, "pump-1", "pump-1: updated, 4 pages written")
    expect Peers.images.get("pump-1") == after_push
    expect state_files() == ["pump-1.bak"]
    expect read_file_bytes("state/pump-1.bak")?.size == 32
  })
}

test "a backup or an undone file doesn't stop a run that spells its id another way" with scenarios {
  with_pumps(() => {
    backup = hex("01000000 47474747 52525252 43434343 0000000000000000 0000000000000001")
    write_file("state/pump-1.bak", backup)
    write_file("state/pump-1.undone", backup + "undo".bytes)
    expect run_command(no_gateway(1, 2, "--undo PUMP-1")) == CommandResult {
      exit_code: 1,
      stdout: "PUMP-1: FAILED: {cannot_connect}\n0 restored, 0 with nothing to undo, 1 failed\n",
    }
  })
}

test "overlapping settings, one marker for both layouts or a repeated id stops the run"
    with scenarios {
  with_pumps(() => {
    write_file("v4.json", pump_layout("02", gain_at: 7, rate_at: 4))
    for (to, ids, word) in [
      (4, "pump-1", "overlap"),
      (1, "pump-1", "different"),
      (2, "pump-1 pump-2 PUMP-1", "twice"),
    ] {
      result = run_command(no_gateway(1, to, ids))
      expect result.exit_code == 2 and result.stdout == "" and result.stderr.contains(word)
    }
  })
}

const first_write_refused = "pump-1: FAILED: page 1 wasn't acknowledged (answered 403), "
  + "after 0 of 4 were; run again to finish"

test "a change is kept after a push or an undo that wrote nothing" with scenarios {
  with_pumps(() => {
    Peers.images["pump-1"] = hex("01000000 00000001 00000000 cccccccc")
    Peers.refused_page = 1
    expect_line(1, 2, "pump-1", first_write_refused)
    expect state_files().is_empty()

    Peers.images["pump-1"] = hex("01000000 00000000 00000000 cccccccc")
    Peers.calls.clear()
    expect_line(1, 2, "pump-1", "pump-1: updated, 2 pages written")
    expect Peers.writes() == [("pump-1", 3), ("pump-1", 0)]
    expect Peers.images.get("pump-1") == hex("02000000 00000000 00000000 00000001")

    Peers.refused_page = 3
    expect_line(
      1,
      2,
      "--undo pump-1",
      "pump-1: FAILED: page 3 wasn't acknowledged (answered 403), after 0 of 2 were; "
        + "run again to finish",
    )
    expect state_files() == ["pump-1.bak"]

    Peers.images["pump-1"] = hex("02000000 00000000 00000000 00000002")
    expect_line(1, 2, "pump-1", "pump-1: already up to date")
  })
}

test "whatever fails in a run that's refused, the next ones lose nothing" with scenarios {
  set_time_limit(120s)
  command = each("pump-1", "--undo pump-1")
  with_pumps(() => {
    if command != "pump-1" {
      expect_line(1, 2, "pump-1", "pump-1: updated, 4 pages written")
    }

    Peers.refused_page = 1
    _ = simulate(() => run_command(pump_command(1, 2, command)))

    Peers.refused_page = none
    expect run_command(pump_command(1, 2, "pump-1")).exit_code == 0
    expect Peers.images.get("pump-1") == after_push
    expect_line(1, 2, "--undo pump-1", "pump-1: restored, 4 pages written")
    expect Peers.images.get("pump-1") == before_push
  })
}

test "a pump is done even if its original can't be set aside, with a message" with scenarios {
  (command, extension) = each(("pump-1", "bak"), ("--undo pump-1", "undone"))
  with_pumps(() => {
    if command != "pump-1" {
      expect_line(1, 2, "pump-1", "pump-1: updated, 4 pages written")
    }

    write_file("state/pump-1.{extension}/in-the-way", "")
    result = run_command(pump_command(1, 2, command))
    expect result.exit_code == 0 and result.stderr.starts_with("can't set aside a saved original: ")
    expect state_files().has("pump-1.bin")
  })
}
