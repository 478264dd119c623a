// These tests run the real main with --verify, on a simulated machine.
import server/scenarios {
  CommandResult, FakeResponse, Peers, checkpoint, read_file_bytes, run_command, write_file,
}
import ./helpers { busiest_second, pump_layout }
import ./pumps {
  Erasure, Pumps, after_push, before_push, cannot_connect, expect_line, hex, no_gateway,
  pump_command, state_files, with_mode, with_pumps,
}

with Peers = Pumps {}

fn run_verified(rest: Str) -> CommandResult {
  run_command(pump_command(1, 2, "--verify --parallel 1 {rest}"))
}

fn failed_push(reason: Str) -> CommandResult {
  CommandResult {
    exit_code: 1,
    stdout: "pump-1: FAILED: {reason}\n0 updated, 0 already up to date, 1 failed\n",
  }
}

test "a run has the same checks and totals with --verify" with scenarios {
  with_pumps(() => {
    expect run_command(no_gateway(1, 2, "--verify pump-1")) == failed_push(cannot_connect)
    expect run_command(no_gateway(1, 2, "--verify --undo pump-1")) == CommandResult {
      exit_code: 1,
      stdout: "pump-1: FAILED: {cannot_connect}\n0 restored, 0 with nothing to undo, 1 failed\n",
    }

    nameless = run_command(no_gateway(1, 2, "--verify"))
    expect nameless.exit_code == 2 and nameless.stdout == "" and nameless.stderr.contains("DEVICE")

    swapped = run_command(no_gateway(2, 1, "--verify pump-1"))
    expect swapped.exit_code == 2 and swapped.stdout == "" and swapped.stderr.contains("mode")
  })
}

test "a sound pump is verified, and one that gets no write keeps its line" with scenarios {
  with_pumps(() => {
    Peers.images["pump-2"] = after_push
    calls = checkpoint()
    expect run_verified("pump-1 pump-2") == CommandResult {
      stdout: """
        pump-1: updated, 4 pages written, verified
        pump-2: already up to date
        1 updated, 1 already up to date, 0 failed

        """,
    }

    expect Peers.writes() == [("pump-1", 1), ("pump-1", 2), ("pump-1", 3), ("pump-1", 0)]
    expect Peers.images.get("pump-1") == after_push
    expect calls.outgoing_calls("GET").count(call => call.contains("pump-2")) == 1

    expect_line(1, 2, "--verify --undo pump-1", "pump-1: restored, 4 pages written, verified")
    expect Peers.images.get("pump-1") == before_push
    expect_line(1, 2, "--verify --undo pump-1", "pump-1: nothing to undo, its marker is 01")
  })
}

fn short_layout(marker: Str, gain_at: Int, rate_at: Int) -> Text {
  pump_layout(marker, gain_at, rate_at)
    .replace(`"image_size": 16`, `"image_size": 10`)
    .replace(`"offset": 0, "value"`, `"offset": 9, "value"`)
}

test "a pump whose marker is in a short last page is verified and undone" with scenarios {
  with_pumps(() => {
    write_file("v1.json", short_layout("01", gain_at: 0, rate_at: 4))
    write_file("v2.json", short_layout("02", gain_at: 4, rate_at: 0))
    original = hex("aaaaaaaa bbbbbbbb cc01")
    backup = original + hex("0000000000000009 0000000000000001")
    Peers.images["pump-1"] = original

    expect_line(1, 2, "--verify pump-1", "pump-1: updated, 3 pages written, verified")
    expect Peers.call_names() == ["read", "write 0", "write 1", "read", "write 2", "read"]
    expect Peers.images.get("pump-1") == hex("bbbbbbbb aaaaaaaa cc02")
    expect read_file_bytes("state/pump-1.bak") == backup

    Peers.calls.clear()
    expect_line(1, 2, "--undo pump-1", "pump-1: restored, 3 pages written")
    expect Peers.call_names() == ["read", "write 0", "write 1", "write 2"]
    expect Peers.images.get("pump-1") == original
    expect state_files() == ["pump-1.undone"]
    expect read_file_bytes("state/pump-1.undone") == backup + "undo".bytes
  })
}

test "a page that's kept on its third write is verified" with scenarios {
  with_pumps(() => {
    Peers.drops = [0, 0]
    expect_line(1, 2, "--verify --parallel 1 pump-1", "pump-1: updated, 4 pages written, verified")
    expect Peers.written_pages() == [1, 2, 3, 0, 0, 0]
    expect Peers.images.get("pump-1") == after_push
  })
}

test "a page that's never kept fails the pump, which can then be undone" with scenarios {
  with_pumps(() => {
    Peers.drops = List.filled(99, 0)
    expect run_verified("pump-1") == failed_push("page 0 didn't keep its bytes")
    expect Peers.written_pages() == [1, 2, 3, 0, 0, 0]

    expect_line(1, 2, "--verify --undo pump-1", "pump-1: restored, 3 pages written, verified")
    expect Peers.images.get("pump-1") == before_push
  })
}

test "a pump that drops a setting is never called up to date afterward" with scenarios {
  with_pumps(() => {
    Peers.drops = List.filled(99, 2)
    for _ in 0..2 {
      expect run_verified("pump-1") == failed_push("page 2 didn't keep its bytes")
    }

    expect Peers.written_pages() == [1, 2, 3, 2, 2, 2, 2, 2]

    expect_line(1, 2, "--verify --undo pump-1", "pump-1: restored, 2 pages written, verified")
    expect Peers.images.get("pump-1") == before_push
  })
}

test "a pump that can't be read back fails, with a read's usual tries" with scenarios {
  (answer, reason, try_count) = each(
    (FakeResponse { status: 403 }, "answered 403", 1),
    (FakeResponse { status: 500 }, "answered 500", 5),
    (FakeResponse { binary_body: after_push[..12] }, "its image has 12 bytes, not 16", 1),
    (FakeResponse { binary_body: after_push + [0] }, "its image has 17 bytes, not 16", 1),
  )

  with_pumps(() => {
    Peers.v2_answer = answer
    calls = checkpoint()
    expect run_verified("pump-1") == failed_push("can't verify it ({reason})")
    expect Peers.written_pages() == [1, 2, 3, 0]
    expect calls.outgoing_calls("GET").size == 2 + try_count

    Peers.v2_answer = none
    expect_line(1, 2, "--verify pump-1", "pump-1: already up to date")
    expect_line(1, 2, "--verify --undo pump-1", "pump-1: restored, 4 pages written, verified")
  })
}

test "a push with --verify never began if its first write is refused" with scenarios {
  with_pumps(() => {
    Peers.refusals = [FakeResponse { status: 429 }, FakeResponse { status: 403 }]
    calls = checkpoint()
    expect run_verified("pump-1").stdout.lines()[0]
      == "pump-1: FAILED: page 1 wasn't acknowledged (answered 403), after 0 of 4 were; "
        + "run again to finish"
    expect calls.outgoing_calls("GET").size == 2
    expect state_files().is_empty()
  })
}

test "a pump fails if writing one page erases another that isn't written" with scenarios {
  with_pumps(() => {
    write_file("v1.json", with_mode(pump_layout("01", gain_at: 4, rate_at: 8)))
    expect_line(1, 2, "pump-1", "pump-1: updated, 3 pages written")
    expect Peers.images.get("pump-1") == hex("02000000 bbbbbbbb aaaaaaaa cccccccc")

    Peers.calls.clear()
    Peers.erasure = Erasure { cause: 2, victim: 3 }
    expect_line(
      1,
      2,
      "--undo --verify pump-1",
      "pump-1: FAILED: page 3 changed, though it wasn't written",
    )
    expect Peers.written_pages() == [1, 2]
    expect state_files() == ["pump-1.bin"]
  })
}

test "whatever fails, a verified pump is right, and running again finishes it" with scenarios {
  set_time_limit(120s)
  (command, target) = each(("pump-1", after_push), ("--undo pump-1", before_push))
  with_pumps(() => {
    if target == before_push { expect run_verified("pump-1").exit_code == 0 }
    Peers.drops = [2, 0]
    if simulate(() => run_verified(command)).stdout.contains("verified") {
      expect Peers.images.get("pump-1") == target
    }

    expect run_verified(command).exit_code == 0
    expect Peers.images.get("pump-1") == target
  })
}

test "pumps that are verified together share the limit, resent pages included" with scenarios {
  with_pumps(() => {
    ids = List.filled_by(12, index => "pump-{index}")
    for id in ids { Peers.images[id] = before_push }
    Peers.drops = [0, 0, 1, 1, 2, 2, 3, 3]

    calls = checkpoint()
    result = run_command(pump_command(1, 2, "--verify {ids.join(" ")}"))
    expect result.stdout.count("updated, 4 pages written, verified") == 12
    expect Peers.images.values() == List.filled(12, copy after_push)
    expect Peers.writes().size == 12 * 4 + 8
    expect busiest_second(calls.outgoing_calls("PUT").map(call => call.at)) == 20
  })
}
