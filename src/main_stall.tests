// These tests run the real main on a simulated machine, with calls that get no answer for a while.
import server/scenarios { CommandResult, Peers, read_file_bytes, run_command }
import ./helpers { busiest_second }
import ./pumps { Pumps, Stall, StallMs, after_push, before_push, pump_command, with_pumps }

with Peers = Pumps {}

// Pushes pump-1 and those after it, from v1 to v2.
fn push_pumps(count: Int, limit: Int, parallel: Int = 8) -> CommandResult {
  ids = List.filled_by(count, index => "pump-{index + 1}")
  for id in ids { Peers.images[id] = before_push }
  run_command(pump_command(1, 2, "--parallel {parallel} {ids.join(" ")}", rate: limit))
}

test "a gateway that stalls gets no more than its limit" with scenarios {
  (ms, count, limit): (StallMs, Int, Int) = each((35_000, 40, 20), (13_000, 40, 20), (13_000, 2, 2))
  with_pumps(() => {
    Peers.stalls = [Stall { write_count: 0, ms }]
    expect push_pumps(count, limit).stdout
      .ends_with("\n{count} updated, 0 already up to date, 0 failed\n")
    expect Peers.images.values() == List.filled(count, copy after_push)
    expect busiest_second(Peers.write_times()) <= limit
  })
}

type Few = Int where 1 <= it <= 5

test "no stalls take a gateway over its limit" (
  stalls: [Stall; 2],
  hang_up_ms: StallMs?,
  count: Few,
  limit: Few,
) with scenarios {
  with_pumps(() => {
    Peers.stalls = [stalls[0], stalls[1]]
    Peers.hang_up_ms = hang_up_ms
    result = push_pumps(count, limit)
    expect busiest_second(Peers.write_times()) <= limit

    // A call's five tries last for 50 seconds, unless the gateway cuts them short.
    if hang_up_ms is none and stalls.sum(stall => stall.ms) <= 45_000 {
      expect result.exit_code == 0
      expect Peers.images.values() == List.filled(count, copy after_push)
    }
  })
}

test "a silent device doesn't make the others fail" with scenarios {
  with_pumps(() => {
    Peers.silent_ids = ["pump-1"]
    result = push_pumps(3, limit: 1)
    expect result.exit_code == 1
    expect result.stdout.lines().sorted() == [
      "2 updated, 0 already up to date, 1 failed",
      "pump-1: FAILED: page 1 wasn't acknowledged (no response in time), after 0 of 4 were; "
        + "run again to finish",
      "pump-2: updated, 4 pages written",
      "pump-3: updated, 4 pages written",
    ]

    expect read_file_bytes("state/pump-1.bin") is some(saved) and saved.starts_with(before_push)
  })
}

test "however many devices are silent, only they fail, and the run ends" (
  is_silent: [Bool; 8],
  limit: Few,
  parallel: Few?,
) with scenarios {
  with_pumps(() => {
    for index, is_one in is_silent {
      if is_one { Peers.silent_ids.push("pump-{index + 1}") }
    }

    failed = Peers.silent_ids.size
    expect push_pumps(8, limit, parallel else 8).stdout
      .ends_with("\n{8 - failed} updated, 0 already up to date, {failed} failed\n")
    expect busiest_second(Peers.write_times()) <= limit
  })
}
