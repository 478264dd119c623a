// These tests run the real main on a simulated machine, against a fake gateway.
import system { FakeStdout }
import tasks
import server/scenarios {
  CommandResult, FakeResponse, PeerRequest, Peers, checkpoint, peer_address, set_peer, read_file,
  read_file_bytes, run_command, start_command, wait, write_file,
}
import ./helpers {
  busiest_second, disk_with_state_folder, image_v1, image_v2, layout_v1, layout_v2, pump_layout,
  v1_to_v2,
}
import ./pumps {
  LostAnswer, Pumps, after_push, before_push, cannot_connect, expect_line, hex, no_gateway,
  pump_command, with_pumps,
}

with Peers = Pumps {}

const rate = 2

// What the two pumps in the old layout have to end up with.
const targets: Map<Text, List<u8>> =
  Map.of_pairs([("a", after_push), ("b", hex("02000000 34343434 12121212 00000001"))])

// The image, and then its marker's offset and size.
const original_of_a = before_push + hex("0000000000000000 0000000000000001")

// The gateway checks each write's bytes, and that the marker page is last.
fn with_fleet(story: fn()) {
  with_pumps(() => {
    Peers.targets = targets
    Peers.images = Map.of_pairs([
      ("a", before_push),
      ("b", hex("01000000 12121212 34343434 56565656")),
      ("current", after_push),
      ("ancient", hex("00000000 aaaaaaaa bbbbbbbb cccccccc")),
      ("short", hex("01000000 aaaaaaaa")),
    ])

    story()
  })
}

fn command(rest: Str) -> Text { pump_command(1, 2, rest, rate) }

fn is_converted() -> Bool { targets.all((id, target) => Peers.images.get(id) == target) }

test "a fleet is converted within the limit, and a second run writes nothing" with scenarios {
  with_fleet(() => {
    expect run_command(command("a b")) == CommandResult {
      stdout: """
        a: updated, 4 pages written
        b: updated, 4 pages written
        2 updated, 0 already up to date, 0 failed

        """,
    }

    expect is_converted()
    expect busiest_second(Peers.write_times()) == rate
    expect read_file("state/a.bin") is none

    expect run_command(command("a b")).stdout
      .ends_with("0 updated, 2 already up to date, 0 failed\n")
    expect Peers.write_times().size == 8
  })
}

test "a marker may be longer than a byte, and share a later page with a setting" with scenarios {
  with_pumps(() => {
    write_file("v4.json", layout_v1)
    write_file("v5.json", layout_v2)
    Peers.images["a"] = image_v1.bytes
    expect_line(4, 5, "a", "a: updated, 3 pages written")
    expect Peers.written_pages() == [0, 3, 1]
    expect Peers.images.get("a") == copy image_v2.bytes
    expect read_file_bytes("state/a.bak")
      == concat([image_v1, hex("0000000000000004 0000000000000002")])

    Peers.images["a"] = image_v1.replace("v1", "v0").bytes
    expect_line(4, 5, "a", "a: FAILED: its marker is 7630, which is neither layout's")
  })
}

test "each device gets a line, and one that fails doesn't stop the rest" with scenarios {
  with_fleet(() => {
    expect run_command(command("--parallel 1 gone ancient short current a")) == CommandResult {
      exit_code: 1,
      stdout: """
        gone: FAILED: can't read its image (answered 404)
        ancient: FAILED: its marker is 00, which is neither layout's
        short: FAILED: its image has 8 bytes, not 16
        current: already up to date
        a: updated, 4 pages written
        1 updated, 1 already up to date, 3 failed

        """,
    }
  })
}

test "a device whose write is refused doesn't stop the rest" with scenarios {
  with_fleet(() => {
    Peers.refusals = [FakeResponse { status: 403 }]
    expect run_command(command("--parallel 1 a b")) == CommandResult {
      exit_code: 1,
      stdout: """
        a: FAILED: page 1 wasn't acknowledged (answered 403), after 0 of 4 were; run again to finish
        b: updated, 4 pages written
        1 updated, 0 already up to date, 1 failed

        """,
    }
  })
}

fn expect_refused(arguments: Str, message: Str) {
  result = run_command(arguments)
  expect result.exit_code == 2 and result.stdout == ""
  expect result.stderr.lines()[0] == "layout-push: {message}"
  expect Peers.write_times().is_empty()
}

test "a mistake in the options stops the run before it starts" with scenarios {
  with_fleet(() => {
    expect_refused(command(""), "DEVICE: name at least one (see --help)")
    expect_refused(command("a b A"), "DEVICE: one is named twice (see --help)")
    expect_refused(
      command("a ../b"),
      "DEVICE: must be a letter or digit, then those or ._:- (see --help)",
    )
    expect_refused(pump_command(1, 2, "a", rate: 0), "--rate must be 1 to 2147483647 (see --help)")
    expect_refused(command("a").replace("http", "ftp"), "--gateway must be an http or https URL")
  })
}

test "a mistake in a layout stops the run before it starts" with scenarios {
  with_fleet(() => {
    expect_refused(command("a").replace("v2.json", "v4.json"), `"v4.json": no such file or folder`)

    write_file("v2.json", pump_layout("02", gain_at: 7, rate_at: 4))
    expect_refused(command("a"), `"v2.json": settings gain and rate overlap`)

    write_file("v2.json", pump_layout("02", gain_at: 8, rate_at: 4).replace("gain", "boost"))
    expect_refused(command("a"), "setting gain is missing from the new layout")
  })
}

test is_device_id {
  "00:1B:a.b_c-d" => true
  ""              => false
  ".a"            => false
  "-a"            => false
  "a/b"           => false
  "a%2f"          => false
  "a b"           => false
  "aé"            => false
}

test "--parallel limits how many devices are partway at once" with scenarios {
  with_fleet(() => {
    process = start_command(command("--parallel 1 a b"))
    wait(1500ms)
    expect read_file_bytes("state/a.bin") == original_of_a
    expect read_file("state/b.bin") is none
    expect process.wait_for_exit(1m) == 0
  })
}

test "the devices are finished even if nobody reads the summary" with scenarios {
  with_fleet(() => {
    process = start_command(command("current a b"))
    process.close_output()
    expect process.wait_for_exit(1m) == 3
    expect is_converted()
  })
}

test "one lost line is reported, even if the later ones get through"
    with Fs, Disk, FileInfo, FileControl = disk_with_state_folder(),
      Stdout, Console = FakeStdout.new() {
  for _ in 0..2 { Gateway.read_image.answer_next(:image(image_v2.bytes)) }
  Stdout.write_unbuffered.answer_next(:failed(:full))
  job = Job { action: :push, verify: false }
  expect run_all(job, ["a", "b"], 1, v1_to_v2(), Originals.open("state")) == 3
  expect Stdout.out == "b: already up to date\n0 updated, 2 already up to date, 0 failed\n".bytes
}

test "a device whose acknowledgments are lost is reported, and finished later" with scenarios {
  with_fleet(() => {
    Peers.lost_answer = LostAnswer { page: 3, status: 504 }
    expect run_command(command("a")) == CommandResult {
      exit_code: 1,
      stdout: """
        a: FAILED: page 3 wasn't acknowledged (answered 504), after 2 of 4 were; run again to finish
        0 updated, 0 already up to date, 1 failed

        """,
    }

    expect Peers.images.get("a") == hex("01000000 bbbbbbbb aaaaaaaa 00000001")
    expect run_command(command("a")).stdout.starts_with("a: updated, 1 page written\n")
    expect Peers.images.get("a") == after_push
  })
}

test "a device that can't be resumed says why, and keeps its file" with scenarios {
  with_fleet(() => {
    Peers.lost_answer = LostAnswer { page: 3, status: 504 }
    expect run_command(command("a")).exit_code == 1

    write_file("v0.json", pump_layout("00", gain_at: 4, rate_at: 8))
    expect run_command(pump_command(0, 1, "a")).stdout.lines()[0]
      == "a: FAILED: a push to another layout is unfinished; finish that one first"

    Peers.images["a"] = hex("01000000 bbbbbbbb dddddddd 00000001")
    expect run_command(command("a")).stdout.lines()[0]
      == "a: FAILED: its image doesn't match the one saved by an unfinished push"
    expect read_file_bytes("state/a.bin") == original_of_a
  })
}

test "an unfinished push isn't missed because its device is spelled another way" with scenarios {
  with_fleet(() => {
    Peers.lost_answer = LostAnswer { page: 3, status: 504 }
    expect run_command(command("a")).exit_code == 1
    Peers.lost_answer = none
    Peers.calls.clear()

    expect_refused(
      command("b A"),
      "device A has an unfinished push or undo as a; finish it by that name",
    )
    expect run_command(command("b a")).exit_code == 0
    expect is_converted()
  })
}

test "ids are one device's only if they're the same but for case" with scenarios {
  (saved, other_case, runnable) = each(("pump-1", "PUMP-1", "pump-1"), ("a:1", "A:1", "a-1"))
  with_pumps(() => {
    write_file("state/{saved}.bin", before_push)
    expect run_command(no_gateway(1, 2, runnable)) == CommandResult {
      exit_code: 1,
      stdout: "{runnable}: FAILED: {cannot_connect}\n0 updated, 0 already up to date, 1 failed\n",
    }

    refused = run_command(no_gateway(1, 2, other_case))
    expect refused.exit_code == 2 and refused.stdout == "" and refused.stderr.contains(saved)
    expect read_file_bytes("state/{saved}.bin") == before_push
  })
}

test "whatever fails, no setting is lost and running again finishes the push" with scenarios {
  with_fleet(() => {
    calls = checkpoint()
    first = simulate(() => run_command(command("a b")))
    for id, target in targets {
      if first.stdout.contains("{id}: updated") { expect Peers.images.get(id) == target }
    }

    expect run_command(command("a b")).exit_code == 0
    expect is_converted()
    expect busiest_second(calls.outgoing_calls("PUT").map(call => call.at)) <= rate
  })
}

const busy = CommandResult {
  exit_code: 2,
  stderr: "layout-push: another run is using the --state folder\n",
}

test "a second run is refused while one is under way" with scenarios {
  with_fleet(() => {
    first = start_command(command("a"))
    wait(1500ms)
    expect run_command(command("b")) == busy
    expect first.wait_for_exit(1m) == 0
  })
}

test "two runs at once write each page once, within the limit" with scenarios {
  with_fleet(() => {
    results = simulate(only: [], () => tasks.map_index(2, _ => run_command(command("a b"))))

    // The slower one is refused, unless it's held up until the other has ended.
    nothing_to_do = "0 updated, 2 already up to date, 0 failed\n"
    expect results.count(result => result == busy or result.stdout.ends_with(nothing_to_do)) == 1
    expect is_converted()
    expect Peers.write_times().size == 8
    expect busiest_second(Peers.write_times()) <= rate
  })
}

test "a flaky gateway gets no more than its limit, and every device in the end" with scenarios {
  with_fleet(() => {
    calls = checkpoint()
    set_peer("gateway", :flaky(50))
    _ = simulate(only: [], () => run_command(command("a b")))

    set_peer("gateway", :ok)
    expect run_command(command("a b")).exit_code == 0
    expect is_converted()
    expect busiest_second(calls.outgoing_calls("PUT").map(call => call.at)) <= rate
  })
}

test "a wait that's asked of one device holds back the others" with scenarios {
  with_fleet(() => {
    Peers.refusals = [FakeResponse { status: 429, headers: [("retry-after", "30")] }]
    result = run_command(pump_command(1, 2, "a b", rate: 1))
    expect result.stderr == "the gateway asked for a wait of 30s\n"
    expect Peers.write_times()[1] - Peers.write_times()[0] >= 30_000
    expect is_converted()
  })
}
