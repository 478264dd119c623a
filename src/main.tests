// These tests run the real main on a simulated machine, against a fake gateway.
import server/scenarios {
  CommandResult, FakeResponse, PeerRequest, Peers, peer_address, read_file, run_command,
  start_command, write_file,
}
import ./helpers { busiest_second, image_v1, image_v2, layout_v1, layout_v2 }

const rate = 2
const marker_page = 1

// What the two devices in the old layout have to end up with.
const targets = Map.of_pairs([("a", image_v2), ("b", "34..v2.Mbbbb12..")])

// It checks the rules on every write.
shared type Fleet {
  images: Map<Text, Text> = Map.of_pairs([
    ("a", image_v1),
    ("b", "12..v1..bbbb34.."),
    ("current", image_v2),
    ("ancient", "....v0.........."),
    ("short", "....v1.."),
  ]),
  write_times: List<Int> = [],
}

Fleet is Peers {
  fn respond(edit self, request: PeerRequest) -> FakeResponse {
    match request.route {
      ["GET", "devices", id, "image"] if @images.get(id) is some(image) => {
        FakeResponse { body: image }
      }
      ["PUT", "devices", id, "pages", number] if number.to_int() is some(index) => {
        target = targets.get(id) else panic("only a device in the old layout is written to")
        (start, end) = (index * 4, index * 4 + 4)
        expect request.body == target[start..end]

        image = @images.get(id) else panic("each target has a device")
        written = "{image[..start]}{request.body}{image[end..]}"
        if index == marker_page { expect written == target }
        @images[id] = written
        @write_times.push(request.at.ms())
        FakeResponse { status: 204 }
      }
      else => FakeResponse { status: 404 }
    }
  }
}

with Peers = Fleet {}

fn with_fleet(story: fn()) {
  _ = peer_address("gateway")
  scenarios.run(
    main,
    autostart: false,
    files: [("v1.json", layout_v1), ("v2.json", layout_v2)],
    story,
  )
}

fn command(rest: Str) -> Text {
  "--gateway {peer_address("gateway")} --rate {rate} --from v1.json --to v2.json --state state {rest}"
}

fn is_converted() -> Bool { targets.all((id, target) => Peers.images.get(id) == target) }

test "a fleet is converted within the limit, and a second run writes nothing" with scenarios {
  with_fleet(() => {
    expect run_command(command("a b")) == CommandResult {
      stdout: """
        a: updated, 3 pages written
        b: updated, 3 pages written
        2 updated, 0 already up to date, 0 failed

        """,
    }

    expect is_converted()
    expect busiest_second(Peers.write_times) == rate
    expect read_file("state/a.bin") is none

    expect run_command(command("a b")).stdout
      .ends_with("0 updated, 2 already up to date, 0 failed\n")
    expect Peers.write_times.size == 6
  })
}

test "each device gets a line, and one that fails doesn't stop the rest" with scenarios {
  with_fleet(() => {
    expect run_command(command("--parallel 1 gone ancient short current a")) == CommandResult {
      exit_code: 1,
      stdout: """
        gone: FAILED: can't read its image (answered 404)
        ancient: FAILED: its marker is 7630, which is neither layout's
        short: FAILED: its image has 8 bytes, not 16
        current: already up to date
        a: updated, 3 pages written
        1 updated, 1 already up to date, 3 failed

        """,
    }
  })
}

fn expect_refused(arguments: Str, message: Str) {
  result = run_command(arguments)
  expect result.exit_code == 2 and result.stdout == ""
  expect result.stderr.lines()[0] == "layout-push: {message}"
  expect Peers.write_times.is_empty()
}

test "a mistake in the options stops the run before it starts" with scenarios {
  with_fleet(() => {
    expect_refused(command(""), "DEVICE: name at least one (see --help)")
    expect_refused(command("a b A"), "DEVICE: one is named twice (see --help)")
    expect_refused(
      command("a ../b"),
      "DEVICE: must be a letter or digit, then those or ._:- (see --help)",
    )
    expect_refused(
      command("a").replace("--rate 2", "--rate 0"),
      "--rate must be 1 to 2147483647 (see --help)",
    )
    expect_refused(command("a").replace("http", "ftp"), "--gateway must be an http or https URL")
  })
}

test "so does a mistake in a layout" with scenarios {
  with_fleet(() => {
    expect_refused(command("a").replace("v2.json", "v3.json"), `"v3.json": no such file or folder`)

    write_file("v2.json", layout_v2.replace(`"offset": 12`, `"offset": 11`))
    expect_refused(command("a"), `"v2.json": settings name and gain overlap`)

    write_file("v2.json", layout_v2.replace("gain", "boost"))
    expect_refused(command("a"), "setting gain is missing from the new layout")
  })
}

test "the devices are finished even if nobody reads the summary" with scenarios {
  with_fleet(() => {
    process = start_command(command("current a b"))
    process.close_output()
    expect process.wait_for_exit(1m) == 3
    expect is_converted()
  })
}
