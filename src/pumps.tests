// The pumps and layouts of the tickets' cases, for tests that run the real main.
import codec
import server/scenarios {
  FakeResponse, PeerRequest, Peers, main_host, peer_address, run_command, write_file,
}
import ./helpers { make_state_folder, pump_layout }
import ./main

// A gateway that ignores case, and whose images needn't be text.
pub shared type Pumps {
  pub images: Map<Text, List<u8>> = Map.of_pairs([("pump-1", before_push)]),
  pub writes: List<(Text, Int)> = [],  // the id and page of each one that came
  pub calls: List<Text> = [],          // each one that came, as "read" or "write 2"
  pub refused_page: Int? = none,       // Writes to it get a 403.
  pub stores_refused_page: Bool = false,
  pub drops: List<Int> = [],     // Each is a page whose next write is acknowledged, but not kept.
  pub refusals: List<u16> = [],  // The next writes get these statuses, and aren't stored.
  pub erasure: Erasure? = none,
  pub v2_answer: FakeResponse? = none,  // It's what any read of a pump with the marker 02 gets.
}

// Storing page `cause` also fills page `victim` with this byte.
pub data Erasure { cause: Int, victim: Int, byte: u8 = 0xff }

pub Pumps is Peers {
  fn respond(edit self, request: PeerRequest) -> FakeResponse {
    id = request.route[2].lower_ascii()
    edit image = @images.get(id) else return FakeResponse { status: 404 }
    ["PUT", _, _, "pages", number] = request.route else {
      @calls.push("read")
      if image[0] == 2 and @v2_answer is some(answer) { return answer }
      return FakeResponse { binary_body: image }
    }

    index = number.to_int() else panic("a page has a number")
    @calls.push("write {index}")
    @writes.push((id, index))
    if not @refusals.is_empty() { return FakeResponse { status: @refusals.remove(0) } }
    if index != @refused_page and @drops.find(index) is some(at) {
      _ = @drops.remove(at)
    } else if index != @refused_page or @stores_refused_page {
      end = min(index * 4 + 4, image.size)
      image[index * 4..end].copy_from(request.binary_body else request.body.bytes)
      if @erasure is some(Erasure { cause, victim, byte }) and cause == index {
        image[victim * 4..victim * 4 + 4].fill(byte)
      }
    }

    FakeResponse { status: if index == @refused_page { 403 } else { 204 } }
  }
}

pub fn Pumps.written_pages(self) -> List<Int> { @writes.map(write => write.1) }

pub fn hex(pages: Str) -> List<u8> {
  codec.from_hex(pages.replace(" ", "")) else panic("it's hex")
}

pub const before_push = hex("01000000 aaaaaaaa bbbbbbbb cccccccc")
pub const after_push = hex("02000000 bbbbbbbb aaaaaaaa 00000001")

pub fn with_mode(layout: Str) -> Text {
  mode = "\"mode\": \{\"offset\": 12, \"size\": 4, \"default\": \"00000001\"}"
  layout.replace(`"gain":`, "{mode}, \"gain\":")
}

pub fn with_pumps(story: fn()) {
  _ = peer_address("gateway")
  scenarios.run(main.main, autostart: false, () => {
    write_file("v1.json", pump_layout("01", gain_at: 4, rate_at: 8))
    write_file("v2.json", with_mode(pump_layout("02", gain_at: 8, rate_at: 4)))
    write_file("v3.json", with_mode(pump_layout("03", gain_at: 4, rate_at: 8)))
    make_state_folder()
    story()
  })
}

pub fn state_files() -> List<Text> {
  main_host()
    .edit_disk(disk => disk.files.keys())
    .filter_map(path => copy try path.strip_prefix("state/"))
    .sorted()
}

pub fn pump_command(from: Int, to: Int, rest: Str) -> Text {
  "--gateway {peer_address("gateway")} --rate 20 --from v{from}.json --to v{to}.json "
    + "--state state {rest}"
}

// The same command, with an address where nothing is listening.
pub fn no_gateway(from: Int, to: Int, rest: Str) -> Text {
  pump_command(from, to, rest).replace(peer_address("gateway"), "http://127.0.0.1:1")
}

pub const cannot_connect =
  "can't read its image (not sent, because the connection failed: connection refused)"

// Runs a command on one device, and checks its line and exit code.
pub fn expect_line(from: Int, to: Int, rest: Str, line: Str) {
  result = run_command(pump_command(from, to, rest))
  expect result.stdout.lines()[0] == line and result.stderr == ""
  expect result.exit_code == if line.contains("FAILED") { 1 } else { 0 }
}
