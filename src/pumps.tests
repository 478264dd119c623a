// The fake gateway, pumps and layouts of every test that runs the real main.
import codec
import server/scenarios {
  FakeResponse, PeerRequest, Peers, main_host, peer_address, read_file_bytes, run_command,
  write_file,
}
import ./helpers { make_state_folder, pump_layout }
import ./main

// A gateway that ignores case, and answers at any peer's address. It's sound until a test gives it
// one of these faults.
pub shared type Pumps {
  pub images: Map<Text, List<u8>> = Map.of_pairs([("pump-1", before_push)]),
  pub calls: List<Call> = [],
  pub targets: Map<Text, List<u8>>? = none,  // If there are any, each write is checked by them.

  // Faults of the gateway
  pub refusals: List<FakeResponse> = [],  // The next writes get these, and aren't stored.
  pub refused_page: Int? = none,          // Writes to it get a 403.
  pub stores_refused_page: Bool = false,
  pub lost_answer: LostAnswer? = none,
  pub v2_answer: FakeResponse? = none,  // It's what any read of a pump with the marker 02 gets.
  pub stalls: List<Stall> = [],
  pub hang_up_ms: StallMs? = none,  // A call that waits this long has its connection closed.
  pub stalled_until_ms: Int = 0,

  // Faults of the pumps
  pub silent_ids: List<Text> = [],  // Calls for them are ignored, after their first.
  pub drops: List<Int> = [],  // Each is a page whose next write is acknowledged, but not kept.
  pub erasure: Erasure? = none,
}

// One that the gateway carried out, and when. A read has no page.
pub data Call { id: Text, page: Int?, at_ms: Int }

// Writes to this page are stored, and then get this status. With 0, their connection is closed.
pub data LostAnswer { page: Int, status: Int }

// Once this many writes have come, the next begins a stall. The calls that come during it are
// handled at its end, all at once, even if their connection has closed.
pub data Stall { write_count: WriteCount, ms: StallMs }
pub type WriteCount = Int where 0 <= it <= 16
pub type StallMs = Int where 0 <= it <= 45_000

// Storing page `cause` also fills page `victim` with this byte.
pub data Erasure { cause: Int, victim: Int, byte: u8 = 0xff }

pub Pumps is Peers {
  fn respond(edit self, request: PeerRequest) -> FakeResponse {
    (id, page): (Str, Int?) = match request.route {
      ["GET", "devices", name, "image"] => (name, none)
      ["PUT", "devices", name, "pages", number] if number.to_int() is some(index) => (name, index)
      else => return FakeResponse { status: 404 }
    }

    if @silent_ids.has(id) and @calls.any(call => call.id == id) {
      return FakeResponse { status: 0, delay_ms: 3_600_000 }
    }

    now_ms = request.at.ms()
    for stall in @stalls {
      if page is not none and stall.write_count == @written_pages().size {
        @stalled_until_ms = max(@stalled_until_ms, now_ms + stall.ms)
      }
    }

    delay_ms = max(@stalled_until_ms - now_ms, 0)
    call = Call { id: id.lower_ascii(), page, at_ms: now_ms + delay_ms }
    response = @handle(call, request.binary_body else request.body.bytes)
    if @hang_up_ms is some(ms) and ms < delay_ms { return FakeResponse { status: 0, delay_ms: ms } }
    FakeResponse { ..response, delay_ms }
  }
}

fn Pumps.handle(edit self, call: Call, bytes: [u8]) -> FakeResponse {
  @calls.push(call)
  image = @images.get(call.id) else return FakeResponse { status: 404 }
  page = call.page else {
    if image[0] == 2 and @v2_answer is some(answer) { return answer }
    return FakeResponse { binary_body: image }
  }

  if not @refusals.is_empty() { return @refusals.remove(0) }
  if page == @refused_page {
    if @stores_refused_page { @store(call.id, page, bytes) }
    return FakeResponse { status: 403 }
  }

  if @drops.find(page) is some(at) { _ = @drops.remove(at) } else { @store(call.id, page, bytes) }
  if @lost_answer is some(lost) and lost.page == page {
    return FakeResponse { status: lost.status }
  }

  FakeResponse { status: 204 }
}

fn Pumps.store(edit self, id: Str, page: Int, bytes: [u8]) {
  edit image = @images.get(id) else panic("a pump that's written to has an image")
  (start, end) = (page * 4, min(page * 4 + 4, image.size))
  image[start..end].copy_from(bytes)

  if @targets is some(targets) {
    target = targets.get(id) else panic("only a pump that has a target is written to")
    expect bytes == target[start..end]
    if page == marker_page { expect image == target }
  }

  if @erasure is some(Erasure { cause, victim, byte }) and cause == page {
    image[victim * 4..victim * 4 + 4].fill(byte)
  }
}

const marker_page = 0

pub fn Pumps.call_names(self) -> List<Text> {
  @calls.map(call => if call.page is some(page) { "write {page}" } else { "read" })
}

// Returns the id and page of each write.
pub fn Pumps.writes(self) -> List<(Text, Int)> {
  @calls.filter_map(call => (copy call.id, try call.page))
}

pub fn Pumps.written_pages(self) -> List<Int> { @calls.filter_map(call => call.page) }

pub fn Pumps.write_times(self) -> List<Int> {
  @calls.filter(call => call.page is not none).map(call => call.at_ms)
}

pub fn hex(pages: Str) -> List<u8> {
  codec.from_hex(pages.replace(" ", "")) else panic("it's hex")
}

pub const before_push = hex("01000000 aaaaaaaa bbbbbbbb cccccccc")
pub const after_push = hex("02000000 bbbbbbbb aaaaaaaa 00000001")

pub fn with_mode(layout: Str) -> Text {
  mode = "\"mode\": \{\"offset\": 12, \"size\": 4, \"default\": \"00000001\"}"
  layout.replace(`"gain":`, "{mode}, \"gain\":")
}

// v2 swaps gain and rate, and adds mode. v3 swaps them back.
pub fn with_pumps(story: fn()) {
  _ = peer_address("gateway")
  scenarios.run(main.main, autostart: false, () => {
    write_file("v1.json", pump_layout("01", gain_at: 4, rate_at: 8))
    write_file("v2.json", with_mode(pump_layout("02", gain_at: 8, rate_at: 4)))
    write_file("v3.json", with_mode(pump_layout("03", gain_at: 4, rate_at: 8)))
    make_state_folder()
    story()
  })
}

pub fn state_files() -> List<Text> {
  main_host()
    .edit_disk(disk => disk.files.keys())
    .filter_map(path => copy try path.strip_prefix("state/"))
    .sorted()
}

// Returns the image in one of pump-1's files.
pub fn image_in_file(extension: Str) -> List<u8>? {
  copy (try read_file_bytes("state/pump-1.{extension}"))[..16]
}

pub fn pump_command(from: Int, to: Int, rest: Str, rate: Int = 20, site: Str = "gateway") -> Text {
  "--gateway {peer_address(site)} --rate {rate} --from v{from}.json --to v{to}.json "
    + "--state state {rest}"
}

// The same command, with an address where nothing is listening.
pub fn no_gateway(from: Int, to: Int, rest: Str) -> Text {
  pump_command(from, to, rest).replace(peer_address("gateway"), "http://127.0.0.1:1")
}

pub const cannot_connect =
  "can't read its image (not sent, because the connection failed: connection refused)"

// Runs a command on one device, and checks its line and exit code.
pub fn expect_line(from: Int, to: Int, rest: Str, line: Str) {
  result = run_command(pump_command(from, to, rest))
  expect result.stdout.lines()[0] == line and result.stderr == ""
  expect result.exit_code == if line.contains("FAILED") { 1 } else { 0 }
}
