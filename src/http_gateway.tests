// These tests push one device through a gateway that's scripted at the level of its sockets.
import client
import fake_net
import io
import test_peers { Step, with_peers }
import web { FakeHttp }
import ./allowance { WritesPerSecond }
import ./helpers { busiest_second, disk_with_state_folder, image_v1, v1_to_v2 }
import ./originals { Originals }
import ./pacing { Pace }
import ./problem { Problem }
import ./push

with fake_net, Fs, Disk, FileInfo, FileControl = disk_with_state_folder()

type Reply =
  | normal  // the image, or an acknowledgment
  | status(Int)
  | wait(status: Int, seconds: Int)
  | redirect(status: Int)
  | hang_up
  | silence
  | half_an_image
  | raw(Text, ending: Ending)

// What the gateway does once it has sent the bytes of a `raw` reply.
type Ending = close | reset | stall

fn Reply.steps(self, is_read: Bool) -> List<Step> {
  match self {
    :normal if is_read => [response("200 OK", "content-length: 16", image_v1)]
    :normal => [response("204 No Content", "server: test")]
    :status(status) =>
      test_peers.response_steps(0, status, "an error page that's longer than an image")
    :wait(status, seconds) => [
      response("{status} Wait", "retry-after: {seconds}\r\ncontent-length: 0"),
    ]
    :redirect(status) => [
      response("{status} Moved", "location: /devices/a/image\r\ncontent-length: 0"),
    ]
    :hang_up => [Step { action: :close }]
    :silence => []
    :half_an_image => [
      response("200 OK", "content-length: 16", image_v1[..8]),
      Step { action: :close },
    ]
    :raw(text, ending) => [test_peers.send(0, text)] + match ending {
      :close => [Step { action: :close }]
      :reset => [Step { after_ms: 5, action: :reset }]
      :stall => []
    }
  }
}

fn response(status: Str, headers: Str, body: Str = "") -> Step {
  test_peers.send(0, "HTTP/1.1 {status}\r\n{headers}\r\n\r\n{body}")
}

// `call` is a request's method, path and body.
data Heard { at_ms: Int, call: Text }
data Run { outcome: Text, heard: List<Heard> }

fn Run.calls(self) -> List<Text> { @heard.map(heard => heard.call) }

const read = "GET /devices/a/image"
const page_0 = "PUT /devices/a/pages/0 Rr.."
const page_3 = "PUT /devices/a/pages/3 Gg.."
const marker = "PUT /devices/a/pages/1 v2.M"

// The gateway gives these replies in order, and then normal ones.
fn run(replies: [Reply], rate: WritesPerSecond = 10) -> Run {
  var heard = List<Heard>()
  ran = with_peers(
    72h,
    [test_peers.Server { port: 80 }],
    [],
    (event, received) => {
      message = test_peers.read_http_message(edit received) else return []
      (call, _) = message.cut_text(" HTTP/1.1")
      (_, body) = message.cut_text("\r\n\r\n")
      reply = replies.get(heard.size) else Reply.normal
      heard.push(Heard { at_ms: event.at_ms, call: "{call} {body else ""}".trim() })
      reply.steps(is_read: call.starts_with("GET"))
    },
    () => push_over_http(rate),
  )

  Run { outcome: ran.result else "it never ended", heard }
}

fn describe(outcome: push.Outcome) -> Text {
  match outcome {
    :updated(sent) => "updated({sent.page_count})"
    :up_to_date => "up to date"
  }
}

fn push_over_http(rate: WritesPerSecond) -> Text {
  gateway = HttpGateway.new(web.site("http://127.0.0.1"), 16)
  with Http = client.new_pool(quiet: true), Pacing = Pace.new(rate) {
    with Gateway = gateway {
      describe(push.push("a", v1_to_v2(), Originals.open("state"))) catch e {
        match e {
          Problem(:unreadable(reason)) => "unreadable: {reason}"
          Problem(:unacknowledged(write) | :first_write_refused(write)) =>
            "page {write.page}: {write.reason}"
          Problem(:wrong_size(actual, _)) => "{actual} bytes"
          else => panic("no script here causes another failure")
        }
      }
    }
  }
}

test "a push reads the image and puts each changed page" {
  pushed = run([])
  expect pushed.calls() == [read, page_0, page_3, marker]
  expect pushed.outcome == "updated(3)"
}

test "a page whose acknowledgment is dropped is sent again before the marker" {
  pushed = run([:normal, :normal, each(Reply.hang_up, :silence, :status(504), :status(408))])
  expect pushed.calls() == [read, page_0, page_3, page_3, marker]
  expect pushed.outcome == "updated(3)"
}

test "a page whose acknowledgment breaks off is sent again before the marker" {
  broken = Reply.raw("HTTP/1.1 200 OK\r\ncontent-length: 9\r\n\r\nok", each(Ending.all))
  expect run([:normal, :normal, broken]).calls() == [read, page_0, page_3, page_3, marker]
}

test "the marker isn't sent if a page's acknowledgment never comes" {
  pushed = run([Reply.normal] + List.filled(5, Reply.silence))
  expect pushed.calls() == [read, page_0, page_0, page_0, page_0, page_0]
  expect pushed.outcome == "page 0: no response in time"
}

test "an answer is waited for for 10 seconds" {
  heard = run([:normal, :silence]).heard

  // The first retry comes up to 250 ms later, and the simulated network adds a little.
  expect 10_000 <= heard[2].at_ms - heard[1].at_ms < 10_260
}

test "a 503 that doesn't ask for a wait uses up a try" {
  expect run([Reply.normal] + List.filled(4, Reply.status(503))).outcome == "updated(3)"
  expect run([Reply.normal] + List.filled(5, Reply.status(503))).outcome == "page 0: answered 503"
}

test "a page that's refused or only queued isn't acknowledged, or sent again" {
  (status, second_reads) = each((202, 0), (302, 0), (400, 1), (404, 1))
  pushed = run([:normal, :status(status)])
  expect pushed.calls() == [read, page_0] + List.filled(second_reads, copy read)
  expect pushed.outcome == "page 0: answered {status}"
}

test "a push never began only if every try at its first write got a 4xx other than 408" {
  (replies, is_refused): (List<Reply>, Bool) = each(
    ([:status(403)], true),
    ([:status(499)], true),
    ([:status(429), :status(400)], true),
    (List.filled(20, Reply.wait(429, 1)), true),
    ([:raw("HTTP/1.1 403 No\r\ncontent-length: 9\r\n\r\nno", :reset)], true),
    ([:status(408), :status(403)], false),
    ([:status(500), :status(403)], false),
    ([:wait(503, 1), :status(403)], false),
    ([:hang_up, :status(403)], false),
    ([:silence, :status(429), :status(403)], false),
    ([:status(429), :status(202)], false),
    ([:redirect(307)], false),
    ([:normal, :status(403)], false),
  )

  calls = run([Reply.normal] + replies).calls()
  expect calls.count(call => call != read) == replies.size
  expect calls.count(call => call == read) == if is_refused { 2 } else { 1 }
  expect io.exists("state/a.bin") == not is_refused
}

// Following it would make a write that isn't counted, or take a read's 200 for an acknowledgment.
test "a redirect isn't followed" {
  status = each(301, 302, 303, 307, 308)
  pushed = run([:normal, :redirect(status)])
  expect pushed.calls() == [read, page_0]
  expect pushed.outcome == "page 0: answered {status}"
}

test "an image that breaks off is read again" {
  expect run([:half_an_image]).calls() == [read, read, page_0, page_3, marker]
}

test "an image that breaks off is read again even if the gateway gave no length" {
  half = Reply.raw("HTTP/1.0 200 OK\r\n\r\n{image_v1[..8]}", :close)
  expect run([half]).calls() == [read, read, page_0, page_3, marker]
}

test "an image is read again wherever it breaks off, however it's framed" {
  whole = each(
    "HTTP/1.1 200 OK\r\ncontent-length: 16\r\n\r\n{image_v1}",
    "HTTP/1.1 200 OK\r\ntransfer-encoding: chunked\r\n\r\n10\r\n{image_v1}\r\n0\r\n\r\n",
    "HTTP/1.0 200 OK\r\n\r\n{image_v1}",
  )

  (head, _) = whole.cut_text(image_v1)
  size = head.size + each(-8, 0, 1, 15)
  expect run([:raw(whole[..size], each(Ending.all))]).calls()
    == [read, read, page_0, page_3, marker]
  expect run([:raw(whole, :close)]).calls() == [read, page_0, page_3, marker]
}

test "an image that's short every time is reported as short" {
  pushed = run(List.filled(9, Reply.raw("HTTP/1.0 200 OK\r\n\r\n{image_v1[..8]}", :close)))
  expect pushed.calls() == List.filled(5, copy read)
  expect pushed.outcome == "8 bytes"
}

test "a device that the gateway doesn't know is reported" {
  pushed = run([:status(404)])
  expect pushed.calls() == [read]
  expect pushed.outcome == "unreadable: answered 404"
}

test "a call waits as long as the gateway asks, from a second to a day" {
  (reply, wait_ms) = each(
    (Reply.wait(429, 30), 30_000),
    (Reply.wait(503, 7), 7000),
    (Reply.wait(429, 0), 1000),
    (Reply.status(429), 1000),
    (Reply.wait(429, 100_000), 86_400_000),
  )

  pushed = run([reply, :normal, reply])
  expect pushed.calls() == [read, read, page_0, page_0, page_3, marker]

  // The simulated network adds a few milliseconds.
  expect wait_ms <= pushed.heard[1].at_ms - pushed.heard[0].at_ms < wait_ms + 10
  expect wait_ms <= pushed.heard[3].at_ms - pushed.heard[2].at_ms < wait_ms + 10
}

test "a request to wait is kept to even if its body breaks off" {
  reply = Reply.raw("HTTP/1.1 429 Wait\r\nretry-after: 30\r\ncontent-length: 9\r\n\r\nslow", :close)
  pushed = run([Reply.normal] + List.filled(5, reply))
  expect pushed.heard[2].at_ms - pushed.heard[1].at_ms >= 30_000
  expect pushed.outcome == "updated(3)"
}

// Returns the whole seconds from the end of `reply` to the next call, or none if there isn't one.
fn seconds_until_retry(earlier: [Reply], reply: Str, ending: Ending) -> Int? {
  pushed = run(earlier + [Reply.raw(reply, ending)])
  if pushed.calls() == [read, page_0, read] { return none }  // It only checked for a change.

  heard = pushed.heard
  (first, retry) = (heard[earlier.size], try heard.get(earlier.size + 1))

  // A stall ends 10 seconds after the call began, which is a little before the gateway heard it.
  ended_ms = first.at_ms + if ending is :stall { 9990 } else { 0 }
  (retry.at_ms - ended_ms) / 1000
}

test "a refusal means the same however its body ends" {
  (head, seconds): (Str, Int?) = each(
    ("429 Wait\r\nretry-after: 30", 30),
    ("503 Wait\r\nretry-after: 7", 7),
    ("429 Wait", 1),
    ("503 Busy", 0),
    ("408 Slow", 0),
    ("202 Queued", none),
    ("302 Moved", none),
    ("400 Bad", none),
    ("404 Missing", none),
  )

  rest =
    each("content-length: 9\r\n\r\nno", "transfer-encoding: chunked\r\n\r\n2\r\nno\r\n", "\r\nno")
  ending = each(Ending.all)
  earlier = List.filled(each(0, 1), Reply.normal)  // It answers the read, or the first write.
  expect seconds_until_retry(earlier, "HTTP/1.1 {head}\r\n{rest}", ending) == seconds
}

test "requests to wait don't use up the tries, but can't go on forever" {
  expect run([Reply.normal] + List.filled(19, Reply.wait(429, 1))).outcome == "updated(3)"
  expect run([Reply.normal] + List.filled(20, Reply.wait(429, 1))).outcome == "page 0: answered 429"
}

test "a page that's sent again counts toward the limit" {
  pushed = run([:normal, :hang_up, :normal, :status(500), :normal, :hang_up], rate: 1)
  expect pushed.calls() == [read, page_0, read, page_0, page_0, page_3, read, page_3, marker]
  writes = pushed.heard.filter(heard => heard.call != read)
  expect busiest_second(writes.map(write => write.at_ms)) == 1
}

test "an unanswered write counts until a second after a read gets any status" {
  (reply, wait_ms) = each(
    (Reply.normal, 1000),
    (Reply.half_an_image, 1000),
    (Reply.status(404), 1000),
    (Reply.status(500), 1000),
    (Reply.wait(429, 30), 30_000),
  )

  pushed = run([:normal, each(Reply.silence, :hang_up), reply], rate: 1)
  expect pushed.calls() == [read, page_0, read, page_0, page_3, marker]
  expect pushed.outcome == "updated(3)"
  expect wait_ms <= pushed.heard[3].at_ms - pushed.heard[2].at_ms < wait_ms + 10
}

test "a read that's made to end an unanswered write uses up a try only if it gets no answer" {
  silent = run([Reply.normal] + List.filled(9, Reply.silence), rate: 1)
  expect silent.calls() == [read, page_0, read, read, read, read]
  expect silent.outcome == "page 0: no response in time"

  reads_only =
    run(List.filled_by(20, n => if n % 2 == 0 { Reply.normal } else { :silence }), rate: 1)
  expect reads_only.calls()
    == [read, page_0, read, page_0, read, page_0, read, page_0, read, page_0]
  expect reads_only.outcome == "page 0: no response in time"
}

test "no read is added while there's room, or if every call is answered" {
  expect run([:normal, :silence], rate: 2).calls() == [read, page_0, page_0, page_3, marker]
  expect run([:normal, :status(504)], rate: 1).calls() == [read, page_0, page_0, page_3, marker]
}

fn read_with_fake(image_size: Size) -> Gateway.read_image {
  gateway = HttpGateway.new(web.site("http://127.0.0.1"), image_size)
  with Pacing = Pace.new(1) {
    with Gateway = gateway { Gateway.read_image("a") }
  }
}

test "a failed connection is tried 5 times, unless that can't help" with Http = FakeHttp {} {
  (cause, try_count) = each((web.NotSent.timed_out, 5), (web.NotSent.denied, 1))
  Http.replies = List.filled(9, web.SendResult.not_sent(cause))
  expect read_with_fake(16) is :failed(_)
  expect Http.sent.size == try_count
}

test "an image may be larger than the room that's left for an error page" with Http = FakeHttp {} {
  size = (16 << 20) + 1
  Http.replies = [:response(web.Response { status: 200, body: List.filled(size, u8(0)) })]
  expect read_with_fake(size) is :image(image) and image.size == size
}

test "an answer that was cut down to an image's size isn't one" with Http = FakeHttp {} {
  size = 16 << 20
  body = List.filled(size, u8(0))
  Http.replies = [:response(web.Response { status: 200, body, truncated: true })]
  expect read_with_fake(size) == :failed("the answer is larger than an image")
}
