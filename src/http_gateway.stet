// Calls the gateway over HTTP, within its limit, and tries again where that may help.
import backoff { Backoff }
import tasks
import web
import ./gateway { Gateway, GaveUp, interrupted }
import ./pacing { Pacing }

// A call is given up after this many failed tries, or after this many requests to wait.
const max_failures = 5
const max_waits = 20

const min_wait = 1s

pub type HttpGateway { api: web.Client, image_size: Size }

pub fn HttpGateway.new(take site: web.Site, image_size: Size) -> HttpGateway {
  HttpGateway { api: web.Client { site, timeout: 10s }, image_size }
}

pub HttpGateway is Gateway {
  fn read_image(self, device: Str) -> Gateway.read_image {
    claim before get_image(_, id) { id == device }
    claim if result is :image(image) {
      any get_image(_, _) returned :response(response) {
        response.status == 200 and response.body == image and not response.truncated
      }
    }

    response = with_retries(
      [200],
      body_size: @image_size,
      () => pacing.read(() => get_image(self, device)),
    ) catch e {
      return :failed(e.reason())
    }

    if response.truncated { return :failed("the answer is larger than an image") }
    :image(response.body)
  }

  fn write_page(self, device: Str, index: Int, bytes: [u8]) -> Gateway.write_page {
    claim before put_page(_, id, page, body) { id == device and page == index and body == bytes }

    // A 202 isn't an acknowledgment, since it only says that the write is queued.
    claim (result is :acknowledged)
      == any put_page(_, _, _, _) returned :response(response) { response.status is 200 | 204 }

    // It's only refused if no try can have been carried out, or still be held.
    claim if result is :gave_up(:refused(_)) {
      put_page called and every put_page(_, _, _, _) returned answer {
        answer.status() is some(status) and 400 <= status < 500 and status != 408
      }
    }

    _ = with_retries(
      [200, 204],
      body_size: 0,
      () => try_write(self, device, index, bytes),
    ) catch e {
      return :gave_up(e)
    }

    :acknowledged
  }
}

// Makes one try at a write. If unanswered writes leave no room for it, it first reads the device,
// just to get an answer. A read that gets none is what the try ends with.
//
// Each writer reads its own device, outside the queue, so a silent one uses up only its own tries.
fn try_write(gateway: HttpGateway, device: Str, index: Int, bytes: [u8]) -> web.SendResult {
  loop {
    if pacing.write(() => put_page(gateway, device, index, bytes)) is some(answer) { return answer }
    probe = pacing.read(() => get_image(gateway, device))
    if probe.status() is none { return probe }
    if requested_wait(probe, Clock.now()) is some(wait) { pause(wait) }
  }
}

fn get_image(gateway: HttpGateway, device: Str) -> web.SendResult {
  claim before Http.send(_, _, request) { request.method == "GET" }
  claim last web.Client.send returned answer and identical(answer, result)

  request = web.Request {
    max_body: max(gateway.image_size, 16 << 20),  // An error page may be larger than an image.
    truncate_body: true,  // A refusal keeps its Retry-After even if its body breaks off.
  }

  gateway.api.send("/devices/{device}/image", request)
}

fn put_page(gateway: HttpGateway, device: Str, index: Int, bytes: [u8]) -> web.SendResult {
  // The client never resends it or follows a redirect, which the pacing wouldn't count.
  claim Http.send.calls.size <= 1
  claim before Http.send(_, _, request) { request.effect is :once and request.max_redirects == 0 }
  claim before web.Client.send(_, _, request) {
    request.method == "PUT" and request.body is :bytes(_, body) and body == bytes
  }

  claim last web.Client.send returned answer and identical(answer, result)

  request = web.Request {
    method: "PUT",
    body: :bytes("application/octet-stream", bytes),
    effect: :once,
    truncate_body: true,
  }

  gateway.api.send("/devices/{device}/pages/{index}", request)
}

// Calls `send` until it gets a response with one of the `accepted` statuses.
fn with_retries(
  accepted: [u16],
  body_size: Size,
  send: fn() -> web.SendResult fails NoAnswer | tasks.CancelReason,
) -> web.Response {
  claim if succeeds { accepted.has(result.status) }

  var failures = Backoff.new(max_failures, first_delay: 250ms), wait_count = 0, is_refused = true
  loop {
    answer = send() catch _ { fail GaveUp.failed(interrupted) }
    is_refused = is_refused and is_refusal(answer)
    if answer is :response(response) and accepted.has(response.status) {
      // If the gateway gave no length, a body that's too short may have broken off.
      if response.maybe_truncated and response.body.size < body_size and failures.wait() {
        continue
      }

      return response
    }

    if requested_wait(answer, Clock.now()) is some(wait) {
      pause(wait)
      wait_count += 1
      if wait_count < max_waits { continue }
    } else if may_pass(answer, accepted) and failures.wait() {
      continue
    }

    reason = answer.describe()
    fail if is_refused { GaveUp.refused(reason) } else { GaveUp.failed(reason) }
  }
}

fn pause(wait: Duration) {
  Pacing.pause(wait)
  Log.line("the gateway asked for a wait of {wait}")
}

fn requested_wait(answer: web.SendResult, now: Moment) -> Duration? {
  :response(response) = answer else return none
  match (response.status, response.retry_after(now)) {
    (429 | 503, some(wait)) => max(wait, min_wait)
    (429, none) => min_wait
    else => none
  }
}

fn is_refusal(answer: web.SendResult) -> Bool {
  answer.status() is some(status) and status is 400..=499 and status != 408
}

// Returns true for a failure that another try might not meet.
fn may_pass(answer: web.SendResult, accepted: [u16]) -> Bool {
  match answer {
    :response(response) => response.status is 408 | 500..=599
    :not_sent(cause) => not cause.is_lasting()
    :truncated(status, _) => accepted.has(status) or status is 408 | 429 | 500..=599
    :lost(_) | :timed_out => true
    :too_large(_, _) | :invalid(_) | :canceled(_) => false
  }
}
