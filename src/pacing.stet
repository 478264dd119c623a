// Keeps page writes within the gateway's limit, across all the devices of a run.
import rate_limit { Decision, micros_of }
import semaphore { Semaphore }
import tasks
import web { SendResult }
import ./allowance { Allowance, WritesPerSecond, second }

pub shared port Pacing = Pace {
  try_start,
  finish,
  give_up,
  given_up_count,
  clear,
  needs_answer,
  pause,
  pause_left,
  handle_queue,
}

pub type Pace { allowance: Allowance, paused_until: MonotonicTime, queue: Semaphore }
  // No method forgets a write, changes the limit or shortens a pause.
  claim every method {
    @allowance.limit == old @allowance.limit
      and (old @allowance.starts).is_prefix_of(@allowance.starts)
      and (old @allowance.finishes).is_prefix_of(@allowance.finishes)
      and @paused_until >= old @paused_until
  }

// It starts with a pause, since a run that has only just ended may have used this second's writes.
pub fn Pace.new(rate: WritesPerSecond) -> Pace {
  claim result.allowance.limit.n == rate
  claim last Clock.monotonic returned now and result.paused_until == now + 1s

  Pace {
    allowance: Allowance.new(rate),
    paused_until: Clock.monotonic() + second,
    queue: Semaphore.new(1),
  }
}

fn Pace.try_start(edit self) -> Decision {
  claim if result is :allowed {
    last Clock.monotonic returned now
      and now >= @paused_until
      and @allowance.starts == old @allowance.starts + [micros_of(now)]
  } else {
    @allowance.starts == old @allowance.starts
  }

  now = Clock.monotonic()
  if now < @paused_until { return :wait(@paused_until - now) }
  @allowance.try_start(now)
}

fn Pace.finish(edit self) {
  claim last Clock.monotonic returned now
    and @allowance.finishes == old @allowance.finishes + [micros_of(now)]

  @allowance.finish(Clock.monotonic())
}

fn Pace.give_up(edit self) {
  claim @allowance.given_up_count == old @allowance.given_up_count + 1
  claim @allowance.finishes == old @allowance.finishes

  @allowance.give_up()
}

fn Pace.given_up_count(self) -> Size {
  claim result == @allowance.given_up_count

  @allowance.given_up_count
}

fn Pace.clear(edit self, count: Size) {
  claim @allowance.cleared_count == max(old @allowance.cleared_count, count)
  claim before Allowance.clear(_, _, now) { last Clock.monotonic returned now }

  @allowance.clear(count, Clock.monotonic())
}

fn Pace.needs_answer(self) -> Bool { @allowance.needs_answer() }

// Holds back every call for at least this long.
pub fn Pace.pause(edit self, duration: Duration) {
  @paused_until = max(@paused_until, Clock.monotonic() + duration)
}

fn Pace.pause_left(self) -> Duration { @paused_until - Clock.monotonic() }

fn Pace.handle_queue(edit self, request: semaphore.Request) -> semaphore.Response {
  @queue.handle(request)
}

// Waits until there's room for one more write, and calls `send`, which has to send at most one.
// Writers are served in order, so that no device is left half converted while others overtake it.
//
// Returns none, with nothing sent, if there can't be room until the gateway answers another call.
pub fn write(send: fn() -> SendResult) -> SendResult? {
  if not wait_for_turn() { return none }
  answer = call(send)
  if may_be_held(answer) { Pacing.give_up() } else { Pacing.finish() }
  answer
}

fn wait_for_turn() -> Bool {
  semaphore.with_permit_from(
    request => Pacing.handle_queue(request),
    () => {
      while Pacing.try_start() is :wait(delay) {
        if Pacing.needs_answer() { return false }
        sleep(delay)
      }

      true
    },
  )
}

// Returns true if the gateway may yet carry out the write that ended this way.
fn may_be_held(answer: SendResult) -> Bool {
  match answer {
    :timed_out | :lost(_) | :canceled(none) => true
    :response(_) | :too_large(_, _) | :truncated(_, _) | :canceled(some(_)) => false
    :not_sent(_) | :invalid(_) => false
  }
}

// Waits until any pause is over, and calls `send`. Reads don't count toward the limit.
pub fn read(send: fn() -> SendResult) -> SendResult {
  while Pacing.pause_left() > 0s { sleep(Pacing.pause_left()) }
  call(send)
}

// Any status shows that the gateway has got past the writes that were given up on before the call.
fn call(send: fn() -> SendResult) -> SendResult {
  given_up_count = Pacing.given_up_count()
  answer = send()
  if answer.status() is not none { Pacing.clear(given_up_count) }
  answer
}

fn sleep(duration: Duration) {
  if tasks.sleep(duration) is not :woke { fail NoAnswer {} }
}
