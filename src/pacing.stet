// Keeps page writes within the gateway's limit, across all the devices of a run.
import rate_limit { Decision }
import semaphore { Semaphore }
import tasks
import ./allowance { Allowance, WritesPerSecond, second }

pub shared port Pacing = Pace { try_start, finish, pause, pause_left, handle_queue }

pub type Pace { allowance: Allowance, paused_until: MonotonicTime, queue: Semaphore }

// It starts with a pause, since a run that has only just ended may have used this second's writes.
pub fn Pace.new(rate: WritesPerSecond) -> Pace {
  Pace {
    allowance: Allowance.new(rate),
    paused_until: Clock.monotonic() + second,
    queue: Semaphore.new(1),
  }
}

fn Pace.try_start(edit self) -> Decision {
  now = Clock.monotonic()
  if now < @paused_until { return :wait(@paused_until - now) }
  @allowance.try_start(now)
}

fn Pace.finish(edit self) { @allowance.finish(Clock.monotonic()) }

// Holds back every call for at least this long.
pub fn Pace.pause(edit self, duration: Duration) {
  @paused_until = max(@paused_until, Clock.monotonic() + duration)
}

fn Pace.pause_left(self) -> Duration { @paused_until - Clock.monotonic() }

fn Pace.handle_queue(edit self, request: semaphore.Request) -> semaphore.Response {
  @queue.handle(request)
}

// Waits until there's room for one more write, and calls `send`, which has to send at most one.
// Writers are served in order, so that no device is left half converted while others overtake it.
pub fn write<R>(send: fn() -> R) -> R {
  semaphore.with_permit_from(
    request => Pacing.handle_queue(request),
    () => {
      while Pacing.try_start() is :wait(delay) { sleep(delay) }
    },
  )

  answer = send()
  Pacing.finish()
  answer
}

// Waits until any pause is over, and calls `send`. Reads don't count toward the limit.
pub fn read<R>(send: fn() -> R) -> R {
  while Pacing.pause_left() > 0s { sleep(Pacing.pause_left()) }
  send()
}

fn sleep(duration: Duration) {
  if tasks.sleep(duration) is not :woke { fail NoAnswer {} }
}
