// Keeps page writes within the gateway's limit, across all the devices of a run.
//
// The gateway counts a write at some moment between our sending it and its answer, and we can't
// tell when. So a write counts here from when it's sent until a second after it's answered. Spacing
// the sends alone would let slow writes bunch up with later ones on the way.
import rate_limit { Decision, Window, WindowLimit }
import semaphore { Semaphore }
import tasks

pub type WritesPerSecond = Int where 1 <= it <= 0x7fff_ffff  // This is all that a Window can count.

const second = 1s

pub shared port Pacing = Pace { try_start, finish, pause, pause_left, handle_queue }

pub type Pace {
  limit: WindowLimit,
  in_flight: Size = 0,
  answered: Window = Window.new(),
  paused_until: MonotonicTime,
  queue: Semaphore,
}

// It starts with a pause, since a run that has only just ended may have used this second's writes.
pub fn Pace.new(rate: WritesPerSecond) -> Pace {
  Pace {
    limit: WindowLimit { n: rate, per: second },
    paused_until: Clock.monotonic() + second,
    queue: Semaphore.new(1),
  }
}

fn Pace.try_start(edit self) -> Decision {
  now = Clock.monotonic()
  if now < @paused_until { return :wait(@paused_until - now) }

  if @in_flight < @answered.remaining(@limit, now) {
    @in_flight += 1
    return :allowed
  }

  // If they're all still in flight, none can stop counting in less than a second.
  :wait(
    if @answered.is_idle(@limit, now) { second } else { @answered.time_until_refill(@limit, now) }
  )
}

fn Pace.finish(edit self) {
  @in_flight -= 1
  :allowed = @answered.try_take(@limit, Clock.monotonic()) else panic("try_start left room for it")
}

// Holds back every call for at least this long.
pub fn Pace.pause(edit self, duration: Duration) {
  @paused_until = max(@paused_until, Clock.monotonic() + duration)
}

fn Pace.pause_left(self) -> Duration { @paused_until - Clock.monotonic() }

fn Pace.handle_queue(edit self, request: semaphore.Request) -> semaphore.Response {
  @queue.handle(request)
}

// Waits until there's room for one more write, and calls `send`, which has to send at most one.
// Writers are served in order, so that no device is left half converted while others overtake it.
pub fn write<R>(send: fn() -> R) -> R {
  semaphore.with_permit_from(
    request => Pacing.handle_queue(request),
    () => {
      while Pacing.try_start() is :wait(delay) { sleep(delay) }
    },
  )

  answer = send()
  Pacing.finish()
  answer
}

// Waits until any pause is over, and calls `send`. Reads don't count toward the limit.
pub fn read<R>(send: fn() -> R) -> R {
  while Pacing.pause_left() > 0s { sleep(Pacing.pause_left()) }
  send()
}

fn sleep(duration: Duration) {
  if tasks.sleep(duration) is not :woke { fail NoAnswer {} }
}
