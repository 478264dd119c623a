import web
import ./helpers { busiest_second }

fn ms_since(start: MonotonicTime) -> Int { (Clock.monotonic() - start).ms() }

// These make a call that's answered at once, and return when it was made.
fn read_at(start: MonotonicTime) -> Int {
  _ = read(() => web.reply(200))
  ms_since(start)
}

fn write_at(start: MonotonicTime) -> Int {
  expect write(() => web.reply(204)) is not none
  ms_since(start)
}

type DelayMs = Int where 0 <= it <= 2500

// How long a write takes to reach the gateway, and how long its answer takes to come back.
data Trip { out: DelayMs, back: DelayMs }

// Makes each writer's trips in turn, all writers at once. Returns when each write arrived.
fn arrivals(writers: [List<Trip>]) -> List<List<Int>> {
  start = Clock.monotonic()
  tasks.map(writers, trips => trips.map(trip => {
    var arrival: Int? = none
    _ = write(() => {
      _ = tasks.sleep(Duration.from_ms(trip.out))
      arrival = ms_since(start)
      _ = tasks.sleep(Duration.from_ms(trip.back))
      web.reply(204)
    })

    arrival else panic("a write is sent if every earlier one was answered")
  }))
}

const instant = Trip { out: 0, back: 0 }

test "no second has too many writes, however long each takes" (writers: List<List<Trip>>) {
  rate = each(1, 2, 5)
  with Pacing = Pace.new(rate) { expect busiest_second(arrivals(writers).flatten()) <= rate }
}

test "a high limit is both kept to and used" with Pacing = Pace.new(200) {
  times = arrivals(List.filled(8, List.filled(125, Trip { out: 3, back: 4 }))).flatten()
  expect busiest_second(times) == 200
  expect times.all(time => time < 5500)
}

test "writers take turns, after a first quiet second" with Pacing = Pace.new(2) {
  expect arrivals(List.filled(4, [instant])) == [[1000], [1000], [2000], [2000]]
}

test "a busy writer can't keep another waiting" with Pacing = Pace.new(1) {
  expect arrivals(List.filled(2, List.filled(3, instant)))
    == [[1000, 3000, 5000], [2000, 4000, 6000]]
}

test "a pause holds back reads and writes, and isn't cut short" with Pacing = Pace.new(5) {
  start = Clock.monotonic()
  Pacing.pause(7s)
  Pacing.pause(2s)
  expect tasks.all(() => read_at(start), () => write_at(start)) == (7000, 7000)
}

test "a call that's waiting also waits for a pause that begins meanwhile"
    with Pacing = Pace.new(5) {
  start = Clock.monotonic()
  (read_ms, write_ms, _) = tasks.all(
    () => read_at(start),
    () => write_at(start),
    () => {
      sleep(500ms)
      Pacing.pause(3s)
    },
  )

  expect (read_ms, write_ms) == (3500, 3500)
}

test "reads don't count toward the limit, or wait for it" with Pacing = Pace.new(1) {
  start = Clock.monotonic()
  expect read_at(start) == 1000
  expect write_at(start) == 1000
  expect read_at(start) == 1000
}

fn answer_after(delay: Duration, take answer: SendResult) -> SendResult {
  _ = tasks.sleep(delay)
  answer
}

test "only an answer to a later call ends an unanswered write" with Pacing = Pace.new(1) {
  start = Clock.monotonic()
  _ = tasks.all(
    () => write(() => answer_after(10s, :timed_out)),
    () => {
      sleep(10_999ms)
      read(() => answer_after(9s, web.reply(200)))
    },
  )

  _ = read(() => each(SendResult.timed_out, :lost(:no_response), :not_sent(:timed_out)))
  expect write(() => panic("there's no room for it")) is none

  _ = read(() => answer_after(3s, web.reply(500)))
  expect write_at(start) == 23_999
}

test "a later write's answer ends an unanswered write" with Pacing = Pace.new(2) {
  start = Clock.monotonic()
  _ = write(() => answer_after(10s, :timed_out))
  expect write_at(start) == 11_000
  expect [write_at(start), write_at(start)] == [12_000, 12_000]
}

test "a write that wasn't sent needs no answer" with Pacing = Pace.new(1) {
  start = Clock.monotonic()
  _ = write(() => :not_sent(:timed_out))
  expect write_at(start) == 2000
}
