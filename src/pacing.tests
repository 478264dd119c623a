import ./helpers { busiest_second }

fn ms_since(start: MonotonicTime) -> Int { (Clock.monotonic() - start).ms() }

type DelayMs = Int where 0 <= it <= 2500

// How long a write takes to reach the gateway, and how long its answer takes to come back.
data Trip { out: DelayMs, back: DelayMs }

// Makes each writer's trips in turn, all writers at once. Returns when each write arrived.
fn arrivals(writers: [List<Trip>]) -> List<List<Int>> {
  start = Clock.monotonic()
  tasks.map(writers, trips => trips.map(trip => write(() => {
    _ = tasks.sleep(Duration.from_ms(trip.out))
    arrival = ms_since(start)
    _ = tasks.sleep(Duration.from_ms(trip.back))
    arrival
  })))
}

const instant = Trip { out: 0, back: 0 }

test "no second has too many writes, however long each takes" (writers: List<List<Trip>>) {
  rate = each(1, 2, 5)
  with Pacing = Pace.new(rate) { expect busiest_second(arrivals(writers).flatten()) <= rate }
}

test "a high limit is both kept to and used" with Pacing = Pace.new(200) {
  times = arrivals(List.filled(8, List.filled(125, Trip { out: 3, back: 4 }))).flatten()
  expect busiest_second(times) == 200
  expect times.all(time => time < 5500)
}

test "writers take turns, after a first quiet second" with Pacing = Pace.new(2) {
  expect arrivals(List.filled(4, [instant])) == [[1000], [1000], [2000], [2000]]
}

test "a busy writer can't keep another waiting" with Pacing = Pace.new(1) {
  expect arrivals(List.filled(2, List.filled(3, instant)))
    == [[1000, 3000, 5000], [2000, 4000, 6000]]
}

test "a pause holds back reads and writes, and isn't cut short" with Pacing = Pace.new(5) {
  start = Clock.monotonic()
  Pacing.pause(7s)
  Pacing.pause(2s)
  expect tasks.all(() => read(() => ms_since(start)), () => write(() => ms_since(start)))
    == (7000, 7000)
}

test "a call that's waiting also waits for a pause that begins meanwhile"
    with Pacing = Pace.new(5) {
  start = Clock.monotonic()
  (read_ms, write_ms, _) = tasks.all(
    () => read(() => ms_since(start)),
    () => write(() => ms_since(start)),
    () => {
      sleep(500ms)
      Pacing.pause(3s)
    },
  )

  expect (read_ms, write_ms) == (3500, 3500)
}

test "reads don't count toward the limit, or wait for it" with Pacing = Pace.new(1) {
  start = Clock.monotonic()
  expect read(() => ms_since(start)) == 1000
  expect write(() => ms_since(start)) == 1000
  expect read(() => ms_since(start)) == 1000
}
