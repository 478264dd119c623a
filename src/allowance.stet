// Decides whether there's room for one more page write.
//
// The gateway counts a write at some moment between our sending it and its answer, and we can't
// tell when. So a write counts here from when it's started until a second after it has finished.
// Spacing the starts alone would let slow writes bunch up with later ones on the way.
//
// If we give up on a write, the gateway may still be holding it. So it stays in flight until the
// gateway answers a call that was made after we gave up.
import rate_limit { Decision, Window, WindowLimit, micros_of }

pub type WritesPerSecond = Int where 1 <= it <= 0x7fff_ffff  // This is all that a Window can count.

pub const second = 1s

// The proofs keep the time of every start and finish, in microseconds.
pub type Allowance {
  pub readonly limit: WindowLimit,
  pub readonly starts: ProofOnly<List<Int>> = proof_only([]),
  pub readonly finishes: ProofOnly<List<Int>> = proof_only([]),
  pub readonly given_up_count: Size = 0,  // how many writes have ever been given up on
  pub readonly cleared_count: Size = 0,   // how many of those have since finished, oldest first
  in_flight: Size = 0,
  finished: Window = Window.new(),
  latest: MonotonicTime = MonotonicTime.distant_past(),
}
  // In no second, wherever it begins, are more writes under way than the limit.
  claim every from: Int { under_way(@starts, @finishes, from) <= @limit.n }

  // A write that was given up on is under way until it's cleared.
  claim 0 <= @given_up_count - @cleared_count <= @starts.size - @finishes.size

  // The rest is why those stay true.
  claim @limit.per == second and @in_flight == @starts.size - @finishes.size
  claim @finished.is_well_formed(@limit) and @finished.last_seen_micros() <= micros_of(@latest)
  claim every now: Int {
    if now >= micros_of(@latest) {
      @finishes.count(time => now - time < 1_000_000) <= @finished.used_at(@limit, now)
    }
  }
  claim @in_flight + @finished.used_at(@limit, micros_of(@latest)) <= @limit.n

// How many writes are under way at some point in the second that begins at `from`: those that start
// before its end, less those that have finished before it begins.
pub spec fn under_way(starts: [Int], finishes: [Int], from: Int) -> Int {
  starts.count(time => time < from + 1_000_000) - finishes.count(time => time < from)
}

pub fn Allowance.new(rate: WritesPerSecond) -> Allowance {
  claim result.limit.n == rate and result.starts.size == 0 and result.finishes.size == 0

  Allowance { limit: WindowLimit { n: rate, per: second } }
}

pub fn Allowance.try_start(edit self, now: MonotonicTime) -> Decision {
  require now >= @latest
  claim @limit == old @limit and @finishes == old @finishes
  claim @given_up_count == old @given_up_count and @cleared_count == old @cleared_count
  claim @starts == if result is :allowed { old @starts + [micros_of(now)] } else { old @starts }

  if @in_flight < @finished.remaining(@limit, now) {
    prove every from: Int {
      under_way(@starts + [micros_of(now)], @finishes, from) <= @limit.n
    } by {
      start_fits(@starts, @finishes, micros_of(now), from, @limit.n)
    }

    @latest = now
    @in_flight += 1
    @starts = proof_only(@starts + [micros_of(now)])
    return :allowed
  }

  // If they're all still in flight, none can stop counting in less than a second.
  :wait(
    if @finished.is_idle(@limit, now) { second } else { @finished.time_until_refill(@limit, now) }
  )
}

pub fn Allowance.finish(edit self, now: MonotonicTime) {
  require now >= @latest and @in_flight > @held_count()
  claim @limit == old @limit and @starts == old @starts
  claim @given_up_count == old @given_up_count and @cleared_count == old @cleared_count
  claim @finishes == old @finishes + [micros_of(now)]
  claim never panics

  spec before = @finished
  proof rate_limit.used_never_grows(before, @limit, micros_of(@latest), micros_of(now))
  @latest = now
  @in_flight -= 1
  @finishes = proof_only(@finishes + [micros_of(now)])
  :allowed = @finished.try_take(@limit, now) else panic("try_start left room for it")
  proof rate_limit.take_keeps_well_formed(before, @finished, @limit, now, 1)
  prove every later: Int {
    @finished.has_counted_take(before, @limit, micros_of(now), 1, later)
  } by {
    rate_limit.take_counts_once(before, @finished, @limit, now, 1, later)
  }
}

pub fn Allowance.give_up(edit self) {
  require @in_flight > @held_count()

  @given_up_count += 1
}

// Finishes those of the first `count` writes to be given up on that are still in flight.
pub fn Allowance.clear(edit self, count: Size, now: MonotonicTime) {
  require now >= @latest and count <= @given_up_count
  claim @limit == old @limit and @starts == old @starts and @given_up_count == old @given_up_count
  claim @cleared_count == max(old @cleared_count, count)
  claim (old @finishes).is_prefix_of(@finishes)
  claim @finishes.size == old @finishes.size + @cleared_count - old @cleared_count
  claim every at in (old @finishes.size)..@finishes.size { @finishes[at] == micros_of(now) }

  while @cleared_count < count {
    @cleared_count += 1
    @finish(now)
  }
}

// Returns true if waiting can't make room, since the gateway may be holding the whole limit.
pub fn Allowance.needs_answer(self) -> Bool { @held_count() >= @limit.n }

fn Allowance.held_count(self) -> Int { @given_up_count - @cleared_count }

// One write's times. The gateway counts it at some moment before it finishes, if it has.
pub spec data Write { start: Int, counted: Int, finish: Int? }

// The gateway counts no more than the limit in any second, however long each write takes.
pub proof fn gateway_counts_no_more(allowance: Allowance, writes: [Write], moment: MonotonicTime) {
  spec from = micros_of(moment)

  require is_permutation(allowance.starts, writes.map(write => write.start))
  require is_permutation(allowance.finishes, writes.filter_map(write => write.finish))
  require every write in writes {
    write.start <= write.counted <= (write.finish else write.counted)
  }

  claim writes.count(write => from <= write.counted < from + 1_000_000) <= allowance.limit.n

  counted_are_under_way(writes, from)
}

proof fn counted_are_under_way(writes: [Write], from: Int) {
  require every write in writes {
    write.start <= write.counted <= (write.finish else write.counted)
  }

  claim writes.count(write => from <= write.counted < from + 1_000_000)
    <= under_way(writes.map(write => write.start), writes.filter_map(write => write.finish), from)

  if writes.size > 0 { counted_are_under_way(writes[..writes.size - 1], from) }
}

// A second that a new write falls in has only the writes in flight, and those that finished lately.
proof fn start_fits(starts: [Int], finishes: [Int], now: Int, from: Int, limit: Int) {
  require under_way(starts, finishes, from) <= limit
  require starts.size - finishes.size + finishes.count(time => now - time < 1_000_000) < limit
  claim under_way(starts + [now], finishes, from) <= limit
}
