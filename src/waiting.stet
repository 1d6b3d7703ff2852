// A first-in, first-out queue in which a doubtful item may hold up the rest for a while.

pub type Wait = Duration where it > 0s, "must be more than 0s"

// A doubtful line waits until this many more have come, or for this long, whichever is first.
pub data Patience { lines: Size, time: Wait }

pub data Entry<T> { item: T, deadline: Duration }

// Items are numbered from 0 as they're added. `now` is the time that the queue has been told of.
pub type Queue<T> {
  pub readonly patience: Patience,
  now: Duration = 0s,
  pub readonly entries: Deque<Entry<T>> = Deque(),
  pub readonly oldest: Int = 0,
}
  claim @oldest >= 0 and @now >= 0s
  claim every entry in @entries { 0s <= entry.deadline <= @now + @patience.time }
  claim every later in 0..@entries.size {
    every earlier in 0..later { @entries[earlier].deadline <= @entries[later].deadline }
  }

// How many more microseconds the item at a position may wait.
pub spec fn Queue.micros_left(self, at: Int) -> Int {
  entry = @entries.get(at) else return 0
  max(entry.deadline.micros() - @now.micros(), 0)
}

// Says that the queue is empty, or is within its limits.
pub spec fn Queue.is_within_limits(self, has_more_time: Bool) -> Bool {
  @entries.size == 0
    or (@entries.size <= @patience.lines and (@micros_left(0) > 0 or has_more_time))
}

pub fn Queue.new(patience: Patience) -> Queue<T> { Queue { patience } }

pub fn Queue.size(self) -> Size { @entries.size }

pub fn Queue.next_number(self) -> Int { @oldest + @entries.size }

pub fn Queue.push(edit self, take item: T) {
  @entries.push_back(Entry { item, deadline: @now + @patience.time })
}

pub fn Queue.get(self, number: Int) -> edit T? { (try @entries.get(number - @oldest)).item }

// Removes the oldest item, unless it's doubtful and can still wait. If it `has_more_time`, its
// deadline doesn't count.
pub fn Queue.pop(edit self, is_doubtful: fn(T) -> Bool, has_more_time: Bool = false) -> T? {
  claim if result is none { @is_within_limits(has_more_time) }

  first = try @entries.first()
  can_wait = @entries.size <= @patience.lines and (@now < first.deadline or has_more_time)
  if is_doubtful(first.item) and can_wait { return none }
  @oldest += 1
  Entry { item, .. } = try @entries.pop_front()
  prove every at in 0..@entries.size { @entries[at].deadline == (old @entries)[at + 1].deadline }
  item
}

pub fn Queue.pass_time(edit self, elapsed: Duration) {
  require elapsed >= 0s

  @now += elapsed
}

// Returns how much longer the oldest item can wait, or none if the queue is empty.
pub fn Queue.time_left(self) -> Duration? { (try @entries.first()).deadline - @now }

// Says that no more items will come, so none has a reason to wait.
pub fn Queue.close(edit self) { @patience.lines = 0 }

// Says that the items from `gone` on are still there with the same deadlines, and `added` more.
pub spec fn Queue.continues(self, earlier: Queue<T>, gone: Int, added: Int) -> Bool {
  @patience == earlier.patience
    and @oldest == earlier.oldest + gone
    and @entries.size == earlier.entries.size - gone + added
    and every at in 0..@entries.size - added { @micros_left(at) == earlier.micros_left(at + gone) }
}
