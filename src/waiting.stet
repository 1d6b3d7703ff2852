// A first-in, first-out queue in which a doubtful item may hold up the rest for a while.

// A doubtful line waits until this many more have come, or for this long, whichever is first.
pub data Patience { lines: Size, time: Duration }

data Entry<T> { item: T, deadline: Duration }

// Items are numbered from 0 as they're added. `now` is the time that the queue has been told of.
pub type Queue<T> {
  patience: Patience,
  now: Duration = 0s,
  entries: Deque<Entry<T>> = Deque(),
  pub readonly oldest: Int = 0,
}

pub fn Queue.new(patience: Patience) -> Queue<T> { Queue { patience } }

pub fn Queue.size(self) -> Size { @entries.size }

pub fn Queue.next_number(self) -> Int { @oldest + @entries.size }

pub fn Queue.push(edit self, take item: T) {
  @entries.push_back(Entry { item, deadline: @now + @patience.time })
}

pub fn Queue.get(self, number: Int) -> edit T? { (try @entries.get(number - @oldest)).item }

// Removes the oldest item, unless it's doubtful and can still wait.
pub fn Queue.pop(edit self, is_doubtful: fn(T) -> Bool) -> T? {
  first = try @entries.first()
  can_wait = @entries.size <= @patience.lines and @now < first.deadline
  if is_doubtful(first.item) and can_wait { return none }
  @oldest += 1
  @entries.pop_front()?.item
}

pub fn Queue.pass_time(edit self, elapsed: Duration) { @now += elapsed }

// Returns how much longer the oldest item can wait, or none if the queue is empty.
pub fn Queue.time_left(self) -> Duration? { (try @entries.first()).deadline - @now }

// Says that no more items will come, so none has a reason to wait.
pub fn Queue.close(edit self) { @patience.lines = 0 }
