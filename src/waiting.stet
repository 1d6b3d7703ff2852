// A first-in, first-out queue in which a doubtful item may hold up the rest for a while.

// How long a doubtful line waits: until this many more have come.
pub data Patience { lines: Size }

// Items are numbered from 0 as they're added.
pub type Queue<T> { patience: Patience, items: Deque<T> = Deque(), pub readonly oldest: Int = 0 }

pub fn Queue.new(patience: Patience) -> Queue<T> { Queue { patience } }

pub fn Queue.size(self) -> Size { @items.size }

pub fn Queue.next_number(self) -> Int { @oldest + @items.size }

pub fn Queue.push(edit self, take item: T) { @items.push_back(item) }

pub fn Queue.get(self, number: Int) -> edit T? { @items.get(number - @oldest) }

// Removes the oldest item, unless it's doubtful and can still wait.
pub fn Queue.pop(edit self, is_doubtful: fn(T) -> Bool) -> T? {
  can_wait = @items.size <= @patience.lines
  if is_doubtful(try @items.first()) and can_wait { return none }
  @oldest += 1
  @items.pop_front()
}

// Says that no more items will come, so none has a reason to wait.
pub fn Queue.close(edit self) { @patience.lines = 0 }
