// A first-in, first-out queue whose items are numbered from 0 as they're added.

// `oldest` is the number of the first item that's still there.
pub type Queue<T> { pub readonly items: Deque<T> = Deque(), pub readonly oldest: Int = 0 }
  claim @oldest >= 0

pub fn Queue.new() -> Queue<T> { Queue {} }

pub fn Queue.size(self) -> Size { @items.size }

pub fn Queue.next_number(self) -> Int { @oldest + @items.size }

pub fn Queue.push(edit self, take item: T) { @items.push_back(item) }

pub fn Queue.get(self, number: Int) -> edit T? { try @items.get(number - @oldest) }

pub fn Queue.pop(edit self) -> T {
  item = @items.pop_front() else panic("only a queue that has an item is popped")
  @oldest += 1
  item
}

// Says that no item has left since `earlier`, and that `added` more have come.
pub spec fn Queue.continues(self, earlier: Queue<T>, added: Int) -> Bool {
  @oldest == earlier.oldest and @items.size == earlier.items.size + added
}
