// A queue of fixed size that makes room for a new item by losing its oldest, so that a push never
// has to wait or allocate.

pub type Backlog<T: Plain + Copy, capacity> {
  slots: [T?; capacity],
  first: Int,
  pub readonly size: Int,
  // How many items were pushed out to make room.
  pub readonly lost: u64,
} where 0 <= first < capacity and 0 <= size <= capacity
  // The items are in the slots from `first` on, and carry on at the start of the array.
  claim every index, slot in @slots {
    if @first <= index < @first + @size or index < @first + @size - capacity { slot is not none }
  }

pub fn Backlog.new<T: Plain + Copy, capacity>(lost: u64 = 0) -> Backlog<T, capacity> {
  require capacity > 0

  claim result.size == 0 and result.lost == lost

  Backlog { slots: [none; capacity], first: 0, size: 0, lost }
}

// Position 0 is the oldest item.
pub fn Backlog.get<T: Plain + Copy, capacity>(self, position: Int) -> T? {
  claim (result is not none) == (0 <= position < @size)

  if 0 <= position < @size { @slots[wrap(@first + position, capacity)] } else { none }
}

pub fn Backlog.push<T: Plain + Copy, capacity>(edit self, take item: T) {
  claim @is_after_push(old self, old item)

  if @size == capacity {
    @remove_oldest()
    @lost = @lost.checked_add(1) else too_many_lost()
  }

  @slots[wrap(@first + @size, capacity)] = item
  @size += 1
}

pub fn Backlog.remove_oldest<T: Plain + Copy, capacity>(edit self) {
  proved require @size > 0

  claim @is_after_removal(old self)

  @first = wrap(@first + 1, capacity)
  @size -= 1
}

// Brings an index that has run past the last slot around to the first ones.
fn wrap(index: Size, capacity: Size) -> Size {
  claim if index < 2 * capacity { result == index % capacity }

  if index < capacity { index } else { index - capacity }
}

pub fn too_many_lost() -> never { panic("more than 2^64 items were lost") }

// The item is now the newest, and the others are as they were. If there was no room for it, the
// oldest is gone, and is counted as lost.
pub spec fn Backlog.is_after_push<T: Plain + Copy, capacity>(
  self,
  before: Backlog<T, capacity>,
  item: T,
) -> Bool {
  pushed_out = if before.size == capacity { 1 } else { 0 }
  @size == before.size + 1 - pushed_out
    and @lost == before.lost + pushed_out
    and identical(@get(@size - 1), some(item))
    and every at in 0..@size - 1 { identical(@get(at), before.get(at + pushed_out)) }
}

// The oldest item is gone, and the others are as they were.
pub spec fn Backlog.is_after_removal<T: Plain + Copy, capacity>(
  self,
  before: Backlog<T, capacity>,
) -> Bool {
  @size == before.size - 1
    and @lost == before.lost
    and every at in 0..@size { identical(@get(at), before.get(at + 1)) }
}
