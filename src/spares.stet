// Keeps values that are costly to set up, to be used again by the core whose cache has them.

import tasks

pub data Spare<T> { core: Int, value: T }

pub port type Spares<T: Owned> {
  idle: List<Spare<T>> = [],
  made: Size = 0,
  enough: Size,
  returned: tasks.Notify,
}

// Once there are `enough`, a core would sooner wait for one than make another.
pub fn Spares.new<T: Owned>(enough: Size) -> Spares<T> {
  Spares { enough, returned: tasks.Notify.new() }
}

// The wait is short, so no core depends on another to get on.
const patience = 50ms

pub fn get<T: Owned>(spares: port Spares<T>, make: fn() -> T) -> Spare<T> {
  core = ThisCore.me()
  _ = spares.on_return().wait_until(patience, () => spares.can_supply())
  Spare { core, value: spares.take_for(core) else make() }
}

pub fn Spares.put(edit self, take spare: Spare<T>) {
  @idle.push(spare)
  @returned.wake_all()
}

internal fn Spares.on_return(self) -> tasks.Notify { @returned }

internal fn Spares.can_supply(self) -> Bool { @made < @enough or not @idle.is_empty() }

// Returns none if the core is to make one.
internal fn Spares.take_for(edit self, core: Int) -> T? {
  if @idle.find_last_where(spare => spare.core == core) is some(at) {
    return @idle.remove(at).value
  }

  if @made >= @enough and not @idle.is_empty() { return @idle.remove(0).value }

  @made += 1
  none
}
