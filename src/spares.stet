// Keeps values that are costly to set up, so that any core can use one again.

pub port type Spares<T: Owned> { idle: List<T> = [] }

pub fn Spares.new<T: Owned>() -> Spares<T> { Spares {} }

// Returns the one that was used last, which is the likeliest to be in a cache.
pub fn Spares.get(edit self) -> T? { @idle.pop() }

pub fn Spares.put(edit self, take spare: T) { @idle.push(spare) }
