// The bounded table of shared definitions. A join also remembers their aliases (numbering.stet)
// and the floors among them (floors.stet). Those grow only with what's counted here.

import ./numbering { Highest, Number }
import ./problems { Problem }

// A definition's type and values, spelled so that two keys are equal only if all of those are.
pub type Key = List<u8>

pub type Placement = kept(Number) | merged(Number)

pub type SharedTable {
  numbers: Map<Key, Number> = Map(),
  pub readonly last_given: Highest = 0,
  pub readonly merged: Size = 0,
  used_bytes: Size = 0,
  max_bytes: Size,
}
  claim @used_bytes <= @max_bytes
  claim every _, number in @numbers { number <= @last_given }

  // Definitions that differ never share a number.
  claim every first, first_number in @numbers {
    every second, second_number in @numbers { first == second or first_number != second_number }
  }

pub fn SharedTable.new(max_bytes: Size) -> SharedTable { SharedTable { max_bytes } }

pub spec fn SharedTable.number_for(self, key: Key) -> Number? { @numbers.get(key) }

// Call this for each piece of a definition as it's read, so that even one endless definition can't
// fill the memory. One that gets merged counts too, since its old number has to be remembered.
pub fn SharedTable.make_room(edit self, bytes: Size) fails Problem {
  claim succeeds == (old @used_bytes + bytes <= @max_bytes)
  claim if succeeds { @used_bytes == old @used_bytes + bytes }

  if bytes > @max_bytes - @used_bytes { fail :table_full(@max_bytes) }
  @used_bytes += bytes
}

// Finds the number for a definition. One that has no key is never merged.
pub fn SharedTable.place(edit self, key: Key?) -> Placement {
  // It's merged exactly when an equal one came before, and then it gets that one's number.
  claim (result is :merged(_)) == (key is some(known) and (old @numbers).has(known))
  claim if result is :merged(number) { key is some(known) and (old @numbers).get(known) == number }

  // Otherwise its number is a new one, which later equal definitions will get too.
  claim if result is :kept(number) { number > old @last_given and number == @last_given }
  claim if result is :kept(number) and key is some(known) { @numbers.get(known) == number }
  claim every earlier, number in old @numbers { @numbers.get(earlier) == number }

  if key is some(known) and @numbers.get(known) is some(number) {
    @merged += 1
    return :merged(number)
  }

  @last_given += 1
  if key is some(known) { @numbers[known] = @last_given }
  :kept(@last_given)
}
