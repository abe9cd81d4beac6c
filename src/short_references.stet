// Renumbers a reference of up to eight digits, without turning it into a binary number if it's to
// an ordinary entity. Any other is left to numbering.stet.

import ./digits
import ./numbering { Renumbering }

// Adds to the number of an ordinary entity. To subtract, it adds the complement and drops a carry.
pub data Shift {
  addend: u64,
  carry: u64,
  last_shared: u64,  // as `digits.order` gives it
}

pub fn shift_of(renumbering: Renumbering) -> Shift {
  last_shared = renumbering.aliases.last
  if max(last_shared, renumbering.base) >= digits.limit {
    return Shift { addend: 0, carry: 0, last_shared: u64.max_value() }
  }

  distance = renumbering.base - last_shared
  Shift {
    addend: digits.of_value(distance.floor_mod(digits.limit)),
    carry: u64(distance < 0),
    last_shared: digits.order(digits.of_value(last_shared)),
  }
}

// Returns the new number's digits, and 0 if they're right.
pub inline fn Shift.apply(self, number: u64) -> (u64, u64) {
  (sum, carry) = digits.add(number, @addend)
  (sum, if digits.order(number) > @last_shared { carry ^ @carry } else { 1 })
}

// The shared definitions that have low numbers, which is usually all of them.
const max_listed = 1 << 16

// By old number, the text of each new one, with its size in the last byte. It's 0 if there's none.
pub type SharedNumbers { spelled: List<u64> }

pub fn SharedNumbers.new(renumbering: Renumbering) -> SharedNumbers {
  var spelled = List<u64>()
  for number, joined in renumbering.aliases.joined {
    if number >= max_listed { break }
    text = "{joined}"
    if text.size >= 8 { continue }

    spelled.grow_to(number + 1, 0)
    spelled[number] = text.bytes.load_le64_padded() | (u64(text.size) << 56)
  }

  SharedNumbers { spelled }
}

// Returns the text of the new number, followed by filler, and its size.
pub inline fn SharedNumbers.find(self, number: u64) -> (u64, Size)? {
  text = try @spelled.get(Int(digits.value(number)))
  if text == 0 { none } else { (text, Int(text >> 56)) }
}
