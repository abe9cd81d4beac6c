// Renumbers a reference of up to eight digits, without turning it into a binary number if it's to
// an ordinary entity. Any other is left to numbering.stet.

import ./digits { are_digits, number_in }
import ./numbering { Renumbering }

// Adds to the number of an ordinary entity. To subtract, it adds the complement and drops a carry.
pub type Shift {
  addend: u64,
  carry: u64,
  last_shared: u64,  // as `digits.order` gives it
  pub readonly renumbering: ProofOnly<Renumbering>,
}
  claim if is_short(@renumbering) {
    are_digits(@addend)
      and number_in(@addend) - @carry * digits.limit
        == @renumbering.base - @renumbering.aliases.last
      and are_digits(digits.order(@last_shared))
      and number_in(digits.order(@last_shared)) == @renumbering.aliases.last
  } else {
    @last_shared == u64.max_value()
  }

spec fn is_short(renumbering: Renumbering) -> Bool {
  renumbering.aliases.last < digits.limit and renumbering.base < digits.limit
}

pub fn shift_of(renumbering: Renumbering) -> Shift {
  claim identical(result.renumbering, renumbering)

  last_shared = renumbering.aliases.last
  if max(last_shared, renumbering.base) >= digits.limit {
    return Shift {
      addend: 0,
      carry: 0,
      last_shared: u64.max_value(),
      renumbering: proof_only(renumbering),
    }
  }

  distance = renumbering.base - last_shared
  Shift {
    addend: digits.of_value(distance.floor_mod(digits.limit)),
    carry: u64(distance < 0),
    last_shared: digits.order(digits.of_value(last_shared)),
    renumbering: proof_only(renumbering),
  }
}

// Returns the new number's digits, and 0 if they're right.
pub inline fn Shift.apply(self, number: u64) -> (u64, u64) {
  spec target = @renumbering.target(number_in(number))

  // The new number is the one that the plain way gives.
  claim if are_digits(number) and result.1 == 0 {
    are_digits(result.0)
      and target == number_in(result.0)
      and number_in(number) > @renumbering.aliases.last
  }

  // It only gives up on a shared definition, or on more than eight digits.
  claim if are_digits(number)
      and is_short(@renumbering)
      and number_in(number) > @renumbering.aliases.last {
    if target is some(joined) and joined < digits.limit { result.1 == 0 }
  }

  proof if are_digits(number) and is_short(@renumbering) {
    digits.order_is_by_value(digits.order(@last_shared), number)
  }

  (sum, carry) = digits.add(number, @addend)
  prove (carry ^ @carry == 0) == (carry == @carry)
  (sum, if digits.order(number) > @last_shared { carry ^ @carry } else { 1 })
}

// The shared definitions that have low numbers, which is usually all of them.
const max_listed = 1 << 16

// By old number, the text of each new one, with its size in the last byte. It's 0 if there's none.
pub type SharedNumbers { spelled: List<u64>, pub readonly renumbering: ProofOnly<Renumbering> }
  claim every number, text in @spelled {
    text == 0 or is_new_number(@renumbering, number, text, Int(text >> 56))
  }

// Whether the text's first bytes are the new number of this shared definition.
pub spec fn is_new_number(renumbering: Renumbering, number: Int, text: u64, size: Int) -> Bool {
  number <= renumbering.aliases.last
    and renumbering.target(number) is some(joined)
    and joined >= 1
    and size == decimal(joined).size
    and size < 8
    and every at in 0..size { digits.byte_at(text, at) == decimal(joined)[at] }
}

pub fn SharedNumbers.new(renumbering: Renumbering) -> SharedNumbers {
  claim identical(result.renumbering, renumbering)

  var spelled = List<u64>()
  for number, joined in renumbering.aliases.joined {
    if number >= max_listed { break }
    text = "{joined}"
    if text.size >= 8 { continue }

    spelled.grow_to(number + 1, 0)
    spelled[number] = with_size(text.bytes)
  }

  SharedNumbers { spelled, renumbering: proof_only(renumbering) }
}

fn with_size(text: [u8]) -> u64 {
  require text.size < 8

  claim result >> 56 == text.size
  claim every at in 0..text.size { digits.byte_at(result, at) == text[at] }

  text.load_le64_padded() | (u64(text.size) << 56)
}

// Returns the text of the new number, followed by filler, and its size.
pub inline fn SharedNumbers.find(self, number: u64) -> (u64, Size)? {
  // It's the number that the plain way gives.
  claim if are_digits(number) and result is some((text, size)) {
    is_new_number(@renumbering, number_in(number), text, size)
  }

  text = try @spelled.get(Int(digits.value(number)))
  if text == 0 { none } else { (text, Int(text >> 56)) }
}
