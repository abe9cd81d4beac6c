// Does decimal arithmetic on eight digits at a time, without turning them into a binary number.
//
// A u64 holds a digit in each byte, from 0 to 9. As in text, the first digit is in the lowest byte.

pub const count = 8
pub const limit = 100_000_000

const ones: u64 = 0x0101_0101_0101_0101
const zeros = ones * '0'
const top_bits = ones * 0x80

pub spec fn byte_at(word: u64, at: Int) -> u8 {
  require 0 <= at < count

  u8.wrap(word >> (8 * at))
}

pub spec fn are_digits(word: u64) -> Bool {
  every at in 0..count { byte_at(word, at) <= 9 }
}

// How many of its bytes are digits, before the first that isn't.
pub spec fn leading_count(word: u64) -> Int {
  opaque

  claim 0 <= result <= count
  claim every at in 0..result { byte_at(word, at) <= 9 }
  claim result == count or byte_at(word, result) > 9

  if byte_at(word, 0) > 9 { return 0 }
  if byte_at(word, 1) > 9 { return 1 }
  if byte_at(word, 2) > 9 { return 2 }
  if byte_at(word, 3) > 9 { return 3 }
  if byte_at(word, 4) > 9 { return 4 }
  if byte_at(word, 5) > 9 { return 5 }
  if byte_at(word, 6) > 9 { return 6 }
  if byte_at(word, 7) > 9 { return 7 }
  count
}

// The number that a word's digits stand for.
pub spec fn number_in(word: u64) -> Int {
  claim result >= 0
  claim if are_digits(word) { result < limit }

  10_000 * four_from(word, 0) + four_from(word, 4)
}

spec fn four_from(word: u64, at: Int) -> Int {
  require 0 <= at <= 4

  1000 * byte_at(word, at)
    + 100 * byte_at(word, at + 1)
    + 10 * byte_at(word, at + 2)
    + byte_at(word, at + 3)
}

pub proof fn only_zero_is_zero(word: u64) { claim (number_in(word) == 0) == (word == 0) }

pub spec fn text_of(word: u64) -> [u8] {
  opaque

  claim result.size == count
  claim every at in 0..count { result[at] == byte_at(word, at) ^ '0' }

  range_list(0, count).map(at => byte_at(word, at) ^ '0')
}

pub proof fn text_reads_back(word: u64) {
  require are_digits(word)

  spec text = text_of(word)
  claim every at in 0..count { text[at] == '0' + byte_at(word, at) }
  claim value_of_digits(text, 10) == number_in(word)

  prove every at in 0..count {
    value_of_digits(text[..at + 1], 10) == value_of_digits(text[..at], 10) * 10 + byte_at(word, at)
  }
}

// Turns digits into their characters, and back. Any other byte becomes one above 9.
pub inline fn toggle_text(word: u64) -> u64 {
  claim every at in 0..count { byte_at(result, at) == byte_at(word, at) ^ '0' }

  word ^ zeros
}

// Sets the top bit of the first byte that isn't a digit, and none before it.
pub inline fn non_digits(word: u64) -> u64 { ((word +% ones * (0x80 - 10)) | word) & top_bits }

// How many bits the digits at the start of the word take up.
pub inline fn leading_bits(word: u64) -> u64 {
  claim result == 8 * leading_count(word)

  u64(non_digits(word).trailing_zeros()) & ~u64(7)
}

// Keeps the digits in the first 8 to 64 bits, and puts zeros before them.
pub inline fn align(word: u64, bits: u64) -> u64 {
  spec size = bits / 8
  claim if 8 <= bits <= 64 and bits % 8 == 0 {
    every at in 0..count {
      byte_at(result, at) == if at + size < count { 0 } else { byte_at(word, at + size - count) }
    }
  }

  word <<% Int((0 -% bits) & 63)
}

// Returns a number that sorts as the digits' value does.
pub inline fn order(digits: u64) -> u64 { digits.swap_bytes() }

pub proof fn order_is_by_value(first: u64, second: u64) {
  require are_digits(first), are_digits(second)

  claim (order(first) < order(second)) == (number_in(first) < number_in(second))
}

pub inline fn value(digits: u64) -> u64 {
  claim if are_digits(digits) { result == number_in(digits) }

  (high, low) = halves(digits)
  high * 10_000 + low
}

// Returns the values of the first four digits and of the last four.
inline fn halves(digits: u64) -> (u64, u64) {
  claim if are_digits(digits) { result.0 == four_from(digits, 0) }
  claim if are_digits(digits) { result.1 == four_from(digits, 4) }

  pairs = ((digits <<% 3) +% (digits <<% 1) +% (digits >> 8)) & 0x00ff_00ff_00ff_00ff
  (join_pairs(pairs), join_pairs(pairs >> 32))
}

inline fn join_pairs(pairs: u64) -> u64 {
  (((pairs & 0xffff_ffff) * ((100 << 16) + 1)) >> 16) & 0xffff
}

// The opposite of `value`.
pub fn of_value(number: Int) -> u64 {
  require 0 <= number < limit

  claim are_digits(result), number_in(result) == number

  join_fours(of_four(u64(number / 10_000)), of_four(u64(number % 10_000)))
}

// Returns the last eight digits of digits * multiplier + carry, and the next carry. The multiplier
// and the carries are below 10,000.
pub inline fn multiply(digits: u64, multiplier: u32, carry: u64) -> (u64, u64) {
  claim if are_digits(digits) and multiplier < 10_000 and carry < 10_000 {
    are_digits(result.0)
      and result.1 < 10_000
      and result.1 * limit + number_in(result.0) == number_in(digits) * multiplier + carry
  }

  (high, low) = halves(digits)
  (from_low, new_low) = split(low * u64(multiplier) +% carry)
  (from_high, new_high) = split(high * u64(multiplier) +% from_low)
  (join_fours(of_four(new_high), of_four(new_low)), from_high)
}

inline fn join_fours(high: u64, low: u64) -> u64 {
  claim if high < 1 << 32 {
    every at in 0..4 {
      byte_at(result, at) == byte_at(high, at) and byte_at(result, at + 4) == byte_at(low, at)
    }
  }

  high | (low <<% 32)
}

// Divides a number below the limit by 10,000, and gives the remainder too.
inline fn split(number: u64) -> (u64, u64) {
  claim if number < limit { result.0 == number / 10_000 and result.1 == number % 10_000 }

  quotient = ((number & 0xffff_ffff) * 109_951_163) >> 40
  (quotient, number -% quotient * 10_000)
}

// Returns the digits of a number below 10,000. It divides by 100, and then both halves by 10.
inline fn of_four(number: u64) -> u64 {
  claim if number < 10_000 {
    result < 1 << 32 and are_digits(result) and four_from(result, 0) == number
  }

  hundreds = ((number & 0xffff_ffff) * 5243) >> 19
  pairs = (number <<% 16) -% (hundreds & 0xffff_ffff) * ((100 << 16) - 1)
  tens = (((pairs & 0xffff_ffff) * 103) >> 10) & 0x000f_000f
  (pairs <<% 8) -% tens * ((10 << 8) - 1)
}

// Returns the last eight digits of the sum, and 1 if there's a ninth, or else 0. The 246 that's
// added to each byte makes it carry at 10, and is taken off again from those that didn't.
pub inline fn add(first: u64, second: u64, carry_in: u64 = 0) -> (u64, u64) {
  claim if are_digits(first) and are_digits(second) and carry_in <= 1 {
    are_digits(result.0)
      and result.1 * limit + number_in(result.0) == number_in(first) + number_in(second) + carry_in
  }

  sum = order(first) +% order(second) +% ones * 246 +% carry_in
  kept = sum & top_bits
  total = order((sum & (ones * 0x0f)) -% ((kept >> 5) | (kept >> 6)))
  carry = ~sum >> 63

  // Each digit is what adding on paper gives. A byte that didn't carry has its top bit set.
  prove if are_digits(first) and are_digits(second) and carry_in <= 1 {
    every at in 0..count {
      byte_at(total, at) <= 9
        and byte_at(total, at) + 10 * carry_from(sum, at)
          == byte_at(first, at)
            + byte_at(second, at)
            + if at == count - 1 { Int(carry_in) } else { carry_from(sum, at + 1) }
    }
  } by bits

  prove carry == carry_from(sum, 0)

  (total, carry)
}

spec fn carry_from(sum: u64, at: Int) -> Int {
  if 0 <= at < count and not has_bit(sum, 63 - 8 * at) { 1 } else { 0 }
}

// Takes each digit from 9, or leaves them as they are.
pub inline fn complement_if(digits: u64, is_wanted: Bool) -> u64 {
  claim if are_digits(digits) {
    are_digits(result)
      and number_in(result)
        == if is_wanted { limit - 1 - number_in(digits) } else { number_in(digits) }
  }

  if is_wanted { ones * 9 -% digits } else { digits }
}
