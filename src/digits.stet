// Does decimal arithmetic on eight digits at a time, without turning them into a binary number.
//
// A u64 holds a digit in each byte, from 0 to 9. As in text, the first digit is in the lowest byte.

pub const count = 8
pub const limit = 100_000_000

const ones: u64 = 0x0101_0101_0101_0101
const zeros = ones * '0'
const top_bits = ones * 0x80

// Turns digits into their characters, and back. Any other ASCII byte becomes one above 9.
pub inline fn toggle_text(word: u64) -> u64 { word ^ zeros }

// Sets the top bit of the first byte that isn't a digit, and none before it. It has to be ASCII.
pub inline fn non_digits(word: u64) -> u64 { (word +% ones * (0x80 - 10)) & top_bits }

// How many digits the word starts with.
pub inline fn leading(word: u64) -> Int { non_digits(word).trailing_zeros() >> 3 }

// Keeps the first `size` digits, from 1 to 8, and puts zeros before them.
pub inline fn align(word: u64, size: Int) -> u64 { word <<% ((64 - 8 * size) & 63) }

// Returns a number that sorts as the digits' value does.
pub inline fn order(digits: u64) -> u64 { digits.swap_bytes() }

pub inline fn value(digits: u64) -> u64 {
  pairs = (digits *% 10 +% (digits >> 8)) & 0x00ff_00ff_00ff_00ff
  fours = (pairs *% 100 +% (pairs >> 16)) & 0x0000_ffff_0000_ffff
  (fours & 0xffff) * 10_000 + (fours >> 32)
}
