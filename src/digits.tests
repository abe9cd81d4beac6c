type Small = Int where 0 <= it < limit
type Multiplier = u32 where it < 10_000

fn plain_digits(number: Int) -> u64 { toggle_text(number.zero_pad(8).bytes.load_le64(0)) }

test "every four digits are spelled and read back" {
  for number in 0..10_000 {
    for whole in [number, number * 10_000 + 9999] {
      expect of_value(whole) == plain_digits(whole) and value(of_value(whole)) == u64(whole)
    }

    for rest in [0, 9999] {
      expect split(u64(number * 10_000 + rest)) == (u64(number), u64(rest))
    }
  }
}

test "sums and order are those of the values" (first: Small, second: Small) {
  sum = first + second
  expect add(of_value(first), of_value(second)) == (plain_digits(sum % limit), u64(sum / limit))
  expect (order(of_value(first)) < order(of_value(second))) == (first < second)
}

test "products are those of the values" (number: Small, multiplier: Multiplier, carry: Multiplier) {
  product = number * multiplier + carry
  expect multiply(of_value(number), multiplier, carry)
    == (plain_digits(product % limit), u64(product / limit))
}
