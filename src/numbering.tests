// The model has shared definitions #10 and #20, and 100 numbers have been given out before it.
fn sample(base: Highest = 100) -> Renumbering {
  var aliases = Aliases.new()
  aliases.add(10, 2)
  aliases.add(20, 1)
  Renumbering.new(aliases, base)
}

test "references follow their entities, forward and back" {
  var renumbering = sample()
  expect renumbering.define(21) == 101
  expect renumbering.refer(25) == 105
  expect renumbering.refer(10) == 2 and renumbering.refer(20) == 1
  expect renumbering.define(25) == 105
  expect renumbering.refer(21) == 101
  expect renumbering.finish() == 105
}

test "a number can't be used twice" {
  var aliases = Aliases.new(), renumbering = sample()
  aliases.add(3, 1)
  expect aliases.add(3, 2) fails :number_out_of_order(3, 3)
  expect renumbering.define(20) fails :number_out_of_order(20, 20)
  expect renumbering.define(30) == 110
  expect renumbering.define(29) fails :number_out_of_order(29, 30)
}

test "a reference that could land on another model's entity is refused" {
  var renumbering = sample()
  expect renumbering.refer(15) fails :not_a_shared_definition(15)
  expect renumbering.define(21) == 101 and renumbering.refer(22) == 102
  expect renumbering.finish() fails :undefined(22)
}

test "numbers run out at 18 digits" {
  var renumbering = sample(max_number - 1)
  expect renumbering.define(21) == max_number
  expect renumbering.refer(22) fails :out_of_numbers(22)
  expect renumbering.define(22) fails :out_of_numbers(22)
}
