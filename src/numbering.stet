// Decides which number each entity has in the joined model.
//
// The shared definitions of all models come first. After them, each model's ordinary entities are
// shifted to a range of their own, which takes no memory for each entity.

import ./problems { Problem }

pub const max_number = 999_999_999_999_999_999

pub type Number = Int where 1 <= it <= max_number

// The highest number so far, or 0 if there's none.
pub type Highest = Int where 0 <= it <= max_number

// The number that each of one model's shared definitions has in the joined model.
pub type Aliases { pub readonly joined: Map<Int, Number> = Map(), pub readonly last: Highest = 0 }
  claim every number, _ in @joined { 1 <= number <= @last }

pub fn Aliases.new() -> Aliases { Aliases {} }

pub spec fn Aliases.are_at_most(self, highest: Int) -> Bool {
  every _, joined in @joined { joined <= highest }
}

pub fn Aliases.add(edit self, number: Number, joined: Number) fails Problem {
  claim succeeds == (number > old @last)
  claim if succeeds { @joined.get(number) == joined and @last == number }

  // What an earlier number stands for never changes.
  claim every earlier, target in old @joined { @joined.get(earlier) == target }

  if number <= @last { fail :number_out_of_order(number, @last) }
  @joined[number] = joined
  @last = number
}

pub fn Aliases.refer(self, number: Number) -> Number fails Problem {
  claim succeeds == @joined.has(number)
  claim if succeeds { @joined.get(number) == result }

  @joined.get(number) else fail :not_a_shared_definition(number)
}

// Renumbers the data section of one model.
pub type Renumbering {
  pub readonly aliases: Frozen<Aliases>,  // Every core shares them.
  pub readonly base: Highest,             // the last number that was given out before this section
  pub readonly last_defined: Highest,     // in the model's own numbers
  pub readonly last_given: Highest,       // in the joined model's
  pub readonly highest_reference: Highest = 0,
}
  claim @last_defined >= @aliases.last
  claim @last_given == @base + (@last_defined - @aliases.last)

  // A number means the same throughout the section, before its definition and after it.
  claim every method { @base == old @base and identical(@aliases, old @aliases) }
  claim every method { @last_given >= old @last_given }
  claim every method { @highest_reference >= old @highest_reference }

pub fn Renumbering.new(take aliases: Aliases, base: Highest) -> Renumbering {
  claim result.base == base
    and result.last_given == base
    and identical(result.aliases.value, old aliases)

  last_defined = aliases.last
  Renumbering { aliases: Frozen.of(aliases), base, last_defined, last_given: base }
}

// What a number of this model stands for in the joined one.
pub spec fn Renumbering.target(self, number: Int) -> Int? {
  if number > @aliases.last {
    @base + (number - @aliases.last)
  } else if @aliases.joined.get(number) is some(joined) {
    joined
  } else {
    none
  }
}

// Whether the two give every number the same meaning.
pub spec fn Renumbering.is_like(self, other: Renumbering) -> Bool {
  @base == other.base and identical(@aliases, other.aliases)
}

// Returns the new number of an entity that's being defined.
pub fn Renumbering.define(edit self, number: Number) -> Number fails Problem {
  claim succeeds == (number > old @last_defined and @base + number - @aliases.last <= max_number)
  claim if succeeds { @target(number) == result }

  // No two entities get the same number, since each is above all that came before it.
  claim if succeeds { result > old @last_given and @last_given == result }

  if number <= @last_defined { fail :number_out_of_order(number, @last_defined) }
  joined = @shifted(number)
  @last_defined = number
  @last_given = joined
  joined
}

// Returns the new number for a reference, which may be to an entity that's still to come.
pub fn Renumbering.refer(edit self, number: Number) -> Number fails Problem {
  claim succeeds == (@target(number) is some(joined) and joined <= max_number)
  claim if succeeds { @target(number) == result and @highest_reference >= number }

  @highest_reference = max(@highest_reference, number)
  @look_up(number)
}

// The same, for a caller that keeps track of the highest reference itself.
pub fn Renumbering.look_up(self, number: Number) -> Number fails Problem {
  claim succeeds == (@target(number) is some(joined) and joined <= max_number)
  claim if succeeds { @target(number) == result }

  if number <= @aliases.last { @aliases.refer(number) } else { @shifted(number) }
}

fn Renumbering.shifted(self, number: Number) -> Number fails Problem {
  Number.of(@base + (number - @aliases.last)) else fail :out_of_numbers(number)
}

// Ends the section, and returns the base for the next one.
pub fn Renumbering.finish(self) -> Highest fails Problem {
  claim succeeds == (@highest_reference <= @last_defined)
  claim if succeeds { result == @last_given }

  // No reference to an ordinary entity lands on an earlier model's entity, or on a later one's.
  claim if succeeds {
    every number in @aliases.last + 1..=@highest_reference {
      @target(number) is some(joined) and @base < joined <= result
    }
  }

  if @highest_reference > @last_defined { fail :undefined(@highest_reference) }
  @last_given
}

// A reference can't land on another ordinary entity of its own model either. Unlike
// `no_number_is_given_twice`, which is about finished models, this holds partway through one, and
// for numbers that are referred to before they're defined.
pub proof fn ordinary_entities_stay_apart(renumbering: Renumbering, first: Number, second: Number) {
  require renumbering.aliases.last < first < second

  claim renumbering.target(first) != renumbering.target(second)
}

// How a whole join has numbered its models.
pub spec data Numbers { last_shared: Int, models: List<Renumbering> }

pub spec fn Numbers.base_of(self, index: Int) -> Int {
  if 0 < index <= @models.size { @models[index - 1].last_given } else { @last_shared }
}

// Each model begins where the one before it ended, and refers to nothing past its own end.
pub spec fn Numbers.are_in_turn(self) -> Bool {
  every index, model in @models {
    model.base == @base_of(index)
      and model.aliases.value.are_at_most(@last_shared)
      and model.highest_reference <= model.last_defined
  }
}

proof fn bases_rise(numbers: Numbers, first: Int, second: Int) {
  require numbers.are_in_turn(), 0 <= first <= second <= numbers.models.size
  decreases second

  claim numbers.base_of(first) <= numbers.base_of(second)

  if first < second { bases_rise(numbers, first, second - 1) }
}

// An ordinary entity's new number is no other's, in its own model or another, and no shared
// definition's. So a reference to anything else doesn't land on it either.
pub proof fn no_number_is_given_twice(
  numbers: Numbers,
  index: Int,
  number: Int,
  other_index: Int,
  other_number: Int,
) {
  require numbers.are_in_turn(),
    0 <= index < numbers.models.size,
    0 <= other_index < numbers.models.size

  spec model = numbers.models[index]
  spec other = numbers.models[other_index]

  require model.aliases.last < number <= model.last_defined
  require other_number <= max(other.last_defined, other.highest_reference)

  claim model.target(number) is some(joined) and joined > numbers.last_shared
  claim if model.target(number) == other.target(other_number) {
    index == other_index and number == other_number
  }

  bases_rise(numbers, 0, index)
  if other_index < index { bases_rise(numbers, other_index + 1, index) }
}
