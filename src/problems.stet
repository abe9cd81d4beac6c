// What can be wrong with a model, in the words that its user sees.

pub type Problem =
  | number_out_of_order(number: Int, previous: Int)
  | not_a_shared_definition(number: Int)
  | undefined(number: Int)
  | out_of_numbers(number: Int)

pub fn Problem.message(self) -> Text {
  match self {
    :number_out_of_order(number, previous) =>
      "#{number} is defined after #{previous}, but entity numbers have to rise"
    :not_a_shared_definition(number) => "#{number} isn't an earlier shared definition"
    :undefined(number) => "#{number} is referred to, but never defined"
    :out_of_numbers(number) => "#{number} would need more than 18 digits in the joined model"
  }
}
