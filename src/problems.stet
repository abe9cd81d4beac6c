// What can be wrong with a model, in the words that its user sees.

import ./lengths { Unit }
import ./lexer { max_word_size }

pub type Problem =
  | unexpected(expected: Text, found: Text)
  | unclosed(what: Text)
  | word_too_long
  | bad_number
  | unknown_type(name: Text)
  | shared_in_data(name: Text)
  | not_shared(name: Text)
  | wrong_field_count(name: Text, count: Int)
  | not_a_length(name: Text, field: Text)
  | not_a_point(name: Text, field: Text)
  | number_out_of_order(number: Int, previous: Int)
  | not_a_shared_definition(number: Int)
  | undefined(number: Int)
  | out_of_numbers(number: Int)
  | inexact_unit(from: Unit, to: Unit)
  | converted_too_long
  | moved_too_long
  | table_full(max_bytes: Int)

pub fn Problem.message(self) -> Text {
  match self {
    :unexpected(expected, found) => "expected {expected}, but found {found}"
    :unclosed(what) => "the file ends inside {what}"
    :word_too_long => "a name or a number is longer than {max_word_size} bytes"
    :bad_number => "an entity number has to be at least 1, and have at most 18 digits"
    :unknown_type(name) => "{name} isn't in the schema"
    :shared_in_data(name) => "{name} is a shared type, so it belongs before DATA"
    :not_shared(name) => "{name} isn't a shared type, so it belongs after DATA"
    :wrong_field_count(name, count) => "{name} has to have {count.with_noun("field", "fields")}"
    :not_a_length(name, field) =>
      "{name}'s {field} is a length, so it has to be a number, a list or $"
    :not_a_point(name, field) =>
      "{name}'s {field} is moved, so each number has to be in a list of two or three numbers or $"
    :number_out_of_order(number, previous) =>
      "#{number} is defined after #{previous}, but entity numbers have to rise"
    :not_a_shared_definition(number) => "#{number} isn't an earlier shared definition"
    :undefined(number) => "#{number} is referred to, but never defined"
    :out_of_numbers(number) => "#{number} would need more than 18 digits in the joined model"
    :inexact_unit(from, to) => "lengths in {from.name} can't all be written exactly in {to.name}"
    :converted_too_long => "a converted length would be longer than {max_word_size} bytes"
    :moved_too_long => "a moved coordinate would be longer than {max_word_size} bytes"
    :table_full(max_bytes) =>
      "the shared definitions come to more than {max_bytes} bytes (see --shared-bytes)"
  }
}
