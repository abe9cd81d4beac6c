// Says what a shared definition's key is made of, and proves that two keys are equal only if the
// definitions agree. It's all proof, and shared_section.stet builds the keys.

import ./amounts { Amount, amount_of, is_number, shortest }
import ./lengths { Scale, Unit, in_micrometers }

// One token of a definition, after its own number. Blanks and comments don't count.
pub spec type Value =
  | mark(u8)        // = ( ) , or ;
  | text(List<u8>)  // a name, a whole string or $
  | number(Amount)  // after any conversion and any move
  | reference(Int)  // by its new number

pub spec fn Value.spelled(self) -> [u8] {
  match self {
    :mark(byte) => [byte]
    :text(bytes) => bytes
    :number(amount) => shortest(amount)
    :reference(joined) => ['#'] + signed_decimal(joined)
  }
}

pub spec fn key_of(values: [Value]) -> [u8] {
  first = values.first() else return []
  first.spelled() + key_of(values[1..])
}

pub spec fn Value.agrees_with(self, other: Value) -> Bool {
  if self is :number(amount) and other is :number(other_amount) {
    amount.equals(other_amount)
  } else {
    self == other
  }
}

pub spec fn all_agree(first: [Value], second: [Value]) -> Bool {
  first.size == second.size and every at in 0..first.size { first[at].agrees_with(second[at]) }
}

spec fn is_mark(byte: u8) -> Bool { byte is '=' | '(' | ')' | ',' | ';' }

spec fn quotes_in(text: [u8]) -> Int { text.count(byte => byte == '\'') }

// Any marks that it has are between quotes.
spec fn is_one_token(text: [u8]) -> Bool {
  text.size > 0 and quotes_in(text) % 2 == 0 and every at in 0..text.size {
    if is_mark(text[at]) { quotes_in(text[..at]) % 2 == 1 }
  }
}

pub spec fn Value.is_valid(self) -> Bool {
  match self {
    :mark(byte) => is_mark(byte)
    :text(bytes) => is_one_token(bytes) and bytes[0] is not '#' | '-' | '0'..='9'
    :number(amount) => amount.places >= 0
    :reference(_) => true
  }
}

// This much of the grammar is all that the proof needs: a mark follows every other token.
pub spec fn is_definition(values: [Value]) -> Bool {
  every at, value in values {
    value.is_valid()
      and (value is :mark(_) or (at + 1 < values.size and values[at + 1] is :mark(_)))
  }
}

// Two definitions have the same key exactly when they agree in every token, whatever their type.
pub proof fn equal_keys_agree(first: [Value], second: [Value]) {
  require is_definition(first), is_definition(second)
  decreases first.size

  claim (key_of(first) == key_of(second)) == all_agree(first, second)

  // A token ends at the first mark that's outside the quotes, so equal keys begin with equal ones.
  if first.size > 0 { first_token(first) }
  if second.size > 0 { first_token(second) }
  if first.size == 0 or second.size == 0 { return }

  equal_keys_agree(first[1..], second[1..])
  spelled_alike(first[0], second[0])
}

// The tokens of =FLOOR(name,height);
pub spec fn floor(name: [u8], height: Amount) -> [Value] {
  [
    :mark('='),
    :text("FLOOR".bytes),
    :mark('('),
    :text(name),
    :mark(','),
    :number(height),
    :mark(')'),
    :mark(';'),
  ]
}

// Two floors have the same key exactly when they have the same name, and are exactly as high.
pub proof fn equal_floors(
  to: Unit,
  name: [u8],
  height: [u8],
  unit: Unit,
  scale: Scale,
  other_name: [u8],
  other_height: [u8],
  other_unit: Unit,
  other_scale: Scale,
) {
  require Value.text(name).is_valid(), lengths.scale_between(unit, to) == scale
  require Value.text(other_name).is_valid(), lengths.scale_between(other_unit, to) == other_scale

  spec first = floor(name, scale.apply(amount_of(height)))
  spec second = floor(other_name, other_scale.apply(amount_of(other_height)))
  claim (key_of(first) == key_of(second))
    == (name == other_name
      and in_micrometers(height, unit).equals(in_micrometers(other_height, other_unit)))

  equal_keys_agree(first, second)
  amounts.one_spelling(scale.apply(amount_of(height)), other_scale.apply(amount_of(other_height)))
  lengths.equal_once_converted(to, height, unit, scale, other_height, other_unit, other_scale)
}

// The same goes for heights that have been moved, which offsets.move_is_exact says are exact.
pub proof fn equal_moved_floors(
  name: [u8],
  height: Amount,
  other_name: [u8],
  other_height: Amount,
) {
  require Value.text(name).is_valid(), Value.text(other_name).is_valid()
  require height.places >= 0, other_height.places >= 0

  claim (key_of(floor(name, height)) == key_of(floor(other_name, other_height)))
    == (name == other_name and height.equals(other_height))

  equal_keys_agree(floor(name, height), floor(other_name, other_height))
}

proof fn has_no_marks(text: [u8]) {
  require text.size > 0, every byte in text { byte != '\'' and not is_mark(byte) }

  claim is_one_token(text)
}

proof fn has_its_own_start(value: Value) {
  require value.is_valid()

  spec text = value.spelled()
  claim text.size > 0, value is :mark(_) or is_one_token(text)
  claim is_mark(text[0]) == (value is :mark(_))
  claim (text[0] == '#') == (value is :reference(_))
  claim (text[0] is '-' | '0'..='9') == (value is :number(_))

  if value is :number(amount) { amounts.shortest_reads_back(amount) }
  if value is :number(_) | :reference(_) { has_no_marks(text) }
}

proof fn spelled_alike(first: Value, second: Value) {
  require first.is_valid(), second.is_valid()

  claim (first.spelled() == second.spelled()) == first.agrees_with(second)

  has_its_own_start(first)
  if first is :number(amount) and second is :number(other) { amounts.one_spelling(amount, other) }
}

proof fn first_token(values: [Value]) {
  require is_definition(values), values.size > 0

  spec head = values[0].spelled()
  spec key = key_of(values)
  claim values[0].is_valid(), 0 < head.size <= key.size, key[..head.size] == head
  claim is_mark(key[0]) == (values[0] is :mark(_))
  claim values[0] is :mark(_)
    or (is_one_token(head) and head.size < key.size and is_mark(key[head.size]))

  has_its_own_start(values[0])
}
