// Copies a model up to DATA, and leaves out each definition that the output already has.

import ./amounts { amount_of, is_number }
import ./floors { Candidate, Floors }
import ./keys { Value }
import ./lengths { Unit, unscaled }
import ./model { Model }
import ./numbering { Aliases, Number }
import ./parser { Meaning }
import ./problems { Problem }
import ./rounding
import ./schema { Schema }
import ./shared_table { Key, SharedTable }
import ./spelling
import ./transforms { Transform }

// A definition is held back until its end, when it's known whether it's a repeat.
type Pending {
  number: Number,
  text: List<u8> = [],  // as it would be written, from just after its number
  key: Key = [],
  has_unset_value: Bool = false,
  floor: Candidate = Candidate.new(),
}

pub type SharedSection {
  output_unit: Unit,
  pub readonly transform: Transform,
  pub readonly aliases: Aliases = Aliases.new(),
  pub readonly has_ended: Bool = false,
  pending: Pending? = none,
  drops_blanks: Bool = true,  // Whatever is left out takes the blanks after it along.
}

// The transform's scale is replaced once the model's own unit has been read.
pub fn SharedSection.new(output_unit: Unit, take transform: Transform) -> SharedSection {
  SharedSection { output_unit, transform }
}

// Copies as much of the section as the model has been fed.
pub fn SharedSection.copy_from(
  edit self,
  edit model: Model,
  schema: Schema,
  edit known: SharedTable,
  edit floors: Floors,
  edit out: List<u8>,
) {
  claim known.last_given >= old known.last_given
  claim if (old @aliases).are_at_most(old known.last_given) {
    @aliases.are_at_most(known.last_given)
  }

  index = model.index
  model.walk(schema, (meaning, bytes, start, end, parser) => {
    invariant known.last_given >= old known.last_given
    invariant if (old @aliases).are_at_most(old known.last_given) {
      @aliases.are_at_most(known.last_given)
    }

    text = bytes[start..end]
    if meaning is :definition(number) {
      known.make_room(text.size)
      @pending = Pending { number }
    } else if edit @pending is some(pending) {
      known.make_room(text.size)
      in_key = pending.key.size
      pending.add(meaning, text, @transform, @aliases)
      pending.floor.note(meaning, parser, schema, in_key, pending.key.size)
      if meaning is :entity_end {
        candidate = pending.floor
        (key, joined) = @end_definition(edit known, edit out)
        floors.note(parser.entity_type(schema), candidate, key, index, joined)
      }
    } else {
      @copy_between_definitions(meaning, text, edit out)
    }
  })
}

fn SharedSection.copy_between_definitions(
  edit self,
  meaning: Meaning,
  text: [u8],
  edit out: List<u8>,
) {
  if meaning is :unit(unit) {
    @transform.scale =
      lengths.scale_between(unit, @output_unit) else fail Problem.inexact_unit(unit, @output_unit)
  }

  @has_ended = meaning is :section_end
  if meaning is not :blank { @drops_blanks = meaning is not :comment }
  if not @drops_blanks { out.extend(text) }
}

// Returns its key, and its number in the joined model.
fn SharedSection.end_definition(
  edit self,
  edit known: SharedTable,
  edit out: List<u8>,
) -> (Key, Number) {
  // It gets the number of an earlier definition that has its key, and otherwise a new one.
  claim if succeeds and old @pending is some(ended) {
    @aliases.joined.get(ended.number) is some(joined)
      and if not ended.has_unset_value and (old known).number_for(ended.key) is some(earlier) {
        joined == earlier
      } else {
        joined > old known.last_given
          and (ended.has_unset_value or known.number_for(ended.key) == joined)
      }
  }

  pending = @pending.take() else panic("a definition has begun")

  // What's unknown can't be said to agree.
  placement = known.place(if pending.has_unset_value { none } else { pending.key })
  @drops_blanks = placement is :merged(_)
  number = match placement {
    :merged(earlier) => earlier
    :kept(given) => given
  }

  @aliases.add(pending.number, number)
  if placement is :kept(_) {
    spelling.add_reference(number, edit out)
    out.extend(pending.text)
  }

  (pending.key, number)
}

// What a token adds to a key. A string may come in pieces, which add up to the same.
spec fn value_of(meaning: Meaning, text: [u8], transform: Transform, aliases: Aliases) -> Value? {
  match meaning {
    :blank | :comment => none
    :reference(number) => :reference(aliases.joined.get(number) else 0)
    :coordinate(axis) if transform.move?.along(axis) is some(offset) =>
      :number(transform.scale.apply(amount_of(text)).plus(offset.amount()))
    :length | :coordinate(_) => :number(transform.scale.apply(amount_of(text)))
    :number => :number(amount_of(text))
    else => if text is [byte] and Value.mark(byte).is_valid() { :mark(byte) } else { :text(text) }
  }
}

// The key has no blanks or comments, and has every number in its shortest form. Only the text is
// rounded, so definitions that differ stay apart even if they're written alike.
fn Pending.add(edit self, meaning: Meaning, text: [u8], transform: Transform, aliases: Aliases) {
  claim if succeeds and (meaning is not :length | :coordinate(_) | :number or is_number(text)) {
    @key == old @key + (value_of(meaning, text, transform, aliases)?.spelled() else [])
  }

  claim if succeeds {
    @has_unset_value == (old @has_unset_value or meaning is :unset)
  }

  // A string, a comment or a plain number is written as it was read.
  claim if succeeds and meaning is :string | :verbatim | :comment | :number {
    @text == old @text + text
  }

  // With decimals, a length is written as its exact value in the key is rounded.
  claim if succeeds
      and meaning is :length | :coordinate(_)
      and is_number(text)
      and transform.decimals is not none {
    value_of(meaning, text, transform, aliases) is some(:number(exact))
      and @text == old @text + rounding.written(exact, transform.decimals)
  }

  match meaning {
    :blank | :comment => @text.extend(text)
    :reference(number) => {
      joined = aliases.refer(number)
      spelling.add_reference(joined, edit @text)
      spelling.add_reference(joined, edit @key)
    }
    :length | :coordinate(_) => {
      (in_key, in_text) = (@key.size, @text.size)
      spelling.add_unrounded(text, meaning.axis(), transform, edit @key)
      if transform.keeps_spelling(meaning.axis()) {
        @text.extend(text)
      } else {
        @text.extend(@key[in_key..])
        proof if value_of(meaning, text, transform, aliases) is some(:number(exact)) {
          rounding.text_rounds_as_amount(exact, transform.decimals)
        }

        rounding.round(in_text, transform.decimals, edit @text)
      }
    }
    :number => {
      @text.extend(text)
      unscaled.add_scaled(text, edit @key)
    }
    :unset | :string | :verbatim | :entity_end => {
      if meaning is :unset { @has_unset_value = true }
      @text.extend(text)
      @key.extend(text)
    }
    :frame | :unit(_) | :definition(_) | :section_end => panic("that can't be in a definition")
  }
}
