// Follows a model's grammar a token at a time, and says what each token means:
//
//   MODEL mm;
//   #1=FLOOR('Ground',0);
//   DATA;
//   #2=WALL('North',#1,((0,0),(4500,0)),$,BRICK);
//   END;
//
// It keeps no tokens and counts open lists, so no entity is too long or too deep for it.

import ./lengths { Unit }
import ./lexer { State, max_word_size }
import ./moves { Axis }
import ./numbering { Number }
import ./points { Points }
import ./problems { Problem }
import ./schema { EntityType, Mark, Schema }

pub type Meaning =
  | blank
  | comment
  | frame  // part of MODEL, DATA or END
  | unit(Unit)
  | definition(Number)
  | reference(Number)
  | length
  | coordinate(Axis)  // only in a model that a move names
  | number            // one that isn't a length
  | unset
  | string    // or a piece of one
  | verbatim  // a name or punctuation
  | entity_end
  | section_end  // the semicolon after DATA or END

// The axis that a length is on, if it's a coordinate.
pub inline fn Meaning.axis(self) -> Axis? {
  if self is :coordinate(axis) { axis } else { none }
}

table Expected | description: Str {
  header       | "MODEL"
  unit         | "a unit (mm, cm, m, inch or ft)"
  header_end   | "a semicolon"
  shared       | "a definition or DATA"
  entity       | "a definition or END"
  equals       | "an equals sign"
  type_name    | "the name of a type"
  fields       | "("
  first_value  | "a value or )"
  value        | "a value"
  separator    | "a comma or )"
  entity_end   | "a semicolon"
  data_end     | "a semicolon"
  model_end    | "a semicolon"
  nothing      | "nothing after END"
}

pub type Parser {
  expected: Expected = :header,
  is_moved: Bool,
  is_in_data: Bool = false,
  type_position: Int = 0,  // of the current entity's type, in the schema
  field: Size = 0,
  mark: Mark = :plain,  // that field's, though only a moved model has more than lengths
  points: Points = Points.new(),
  depth: Int = 0,  // 1 among an entity's fields, and more in a list
}

pub fn Parser.new(is_moved: Bool) -> Parser { Parser { is_moved } }

// Starts after DATA, and between two entities.
pub fn Parser.in_data(is_moved: Bool) -> Parser {
  Parser { expected: :entity, is_moved, is_in_data: true }
}

pub fn Parser.awaits_entity(self) -> Bool { @expected is :entity }

// Ask this once an entity's type has been accepted.
pub inline fn Parser.entity_type(self, schema: Schema) -> read EntityType {
  schema.type_at(@type_position)
}

// Returns the field that the value just accepted is the whole of, or none if it's in a list.
pub inline fn Parser.whole_field(self) -> Size? {
  if @depth == 1 { @field } else { none }
}

pub inline fn Parser.accept(edit self, kind: State, text: [u8], schema: Schema) -> Meaning {
  // Only a reference is renumbered, and only a number in a length's field is converted.
  claim if succeeds and result is :definition(_) | :reference(_) { kind is :reference }
  claim if succeeds and result is :length { kind is :integer | :decimal and @mark is :length }
  claim if succeeds and result is :coordinate(axis) {
    kind is :integer | :decimal and (@mark == axis.mark or @mark is :points)
  }

  claim if succeeds and kind is :in_string | :string { result is :string }

  // No reference is overlooked.
  claim if succeeds and kind is :reference { result is :definition(_) | :reference(_) }

  // It awaits an entity just after the semicolon that ends one, or DATA, and the gaps that follow.
  claim if succeeds {
    @awaits_entity()
      == if kind is :blank | :in_comment | :comment {
        (old self).awaits_entity()
      } else {
        kind is :semicolon
          and (old @expected is :data_end or (old @expected is :entity_end and @is_in_data))
      }
  }

  // An entity only ends after the ) that closes its fields.
  claim if succeeds and @expected is :entity_end and old @expected is not :entity_end {
    kind is :close and @depth <= 0
  }

  if text.size > max_word_size and kind.is_word { fail Problem.word_too_long }
  if kind is :blank { return :blank }
  if kind is :in_comment | :comment { return :comment }

  match @expected {
    :first_value | :value => @accept_value(kind, text, schema)
    :separator if kind is :comma => @next_value(schema)
    :separator if kind is :close => @close_list(schema)
    :shared | :entity if kind is :reference => @advance(:equals, :definition(parse_number(text)))
    :equals if kind is :equals => @advance(:type_name, :verbatim)
    :type_name if kind is :word => @accept_type(text, schema)
    :fields if kind is :open => @open_list()
    :entity_end if kind is :semicolon =>
      @advance(if @is_in_data { :entity } else { :shared }, :entity_end)
    else => @accept_frame(kind, text)
  }
}

fn Parser.advance(edit self, expected: Expected, meaning: Meaning) -> Meaning {
  @expected = expected
  meaning
}

fn Parser.accept_frame(edit self, kind: State, text: [u8]) -> Meaning {
  match (@expected, kind) {
    (:header, :word) if text == "MODEL" => @advance(:unit, :frame)
    (:unit, :word) if Unit.from_name(text.utf8_lossy()) is some(unit) =>
      @advance(:header_end, :unit(unit))
    (:header_end, :semicolon) => @advance(:shared, :frame)
    (:shared, :word) if text == "DATA" => @advance(:data_end, :frame)
    (:data_end, :semicolon) => {
      @is_in_data = true
      @advance(:entity, :section_end)
    }
    (:entity, :word) if text == "END" => @advance(:model_end, :frame)
    (:model_end, :semicolon) => @advance(:nothing, :section_end)
    else => fail @unexpected(kind, text)
  }
}

fn Parser.accept_type(edit self, name: [u8], schema: Schema) -> Meaning {
  @type_position = schema.find(name) else fail Problem.unknown_type(name.utf8_lossy())
  entity_type = @entity_type(schema)
  if entity_type.is_shared and @is_in_data { fail Problem.shared_in_data(entity_type.name) }
  if not entity_type.is_shared and not @is_in_data { fail Problem.not_shared(entity_type.name) }

  @field = 0
  @begin_field(entity_type.fields.first()?.mark else :plain)
  @advance(:fields, :verbatim)
}

inline fn Parser.begin_field(edit self, mark: Mark) {
  @mark = if mark.is_length() and not @is_moved { :length } else { mark }
}

inline fn Parser.accept_value(edit self, kind: State, text: [u8], schema: Schema) -> Meaning {
  match kind {
    :integer | :decimal => @advance(:separator, @accept_number(schema))
    :unset => {
      if @mark is :points {
        @points.add_unset() catch _ { fail @not_a_point(schema) }
      }

      @advance(:separator, :unset)
    }
    :open => {
      if @mark is :points {
        @points.open_list() catch _ { fail @not_a_point(schema) }
      }

      @open_list()
    }
    :close if @expected is :first_value => @close_list(schema)
    :reference | :string | :in_string | :word if @mark.is_length() => {
      entity_type = @entity_type(schema)
      fail Problem.not_a_length(entity_type.name, entity_type.fields[@field].name)
    }
    :reference => @advance(:separator, :reference(parse_number(text)))
    :word => @advance(:separator, :verbatim)
    :string => @advance(:separator, :string)
    :in_string => :string
    else => fail @unexpected(kind, text)
  }
}

inline fn Parser.accept_number(edit self, schema: Schema) -> Meaning {
  match @mark {
    :plain => :number
    :length => :length
    :x => :coordinate(:x)
    :y => :coordinate(:y)
    :z => :coordinate(:z)
    :points => :coordinate(@points.add_number() catch _ { fail @not_a_point(schema) })
  }
}

fn Parser.open_list(edit self) -> Meaning {
  @depth += 1
  @advance(:first_value, :verbatim)
}

// A wrong count of fields is refused, since the wrong ones might be taken for lengths.
inline fn Parser.next_value(edit self, schema: Schema) -> Meaning {
  if @depth == 1 {
    @field += 1
    field = @entity_type(schema).fields.get(@field) else fail @wrong_field_count(schema)
    @begin_field(field.mark)
  }

  @advance(:value, :verbatim)
}

inline fn Parser.close_list(edit self, schema: Schema) -> Meaning {
  if @mark is :points {
    @points.close_list() catch _ { fail @not_a_point(schema) }
  }

  @depth -= 1
  if @depth > 0 { return @advance(:separator, :verbatim) }

  count = if @expected is :first_value { 0 } else { @field + 1 }
  if count != @entity_type(schema).fields.size { fail @wrong_field_count(schema) }
  @advance(:entity_end, :verbatim)
}

// Call this at the end of the input, so that a model that's cut short is refused.
pub fn Parser.finish(self) {
  if @expected is not :nothing {
    fail Problem.unexpected(@expected.description, "the end of the file")
  }
}

fn Parser.unexpected(self, kind: State, text: [u8]) -> Problem {
  :unexpected(
    @expected.description,
    if kind is :word { text.utf8_lossy() } else { kind.description },
  )
}

fn Parser.wrong_field_count(self, schema: Schema) -> Problem {
  entity_type = @entity_type(schema)
  :wrong_field_count(entity_type.name, entity_type.fields.size)
}

fn Parser.not_a_point(self, schema: Schema) -> Problem {
  entity_type = @entity_type(schema)
  :not_a_point(entity_type.name, entity_type.fields[@field].name)
}

pub inline fn parse_number(reference: [u8]) -> Number {
  claim if succeeds { result == value_of_digits(reference[1..], 10) }

  value = reference[1..].parse_digits(10) else fail Problem.bad_number
  Number.of(value) else fail Problem.bad_number
}
