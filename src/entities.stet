// Checks a tile's entities against the schema, and finds out which of their numbers are lengths.

import masks
import ./amounts { starts_number }
import ./bits { block_size, is_marked }
import ./digits
import ./numbering { Number }
import ./schema { Mark, Schema }
import ./short_lengths
import ./spelling { named_at }
import ./tile { Masks, Position, Tile, max_blocks, max_size }
import ./type_table { TypeTable, max_fields, max_heading }

// A tile takes even (); for an entity, and every field takes two bytes.
const most_entities = max_size / 3
const most_fields = max_size / 2
const entities_at_once = 3

pub type Entities {
  pub readonly count: Size = 0,
  pub readonly first: Number = 1,
  pub readonly last: Number = 1,
  pub readonly lengths: Masks = [0; max_blocks],  // at the first digit
  positions: [u16; most_entities + entities_at_once] = [0; most_entities + entities_at_once],
  fields_before: [u16; max_blocks + 1] = [0; max_blocks + 1],  // for each block

  // Each field's mark, as its flag. The tile's fields are counted from 1 here.
  marks: [u8; most_fields + 2 * block_size] = [0; most_fields + 2 * block_size],
  flags: Masks = [0; max_blocks],
  unvisited: Masks = [0; max_blocks],
  switches: Masks = [0; max_blocks],
}

pub fn Entities.new() -> Entities { Entities {} }

// Whether each entity that the tile marks begins with a number, and those rise from first to last.
pub spec fn rise(tile: Tile, first: Int, last: Int) -> Bool {
  every start in 0..tile.size {
    if is_marked(tile.entities[..tile.blocks], start) {
      is_within(tile.text, start, first, last) and every earlier in 0..start {
        if is_marked(tile.entities[..tile.blocks], earlier) {
          are_in_order(tile.text, earlier, start)
        }
      }
    }
  }
}

pub spec fn is_within(text: [u8], start: Int, first: Int, last: Int) -> Bool {
  text.get(start) == '#'
    and if starts_number(text, start + 1) { first <= named_at(text, start + 1) <= last }
}

pub spec fn are_in_order(text: [u8], earlier: Int, later: Int) -> Bool {
  if starts_number(text, earlier + 1) and starts_number(text, later + 1) {
    named_at(text, earlier + 1) < named_at(text, later + 1)
  }
}

// Returns false if the parser would refuse any of them, or if their numbers don't rise.
pub fn Entities.check(edit self, tile: Tile, schema: Schema, types: TypeTable) -> Bool {
  claim if result { tile.may_have(@lengths) and rise(tile, @first, @last) }

  @check_numbers(tile) and @check_types(tile, schema, types) and @find_lengths(tile)
}

// It also moves each position on, from the entity's start to the name of its type.
simd fn Entities.check_numbers(edit self, tile: Tile) -> Bool {
  claim if result { rise(tile, @first, @last) }

  @count = bits.list_positions(tile.entities[..tile.blocks], entities_at_once, edit @positions)
  spec starts = bits.all_marked(tile.entities[..tile.blocks])
  var previous = 0
  for index, edit position in @positions[..@count] {
    invariant every later in index..@count { @positions[later] == starts[later] }
    invariant index == 0 or @first <= previous
    invariant every done in 0..index { is_within(tile.text, starts[done], @first, previous) }
    invariant every done in 0..index {
      every earlier in 0..done { are_in_order(tile.text, starts[earlier], starts[done]) }
    }

    start: Position = position

    // Nearly always, the number is short and the name follows its equals sign at once.
    word = digits.toggle_text(tile.text.load_le64(start + 1))
    used = digits.leading_bits(word)
    var number = Int(digits.value(digits.align(word, used))), name = start + Int(used >> 3) + 2
    if tile.text[start] != '#' or tile.text[name - 1] != '=' or tile.text[name] < 'A' {
      (number, name) = read_heading(tile, start) else return false
    }

    prove is_within(tile.text, start, number, number) by {
      if starts_number(tile.text, start + 1)
          and tile.text[start] == '#'
          and tile.text[start + 1 + Int(used >> 3)] == '=' {
        short_lengths.one_word_is_exact(tile.text, start + 1)
      }
    }

    if number <= previous { return false }
    if index == 0 { @first = number }
    previous = number
    position = u16(name)
  }

  proof bits.marks_are_in_order(tile.entities[..tile.blocks], tile.blocks * block_size)
  @last = previous
  true
}

simd fn Entities.check_types(edit self, tile: Tile, schema: Schema, types: TypeTable) -> Bool {
  var field_count = 0
  for block in 0..tile.blocks {
    @fields_before[block] = u16(field_count)
    field_count += tile.fields[block].count_ones()
  }

  var expected_fields = 0
  for index in 0..@count {
    name = Int(@positions[index])
    block = name / block_size
    fields =
      @fields_before[block] + (tile.fields[block] & bits.below(name % block_size)).count_ones()
    if fields != expected_fields { return false }

    if types.find(tile.text[name..name + max_heading]) is some(entry) {
      @marks[fields + 1..fields + 1 + max_fields].copy_from(entry.marks)
      expected_fields += entry.field_count
    } else {
      expected_fields += @note_fields(tile, name, schema, fields) else return false
    }
  }

  expected_fields == field_count
}

// Returns the number of the definition that starts here, and where its type's name is.
fn read_heading(tile: Tile, start: Position) -> (Number, Position)? {
  claim if result is some((number, _)) { is_within(tile.text, start, number, number) }

  if tile.text[start] != '#' { return none }
  number = try Number.of(try tile.text[start + 1..].span(decimal).parse_digits(10))
  equals = tile.token_after(start)
  if tile.text[equals] != '=' { return none }
  (number, tile.token_after(equals))
}

const decimal = ascii_set("0123456789")
const of_names = ascii_set_where(byte => byte is 'A'..='Z' | 'a'..='z' | '0'..='9' | '_')

// Looks in the schema for a type that the table didn't find, and returns its count of fields.
fn Entities.note_fields(
  edit self,
  tile: Tile,
  name: Position,
  schema: Schema,
  fields_before: Size,
) -> Size? {
  declared = schema.type_at(try schema.find(tile.text[name..tile.text.skip(name, of_names)]))
  if declared.is_shared or tile.text[tile.token_after(name)] != '(' { return none }
  if fields_before + declared.fields.size > most_fields { return none }

  for at, field in declared.fields { @marks[fields_before + 1 + at] = field.mark.flag }

  declared.fields.size
}

simd fn Entities.find_lengths(edit self, tile: Tile) -> Bool {
  claim tile.may_have(@lengths)

  @find_switches(tile, u8.max_value())
  var mistakes: u64 = 0
  for block in 0..tile.blocks {
    in_lengths = bits.running_parity(@switches[block])
    @lengths[block] = tile.numbers[block] & in_lengths
    mistakes |= tile.non_numbers[block] & in_lengths
  }

  mistakes == 0
}

// Marks the bytes from the start of each field that has this mark up to the start of the next
// field.
pub simd fn Entities.find_fields(edit self, tile: Tile, mark: Mark, edit found: Masks) {
  @find_switches(tile, mark.flag)
  for block in 0..tile.blocks { found[block] = bits.running_parity(@switches[block]) }
}

// How many of each block's fields one pass of `find_switches` takes. Any count gives the same
// answer, but one block with more costs the whole tile another pass. The models of slow/load.py
// have up to about 8 fields in a block, so this leaves room to spare.
const fields_at_once = 12

inline fn Entities.find_switches(edit self, tile: Tile, wanted: u8) {
  // Bit 0 is for the field that the block begins in, and the others for the fields that follow.
  for block in 0..tile.blocks {
    first = Int(@fields_before[block])
    @flags[block] = masks.bitmask_x64(k => @marks[first + k] & wanted != 0)
  }

  // A switch is the start of a field that differs from the one before, as to having a wanted mark.
  for block in 0..tile.blocks {
    flags = @flags[block]
    @switches[block] = bits.spread(flags, 0) & 1
    @flags[block] = flags ^ (flags >> 1)
    @unvisited[block] = tile.fields[block]
  }

  loop {
    var unvisited: u64 = 0
    for block in 0..tile.blocks {
      var flags = @flags[block], fields = @unvisited[block]
      @switches[block] ^= bits.deposit(edit flags, edit fields, fields_at_once)
      @flags[block] = flags
      @unvisited[block] = fields
      unvisited |= fields
    }

    if unvisited == 0 { break }
  }
}
