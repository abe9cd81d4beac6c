// Finds the type of an ordinary entity with one hash and one comparison, and no branch on the name.

import masks
import ./schema { Schema }

// The most that an entry holds. A longer name or list of fields is left to the schema.
pub const max_heading = 32
pub const max_fields = 32

pub data Entry {
  heading: [u8; max_heading],  // the name and its (
  marks: [u8; max_fields],     // their flags
  field_count: Int where 0 <= it <= max_fields,
}

const slot_bits = 11
type Slot = Int where 0 <= it < 1 << slot_bits

// Each slot has the index of an entry. The first entry matches nothing.
pub type TypeTable { slots: [u16; 1 << slot_bits], entries: List<Entry> }

pub fn TypeTable.new(schema: Schema) -> TypeTable {
  blank = Entry { heading: [0; max_heading], marks: [0; max_fields], field_count: 0 }
  var types = TypeTable { slots: [0; 1 << slot_bits], entries: [blank] }
  for position in 0..schema.type_count() {
    declared = schema.type_at(position)
    size = declared.name.size
    if declared.is_shared or size >= max_heading or declared.fields.size > max_fields { continue }

    var entry = Entry { ..blank, field_count: declared.fields.size }
    entry.heading[..size + 1].copy_from("{declared.name}(")
    for at, field in declared.fields { entry.marks[at] = field.mark.flag }

    edit slot = types.slots[slot_of(entry.heading, size)]
    if slot == 0 {
      slot = u16(types.entries.size)
      types.entries.push(entry)
    }
  }

  types
}

// Returns the entry whose heading the text starts with. If there's none, the schema may still have
// the type, since two can't share a slot.
pub inline fn TypeTable.find(self, text: [u8]) -> read Entry? {
  require text.size == max_heading

  opens = masks.bitmask_x32(k => text[k] == '(')
  if opens == 0 { return none }

  entry = @entries[@slots[slot_of(text, opens.trailing_zeros())]]
  differences = masks.bitmask_x32(k => text[k] != entry.heading[k])
  if differences & (opens ^ (opens - 1)) == 0 { entry } else { none }
}

// Hashes the first and the last eight bytes of the heading.
inline fn slot_of(heading: [u8], name_size: Size) -> Slot {
  require name_size < heading.size, heading.size == max_heading

  first = heading.load_le64(0) <<% (8 * max(7 - name_size, 0))
  last = heading.load_le64(max(name_size - 7, 0)) <<% (8 * max(7 - name_size, 0))
  Int(((first +% last.rotate_left(29)) *% 0x9e37_79b9_7f4a_7c15) >> (64 - slot_bits))
}
