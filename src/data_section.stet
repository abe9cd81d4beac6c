// Copies the rest of a model, after DATA. Nearly all of a join's time is spent here.

import ./lengths { Scale, unscaled }
import ./model { Model }
import ./numbering { Highest, Renumbering }
import ./schema { Schema }
import ./spelling

pub type DataSection {
  scale: Scale,
  renumbering: Renumbering,
  pub readonly entities: Size = 0,
  pub readonly last_number: Highest? = none,  // It's known once END has been read.
  drops_blanks: Bool = true,  // Whatever is left out takes the blanks after it along.
}

pub fn DataSection.new(scale: Scale, take renumbering: Renumbering) -> DataSection {
  DataSection { scale, renumbering }
}

// Copies as much as the model has been fed.
pub fn DataSection.copy_from(edit self, edit model: Model, schema: Schema, edit out: List<u8>) {
  while model.has_tokens() { @copy_one_walk(edit model, schema, edit out) }
}

// The bytes between two changes are copied in one piece.
fn DataSection.copy_one_walk(edit self, edit model: Model, schema: Schema, edit out: List<u8>) {
  is_scaled = @scale != unscaled
  var copied = model.position()
  model.walk(schema, (meaning, bytes, start, end) => {
    match meaning {
      :verbatim | :number | :unset | :entity_end => {}
      :comment => @drops_blanks = false
      :blank => if @drops_blanks { copied = end }  // All before it is copied or dropped.
      :definition(number) => {
        out.extend(bytes[copied..start])
        spelling.add_reference(@renumbering.define(number), edit out)
        copied = end
        @entities += 1
        @drops_blanks = false
      }
      :reference(number) => {
        out.extend(bytes[copied..start])
        spelling.add_reference(@renumbering.refer(number), edit out)
        copied = end
      }
      :length => if is_scaled {
        out.extend(bytes[copied..start])
        spelling.add_length(bytes[start..end], @scale, edit out)
        copied = end
      }
      :frame | :section_end => {
        if meaning is :section_end { @last_number = @renumbering.finish() }
        out.extend(bytes[copied..start])
        copied = end
        @drops_blanks = true
      }
      :unit(_) => panic("the unit comes before DATA")
    }
  })

  out.extend(model.bytes_since(copied))
}
