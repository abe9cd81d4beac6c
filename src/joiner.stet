// Joins models in one pass: first the shared section of each, and then the rest of each.

import parallel
import ./data_section { DataSection }
import ./lengths { Unit }
import ./lexer { Batch, Chunk, Lexer }
import ./model { BadModel, Model }
import ./numbering { Renumbering }
import ./schema { Schema }
import ./shared_section { SharedSection }
import ./shared_table { SharedTable }

pub data Settings { schema: Schema, unit: Unit, max_shared_bytes: Size }
pub data Summary { entities: Int, merged: Int }

// `next_chunk` reads on in the model with that index, and returns an empty chunk at its end.
pub fn join<E>(
  model_count: Size,
  settings: Settings,
  next_chunk: fn(Size) -> Chunk fails E,
  write: fn([u8]) fails E,
) -> Summary fails BadModel | E {
  var known = SharedTable.new(settings.max_shared_bytes), out = List<u8>()
  var waiting = List<(Lexer, Model, SharedSection)>(), batch = Batch.new()
  write("MODEL {settings.unit.name};\n")
  for index in 0..model_count {
    var scanner = Lexer.new(), input = Model.new(index), section = SharedSection.new(settings.unit)
    while not section.has_ended {
      scanner.scan(next_chunk(index), edit batch)
      input.feed(edit batch)
      section.copy_from(edit input, settings.schema, edit known, edit out)
      write(out)
      out.clear()
    }

    waiting.push((scanner, input, section))
  }

  var last_number = known.last_given, entities = Int(known.last_given)
  write("DATA;\n")
  for (paused_scanner, paused_input, head) in take waiting {
    var scanner = paused_scanner, input = paused_input
    var section = DataSection.new(head.scale, Renumbering.new(head.aliases, last_number))
    while not input.has_last_batch() {
      // Another core finds the next chunk's tokens while this one copies the last chunk's.
      chunk = next_chunk(input.index)
      _ = parallel.both_complete(
        () => section.copy_from(edit input, settings.schema, edit out),
        () => scanner.scan(chunk, edit batch),
      )

      input.feed(edit batch)
      write(out)
      out.clear()
    }

    section.copy_from(edit input, settings.schema, edit out)
    write(out)
    out.clear()
    last_number = section.last_number else panic("a finished model has had its END")
    entities += section.entities
  }

  // This is the only END that's written, so the output of a failed join is never a whole model.
  write("END;\n")
  Summary { entities, merged: known.merged }
}
