// Joins models in one pass: first the shared section of each, and then the rest of each.

import cores
import ./copier { Copier }
import ./data_section { DataSection }
import ./lengths { Unit }
import ./lexer { Batch, Chunk, Lexer }
import ./model { BadModel, Model }
import ./numbering { Renumbering }
import ./schema { Schema }
import ./shared_section { SharedSection }
import ./shared_table { SharedTable }
import ./stretches { Plan }
import ./type_table { TypeTable }

pub data Settings { schema: Schema, unit: Unit, max_shared_bytes: Size }
pub data Summary { entities: Int, merged: Int }

// `next_chunk` reads on in an input, and returns an empty chunk at its end. It and `write` may run
// on any core, in the order of the output. `flush` runs on the caller's core, at the end and
// after at most `chunks_per_flush` chunks, for an output that can't be moved to another.
pub fn join<I: Owned, O: Owned, E: Copy>(
  settings: Settings,
  take inputs: List<I>,
  next_chunk: concurrent fn(edit I) -> Chunk fails E,
  take output: O,
  write: concurrent fn(edit O, [u8]) fails E,
  chunks_per_flush: Size,
  flush: fn(edit O) fails E,
) -> (Summary, O) fails BadModel | E {
  var known = SharedTable.new(settings.max_shared_bytes), out = List<u8>()
  var waiting = List<(I, Lexer, Model, SharedSection)>(), batch = Batch.new()
  write(edit output, "MODEL {settings.unit.name};\n")
  for index, unread in take inputs {
    var reader = unread
    var scanner = Lexer.new(), input = Model.new(index), section = SharedSection.new(settings.unit)
    while not section.has_ended {
      scanner.scan(next_chunk(edit reader), edit batch)
      input.feed(edit batch)
      section.copy_from(edit input, settings.schema, edit known, edit out)
      write(edit output, out)
      flush(edit output)
      out.clear()
    }

    waiting.push((reader, scanner, input, section))
  }

  var last_number = known.last_given, entities = Int(known.last_given)
  types = TypeTable.new(settings.schema)
  write(edit output, "DATA;\n")
  for (reader, scanner, input, head) in take waiting {
    section = DataSection.new(head.scale, Renumbering.new(head.aliases, last_number))
    var copier = Copier.after_shared_section(scanner, input, section, settings.schema, edit out)
    write(edit output, out)
    out.clear()

    plan = Plan.new(section, settings.schema, types)
    var source = Source { input: reader }
    while not source.has_ended {
      source.allowance = chunks_per_flush
      (source, copier, output) = copy_chunks(source, next_chunk, copier, output, write, plan)
      flush(edit output)
    }

    copier.finish(settings.schema, edit out)
    write(edit output, out)
    out.clear()
    last_number = copier.section.last_number else panic("a finished model has had its END")
    entities += copier.section.entities
  }

  // This is the only END that's written, so the output of a failed join is never a whole model.
  write(edit output, "END;\n")
  flush(edit output)
  (Summary { entities, merged: known.merged }, output)
}

type Sink<O> { copier: Copier, output: O }

// Each core reads a chunk and copies what it can of it. They take turns to join those up.
fn copy_chunks<I: Owned, O: Owned, E: Copy>(
  take source: Source<I>,
  next_chunk: concurrent fn(edit I) -> Chunk fails E,
  take copier: Copier,
  take output: O,
  write: concurrent fn(edit O, [u8]) fails E,
  plan: Plan,
) -> (Source<I>, Copier, O) fails BadModel | E {
  (filled, drained) = cores.fold_stream(
    source,
    (edit from) => from.next(next_chunk),
    :in_order,
    Sink { copier, output },
    (take chunk) => {
      ahead = stretches.copy_ahead(chunk, plan)
      (chunk, ahead)
    },
    (edit sink, take copied) => {
      (chunk, ahead) = copied
      stretches.copy_in_turn(
        edit sink.copier,
        chunk,
        ahead,
        plan.schema,
        bytes => write(edit sink.output, bytes),
      )
    },
  )

  (drained, filled.copier, filled.output)
}

// Hands out an input's chunks until its allowance is used up.
type Source<I> { input: I, allowance: Size = 0, has_ended: Bool = false }

fn Source.next<I, E>(edit self, next_chunk: fn(edit I) -> Chunk fails E) -> Chunk? fails E {
  if @allowance == 0 { return none }
  @allowance -= 1
  chunk = next_chunk(edit @input)
  @has_ended = chunk.is_empty()
  if @has_ended { none } else { chunk }
}
