// Joins models in one pass: first the shared section of each, and then the rest of each.

import cores
import io
import system
import ./copier { Copier }
import ./data_section { DataSection }
import ./floors { Floors }
import ./lengths { Unit, unscaled }
import ./lexer { Batch, Lexer, portion_size }
import ./model { BadModel, Model }
import ./moves { Move }
import ./numbering { Highest, Numbers, Renumbering }
import ./parser { Parser }
import ./rounding { Decimals }
import ./schema { Schema }
import ./shared_section { SharedSection }
import ./shared_table { SharedTable }
import ./spares { Spare, Spares }
import ./stretches { Chunk, Plan, Workspace }
import ./transforms { Transform }
import ./type_table { TypeTable }

// There's a move, or none, for each input.
pub data Settings {
  schema: Schema,
  unit: Unit,
  moves: List<Move?>,
  decimals: Decimals?,
  max_shared_bytes: Size,
}

// It has no scale yet, since only the model says what its unit is.
fn Settings.transform_for(self, index: Size) -> Transform {
  Transform { scale: unscaled, move: @moves[index], decimals: @decimals }
}

pub data Summary { entities: Int, merged: Int, floors: Floors, numbers: ProofOnly<Numbers> }
pub data Unreadable { error: io.Error }

pub trait Input {
  // Reads on, and returns how many bytes it got, which is 0 only at the end.
  read_into(edit self, edit buffer: [u8]) -> Size fails Unreadable

  // Whether one core would be done with it before the others had started.
  is_small(self) -> Bool { false }
}

pub trait Output {
  // It's called in the order of the output, but on any core.
  add(edit self, bytes: [u8]) fails io.Error

  // How many chunks of input may be added for before the join has to call its `flush`.
  chunks_per_flush(self) -> Size { system.no_limit }
}

// Hands out an input's chunks until its allowance is used up.
type Source<I> { input: I, allowance: Size = 0, has_ended: Bool = false }

// Joins up the chunks, in their order.
type Sink<O> { copier: Copier, output: O, section: ProofOnly<DataSection> }
  claim @copier.section.is_like(@section)

// A core can work on one while another waits for its turn to be written.
const chunks_per_core = 2

locked port Chunks = Spares<Chunk>
locked port Workspaces = Spares<Box<Workspace>>

// A model that has been read as far as DATA.
type Paused<I> { reader: I, scanner: Lexer, input: Model, head: SharedSection }

// `flush` runs on the caller's core, for an output that no other can reach.
pub fn join<I: Input + Owned, O: Output + Owned>(
  settings: Settings,
  take inputs: List<I>,
  take output: O,
  flush: fn(edit O) fails io.Error,
) -> (Summary, O) fails BadModel | Unreadable | io.Error {
  // Each model's numbers begin above the last model's, and above all the shared definitions'.
  claim if succeeds {
    result.0.numbers.models.size == (old inputs).size and result.0.numbers.are_in_turn()
  }

  var known = SharedTable.new(settings.max_shared_bytes), floors = Floors.new(), out = List<u8>()
  var waiting = List<Paused<I>>(), buffer = [u8(0); portion_size], batch = Batch.new()
  output.add("MODEL {settings.unit.name};\n")
  flush(edit output)
  for index, unread in take inputs {
    invariant waiting.size == index
    invariant every paused in waiting { paused.head.aliases.are_at_most(known.last_given) }

    transform = settings.transform_for(index)
    var reader = unread, scanner = Lexer.new()
    var input = Model.new(index, Parser.new(transform.has_move()))
    var head = SharedSection.new(settings.unit, transform)
    while not head.has_ended {
      invariant every paused in waiting { paused.head.aliases.are_at_most(known.last_given) }

      size = reader.read_into(edit buffer)
      scanner.scan(buffer[..size], edit batch)
      input.feed(edit batch)
      head.copy_from(edit input, settings.schema, edit known, edit floors, edit out)
      output.add(out)
      out.clear()
      flush(edit output)
    }

    waiting.push(Paused { reader, scanner, input, head })
  }

  var last_number = known.last_given, entities = Int(known.last_given)
  spec var numbers = Numbers { last_shared: known.last_given, models: [] }
  types = TypeTable.new(settings.schema)
  output.add("DATA;\n")
  with Chunks = Spares.new(chunks_per_core * cores.count()),
      Workspaces = Spares.new(cores.count()) {
    for index, paused in take waiting {
      invariant numbers.last_shared == known.last_given, numbers.models.size == index
      invariant numbers.are_in_turn(), last_number == numbers.base_of(index)

      (section, filled) =
        copy_data_section(paused, last_number, settings.schema, types, output, flush)
      output = filled
      last_number = section.last_number()
      spec numbers = Numbers { ..numbers, models: numbers.models + [section.renumbering] }
      entities += section.entities
    }
  }

  // This is the only END that's written, so the output of a failed join is never a whole model.
  output.add("END;\n")
  flush(edit output)
  (Summary { entities, merged: known.merged, floors, numbers: proof_only(numbers) }, output)
}

fn copy_data_section<I: Input + Owned, O: Output + Owned>(
  take paused: Paused<I>,
  base: Highest,
  schema: Schema,
  types: TypeTable,
  take output: O,
  flush: fn(edit O) fails io.Error,
) -> (DataSection, O) fails BadModel | Unreadable | io.Error {
  claim if succeeds {
    result.0.renumbering.base == base
      and identical(result.0.renumbering.aliases.value, (old paused).head.aliases)
  }

  Paused { reader, scanner, input, head } = take paused
  section = DataSection.new(head.transform, Renumbering.new(head.aliases, base))
  copier = Copier.after_shared_section(scanner, input, section, schema, bytes => output.add(bytes))
  var source = Source { input: reader }
  var sink = Sink { copier, output, section: proof_only(section) }

  if source.input.is_small() {
    var buffer = [u8(0); portion_size]
    loop {
      size = source.input.read_into(edit buffer)
      if size == 0 { break }
      sink.copier.add(buffer[..size], schema, bytes => sink.output.add(bytes))
    }

    flush(edit sink.output)
  } else {
    plan = Plan.new(section, schema, types)
    while not source.has_ended {
      source.allowance = sink.output.chunks_per_flush()
      (sink, source) = copy_chunks(source, sink, plan)
      flush(edit sink.output)
    }
  }

  sink.copier.finish(schema, bytes => sink.output.add(bytes))
  (sink.copier.section, sink.output)
}

// Each core reads a chunk and copies what it can of it. They take turns to join those up.
fn copy_chunks<I: Input + Owned, O: Output + Owned>(
  take source: Source<I>,
  take sink: Sink<O>,
  plan: Plan,
) -> (Sink<O>, Source<I>) fails BadModel | Unreadable | io.Error {
  // The cores copy ahead with the same numbers and transform as the model's own copier.
  proved require sink.section.is_like(plan.section)
  claim if succeeds { result.0.section.is_like(plan.section) }

  cores.fold_stream(
    source,
    (edit from) => from.next(),
    :in_order,
    sink,
    (take chunk) => {
      var workspace = spares.get(Workspaces, () => Box.of(Workspace.new()))
      chunk.value.copy_ahead(plan, edit workspace.value.value)
      Workspaces.put(workspace)
      chunk
    },
    (edit to, take chunk) => {
      to.add(chunk.value, plan.schema)
      Chunks.put(chunk)
    },
  )
}

fn Sink.add<O: Output>(edit self, chunk: Chunk, schema: Schema) fails BadModel | io.Error {
  claim identical(@section, old @section)

  chunk.copy_in_turn(edit @copier, schema, bytes => @output.add(bytes))
}

fn Source.next<I: Input>(edit self) -> Spare<Chunk>? fails Unreadable {
  if @allowance == 0 { return none }

  @allowance -= 1
  var chunk = spares.get(Chunks, () => Chunk.new())
  @has_ended = chunk.value.refill((edit buffer) => @input.read_into(edit buffer)) == 0
  if not @has_ended { return chunk }

  Chunks.put(chunk)
  none
}
