// Lets a core copy most of a chunk before the chunks ahead of it have been read through.
//
// It has to guess where an entity ends, since a string or a comment may look like anything. The
// guess is checked when the chunk's turn comes, so a wrong one only costs time.

import ./amounts { starts_number }
import ./bits { is_marked }
import ./coordinates { Coordinates }
import ./copier { Copier }
import ./data_section { DataSection, Tally }
import ./entities { Entities }
import ./lexer { ends_outside, starts_entity, state_after }
import ./model { BadModel }
import ./page { Page }
import ./rewriter { Rewriter, Rules }
import ./schema { Schema }
import ./spelling { named_at }
import ./tile { Tile }
import ./type_table { TypeTable }

// All that a core needs to know of a model, which is the same for each of its chunks.
pub type Plan {
  pub readonly section: DataSection,
  rules: Rules,
  pub readonly schema: read Schema,
  types: read TypeTable,
}
  // The fast way and the plain way work from the same transform and numbers.
  claim @rules.transform == @section.transform, @rules.renumbering.is_like(@section.renumbering)

pub fn Plan.new(section: DataSection, schema: Schema, types: TypeTable) -> Plan {
  claim result.section.is_like(section)

  Plan {
    section: section.for_stretch(),
    rules: Rules.new(section.transform, section.renumbering),
    schema,
    types,
  }
}

// Half of this takes 1 MB less memory on four cores, and 7% more time.
const chunk_size = 128 << 10

// Some whole entities of a chunk.
data Stretch {
  start: Size,
  end: Size,
  tally: Tally,
  lines: Size,
  copied_by: ProofOnly<DataSection>,
}

// If it starts outside any string or comment, it ends outside them too.
spec fn Stretch.is_part_of(self, bytes: [u8], size: Int) -> Bool {
  @start <= @end <= size <= bytes.size and ends_outside(bytes[@start..@end])
}

// A part of the input. It's used again for a later one, so that its memory is only set up once.
pub type Chunk {
  buffer: List<u8> = List.filled(chunk_size, 0),
  size: Size = 0,
  ahead: Stretch? = none,
  text: Page = Page.new(),  // the stretch as the joined model has it, if the guess was right
}
  claim if @ahead is some(stretch) { stretch.is_part_of(@buffer, @size) }

pub fn Chunk.new() -> Chunk {
  var chunk = Chunk {}

  // Growing would leave copies behind, and unused room is free.
  chunk.text.room.reserve(2 * chunk_size)
  chunk
}

// A core's scratch space.
pub type Workspace {
  tile: Tile = Tile.new(),
  entities: Entities = Entities.new(),
  coordinates: Coordinates = Coordinates.new(),
  rewriter: Rewriter = Rewriter.new(),
}

pub fn Workspace.new() -> Workspace { Workspace {} }

// Gets the next chunk, and returns its size.
pub fn Chunk.refill<E>(edit self, read_into: fn(edit [u8]) -> Size fails E) -> Size fails E {
  @ahead = none
  @size = read_into(edit @buffer)
  @size
}

// Whether what's been copied ahead has this section's numbers and lengths.
pub spec fn Chunk.is_for(self, section: DataSection) -> Bool {
  if @ahead is some(stretch) { stretch.copied_by.is_like(section) }
}

pub fn Chunk.copy_ahead(edit self, plan: Plan, edit workspace: Workspace) {
  claim @is_for(plan.section)

  @text.truncate(0)
  @ahead = workspace.copy_stretch(@buffer[..@size], plan, edit @text)
}

// Returns none if the chunk has no whole entities, or seems to have a problem among them.
fn Workspace.copy_stretch(edit self, chunk: [u8], plan: Plan, edit out: Page) -> Stretch? {
  proved require out.size <= out.room.size
  claim if result is some(stretch) {
    stretch.is_part_of(chunk, chunk.size) and stretch.copied_by.is_like(plan.section)
  }

  start = try first_likely_end(chunk)
  end = try last_likely_end(chunk)
  var section = plan.section
  (size, lines) = @copy_tiles(chunk[start..end], plan, edit section, edit out)
  copied = start + size
  if copied < end {
    var copier = Copier.for_stretch(section)
    copier.add(chunk[copied..end], plan.schema, bytes => out.add(bytes)) catch BadModel(_) {
      return none
    }

    if not copier.is_between_entities() { return none }
    proof lexer.both_end_outside(chunk[start..copied], chunk[copied..end])
    if copier.section.tally() is some(tally) { section.skip(tally) }
  }

  Stretch {
    start,
    end,
    tally: try section.tally(),
    lines: lines + lexer.count_lines(chunk[copied..end]),
    copied_by: proof_only(section),
  }
}

// Copies entities the fast way until it declines some. Returns how many bytes and lines it took.
fn Workspace.copy_tiles(
  edit self,
  bytes: [u8],
  plan: Plan,
  edit section: DataSection,
  edit out: Page,
) -> (Size, Size) {
  proved require out.size <= out.room.size
  proved require section.is_like(plan.section)
  claim section.is_like(plan.section)
  claim result.0 <= bytes.size, ends_outside(bytes[..result.0])

  var copied = 0, lines = 0
  while @copy_tile(bytes[copied..], plan, edit section, edit out) {
    proof lexer.both_end_outside(bytes[..copied], bytes[copied..][..@tile.size])
    copied += @tile.size
    lines += @tile.lines
  }

  (copied, lines)
}

spec fn Workspace.edited(self, plan: Plan) -> [Int] {
  rewriter.edited_digits(@tile, @entities.lengths, @coordinates, plan.rules.edits_every_length())
}

// Copies as many entities as fit in a tile, unless it declines them. Its claims sum up the fast
// way.
fn Workspace.copy_tile(
  edit self,
  bytes: [u8],
  plan: Plan,
  edit section: DataSection,
  edit out: Page,
) -> Bool {
  proved require out.size <= out.room.size, section.is_like(plan.section)
  claim section.is_like(plan.section)
  claim if not result {
    out.holds((old out).bytes()) and identical(section, old section)
  }

  // It takes the bytes up to a semicolon, and copies all of them but the tokens that it edits.
  claim if result {
    @tile.size <= bytes.size
      and @tile.text[..@tile.size] == bytes[..@tile.size]
      and state_after(:blank, bytes[..@tile.size]) is :semicolon
      and out.holds(
        (old out).bytes()
          + rewriter.rewritten(@tile.text, @edited(plan), @tile.size, @coordinates, plan.rules)
      )
  }

  // It edits only what the lexer takes for a reference or a number, so no string and no comment.
  claim if result {
    every at in @edited(plan) {
      0 <= at < @tile.size
        and at + amounts.number_at(@tile.text, at).size < @tile.size
        and (state_after(:blank, bytes[..at]) is :hash
          or state_after(:blank, bytes[..at + 1]) is :integer)
    }
  }

  // It edits every reference, which has a new number, and one past the model's end will be noticed.
  claim if result {
    every at in 0..@tile.size {
      if state_after(:blank, bytes[..at]) is :hash {
        @edited(plan).has(at)
          and rewriter.is_counted(@tile.text, at, section.renumbering.highest_reference, plan.rules)
      }
    }
  }

  // Each entity has a number above all that came before it.
  claim if result {
    every start in 0..@tile.size {
      if starts_entity(bytes, start) {
        @tile.text[start] == '#'
          and old section.renumbering.last_defined
            < named_at(@tile.text, start + 1)
            <= section.renumbering.last_defined
          and every earlier in 0..start {
            if starts_entity(bytes, earlier) {
              named_at(@tile.text, earlier + 1) < named_at(@tile.text, start + 1)
            }
          }
      }
    }
  }

  // The lexer takes that number for a reference, so it's edited as the references to it are.
  claim if result {
    every start in 0..@tile.size {
      if starts_entity(bytes, start) { state_after(:blank, bytes[..start + 1]) is :hash }
    }
  }

  if not (@tile.load(bytes) and @entities.check(@tile, plan.schema, plan.types)) { return false }
  if not @coordinates.find(@tile, edit @entities, plan.rules.transform.move) { return false }
  if @entities.first <= section.renumbering.last_defined { return false }

  proof only_numbers_move(@tile, @coordinates, bytes)
  filled = out.size
  highest = @rewriter.rewrite(
    @tile,
    @entities.lengths,
    @coordinates,
    plan.rules,
    edit out,
  ) catch _ {
    out.truncate(filled)
    return false
  }

  section.skip(Tally {
    count: @entities.count,
    first: @entities.first,
    last: @entities.last,
    highest,
  })

  spec respells = plan.rules.edits_every_length()
  proof rewriter.edits_are_marked(@tile, @entities.lengths, @coordinates, respells)
  prove every start in 0..@tile.size {
    if starts_entity(bytes, start) {
      @tile.text[start] == '#' and starts_number(@tile.text, start + 1)
    }
  }

  true
}

proof fn only_numbers_move(tile: Tile, found: Coordinates, bytes: [u8]) {
  require found.are_numbers_of(tile),
    tile.size <= bytes.size,
    tile.text[..tile.size] == bytes[..tile.size]
  require every at in 0..tile.blocks * bits.block_size {
    if is_marked(tile.numbers, at) {
      at < tile.size and state_after(:blank, bytes[..at + 1]) is :integer
    }
  }

  claim rewriter.moves_no_reference(tile, found)

  prove every at in 1..tile.size {
    if state_after(:blank, bytes[..at + 1]) is :integer { bytes[at - 1] != '#' }
  }
}

// Copies the chunk as the model's next. It uses the stretch if an entity did end where that starts.
pub fn Chunk.copy_in_turn<E>(self, edit copier: Copier, schema: Schema, write: fn([u8]) fails E)
    fails BadModel | E {
  claim copier.section.is_like(old copier.section)

  // A stretch is used only where an entity really ended, given all of the model that came before.
  claim before Copier.skip(waiting, _, _, _) {
    @ahead is some(stretch)
      and waiting.seen() == (old copier).seen() + @buffer[..stretch.start]
      and waiting.is_at_entity_end()
  }

  // Whichever way its bytes go, none is left out or read twice.
  claim if succeeds { copier.seen() == (old copier).seen() + @buffer[..@size] }

  var copied = 0
  if @ahead is some(stretch) {
    copier.add(@buffer[..stretch.start], schema, write)
    copied = stretch.start
    if copier.can_skip(stretch.tally) {
      copier.skip(proof_only(@buffer[stretch.start..stretch.end]), stretch.tally, stretch.lines)
      write(@text.bytes())
      copied = stretch.end
    }
  }

  copier.add(@buffer[copied..@size], schema, write)
}

fn first_likely_end(chunk: [u8]) -> Size? {
  var end = 0
  loop {
    end += try chunk[end..].find(';') + 1
    if is_likely_end(chunk, end) { return end }
  }
}

fn last_likely_end(chunk: [u8]) -> Size? {
  var semicolon = Int(chunk.size)
  loop {
    semicolon = try chunk[..semicolon].find_last(';')
    if is_likely_end(chunk, semicolon + 1) { return semicolon + 1 }
  }
}

const digits = ascii_set("0123456789")

// Whether the semicolon before `end` is followed by the start of a definition, or by a comment.
fn is_likely_end(chunk: [u8], end: Size) -> Bool {
  rest = chunk[end..].trim_start()
  if rest.starts_with("/*") { return chunk[..end - 1].trim_end().ends_with(")") }

  rest.starts_with("#") and rest[rest.skip(1, digits)..].trim_start().starts_with("=")
}
