// Writes out a tile that has been checked, with its references shifted, its lengths converted, its
// coordinates moved, and both rounded if that's wanted.

part proofs/rewriter

import ./amounts { of_numbers, starts_number }
import ./bits { is_marked }
import ./coordinates { Coordinates }
import ./digits
import ./edits { Count, Edits, edits_per_batch }
import ./lengths { unscaled }
import ./moved_edits { MovedEdits, ShortMove }
import ./numbering { Highest, Renumbering }
import ./offsets { Offset }
import ./page { Page }
import ./parser
import ./problems { Problem }
import ./short_lengths { Spelled, Steps }
import ./short_moves { WideText }
import ./short_references { SharedNumbers, Shift }
import ./spelling { named_at, new_token, token_end, token_start }
import ./tile { Masks, Position, Tile, max_blocks, max_size }
import ./transforms { Transform }

// What's to be done to one model's numbers.
pub type Rules {
  pub readonly transform: Transform,
  steps: Steps?,  // none if the lengths keep their spelling
  short_move: ShortMove?,
  pub readonly renumbering: Renumbering,
  shift: Shift,
  shared: SharedNumbers,
}
  claim if @steps is some(steps) {
    steps.scale == @transform.scale
      and steps.decimals() == @transform.decimals
      and @edits_every_length()
  } else {
    not @edits_every_length()
  }
  claim if @short_move is some(short) { short.is_for(@transform) } else { @transform.move is none }
  claim identical(@shift.renumbering, @renumbering), identical(@shared.renumbering, @renumbering)

pub fn Rules.new(transform: Transform, renumbering: Renumbering) -> Rules {
  claim result.transform == transform, identical(result.renumbering, renumbering)

  Rules {
    transform,
    steps: if transform.respells() {
      short_lengths.steps_of(transform.scale, transform.decimals)
    } else {
      none
    },
    short_move: ShortMove.of(transform),
    renumbering,
    shift: short_references.shift_of(renumbering),
    shared: SharedNumbers.new(renumbering),
  }
}

pub spec fn Rules.edits_every_length(self) -> Bool {
  @transform.scale != unscaled or @transform.decimals is not none
}

// The offset of the number with this first digit, if it moves.
spec fn Rules.offset_at(self, coordinates: Coordinates, first_digit: Int) -> Offset? {
  if not (0 <= first_digit < max_size) { return none }
  @transform.move?.along(try coordinates.axis_at(first_digit))
}

// Every edit takes two bytes.
const most_edits = max_size / 2
const edits_at_once = 10

// The text before an edit is copied this many bytes at a time, and any excess is written over.
const copy_size = 64

const max_text_size = max(edits.max_text_size, moved_edits.max_text_size)

// The most that writing one edit may touch, from the start of the last copy before it.
const edit_room = copy_size + 2 * max_text_size

pub type Rewriter {
  edited: Masks = [0; max_blocks],
  positions: [u16; most_edits + edits_at_once] = [0; most_edits + edits_at_once],
  batch: Edits = Edits.new(),
  moved: MovedEdits = MovedEdits.new(),
  long_text: List<u8> = [],
}

pub fn Rewriter.new() -> Rewriter { Rewriter {} }

// The first digits of a tile's references, and of those of its lengths that change.
pub spec fn edited_digits(
  tile: Tile,
  lengths: Masks,
  coordinates: Coordinates,
  respells: Bool,
) -> [Int] {
  bits.all_marked(edited_masks(tile, lengths, coordinates, respells))
}

spec fn edited_masks(
  tile: Tile,
  lengths: Masks,
  coordinates: Coordinates,
  respells: Bool,
) -> [u64] {
  range_list(0, tile.blocks).map(block => {
    moved = lengths[block] & coordinates.moved_in(block)
    tile.references[block] | if respells { lengths[block] } else { moved }
  })
}

// The text up to `end`, with a new token in place of each one whose first digit is listed.
pub spec fn rewritten(
  text: [u8],
  first_digits: [Int],
  end: Int,
  coordinates: Coordinates,
  rules: Rules,
) -> [u8] {
  last = first_digits.last() else return between(text, 0, end)
  rewritten(
    text,
    first_digits[..first_digits.size - 1],
    token_start(text, last),
    coordinates,
    rules,
  )
    + new_token(
      text,
      last,
      rules.transform.scale,
      rules.offset_at(coordinates, last),
      rules.transform.decimals,
      rules.renumbering,
    )
    + between(text, token_end(text, last), end)
}

spec fn between(text: [u8], start: Int, end: Int) -> [u8] {
  if 0 <= start <= end <= text.size { text[start..end] } else { [] }
}

// If it's a reference, it names something that has a new number, and is at most `highest`.
pub spec fn is_counted(text: [u8], first_digit: Int, highest: Int, rules: Rules) -> Bool {
  number = named_at(text, first_digit)
  text.get(first_digit - 1) != '#'
    or (number <= highest and rules.renumbering.target(number) is not none)
}

pub spec fn moves_no_reference(tile: Tile, coordinates: Coordinates) -> Bool {
  every at in 1..tile.blocks * bits.block_size {
    if coordinates.code_at(at).moves() { tile.text[at - 1] != '#' }
  }
}

// Adds the tile to `out`, and returns the highest number that it defines or refers to.
pub fn Rewriter.rewrite(
  edit self,
  tile: Tile,
  lengths: Masks,
  coordinates: Coordinates,
  rules: Rules,
  edit out: Page,
) -> Highest fails Problem {
  proved require tile.has_whole_numbers(), tile.may_have(lengths), out.size <= out.room.size
  proved require moves_no_reference(tile, coordinates)

  // Each reference and each length is replaced, and every other byte is copied as it is.
  spec starts = edited_digits(tile, lengths, coordinates, rules.edits_every_length())
  claim if succeeds {
    out.holds((old out).bytes() + rewritten(tile.text, starts, tile.size, coordinates, rules))
  }

  claim if succeeds {
    every start in starts { is_counted(tile.text, start, result, rules) }
  }

  // What was there stays, even if it fails.
  claim out.size <= out.room.size, (old out).bytes().is_prefix_of(out.bytes())

  count = @list_edits(tile, lengths, coordinates, rules.steps is not none)
  spec job = Job { before: out.bytes(), text: tile.text, starts, coordinates, rules }
  proof edits_start_numbers(tile, lengths, coordinates, rules.steps is not none)
  var copied: Position = 0, highest: Highest = 0
  spec var done = 0
  for first in 0..count by edits_per_batch {
    invariant job.is_at(out.bytes(), done, copied), job.has_counted(done, highest)

    positions = @positions[first..min(first + edits_per_batch, count)]
    prove every index, position in positions { position == starts[first + index] }
    highest = max(highest, @batch.compute(tile, positions, rules.steps, rules.shift))
    if rules.short_move is some(move) { @moved.compute(tile, positions, coordinates, move) }
    prove every index, position in positions {
      job.has_moved(position, @moved.at(index), rules.short_move is not none)
    } by {
      edit_is_marked(tile, lengths, coordinates, rules.steps is not none, position)
    }

    spec highest_short = highest
    var next: Count = 0
    loop {
      invariant done == first + next,
        next < positions.size,
        out.size <= out.room.size,
        highest >= highest_short
      invariant job.is_at(out.bytes(), done, copied), job.has_counted(done, highest)

      unchanged = positions[positions.size - 1] - copied
      out.make_room(unchanged + (positions.size - next) * max_text_size + edit_room)
      (next, copied, out.size) = write_short_edits(
        tile,
        positions,
        @batch,
        @moved,
        rules.short_move is not none,
        rules.shared,
        next,
        copied,
        out.size,
        edit out.room,
        proof_only(Progress { job, first, highest_short }),
      )
      spec done = first + next
      if next == positions.size { break }

      spec written = out.bytes()
      copied = write_long_edit(
        tile,
        positions[next],
        coordinates,
        rules,
        edit highest,
        edit @long_text,
        edit out,
      )
      proof replace_token(job, written, done)
      next += 1
      spec done += 1
      if next == positions.size { break }
    }
  }

  proof if copied <= tile.size { copy_more(job, out.bytes(), count, copied, tile.size) }
  out.add(tile.text[copied..tile.size])
  highest
}

simd fn Rewriter.list_edits(
  edit self,
  tile: Tile,
  lengths: Masks,
  coordinates: Coordinates,
  respells: Bool,
) -> Size {
  spec starts = edited_digits(tile, lengths, coordinates, respells)
  claim result == starts.size, bits.lists(@positions, starts, result)

  for block in 0..tile.blocks {
    invariant every done in 0..block {
      @edited[done] == edited_masks(tile, lengths, coordinates, respells)[done]
    }

    changing = if respells { bits.all_bits } else { coordinates.moved_in(block) }
    @edited[block] = tile.references[block] | (lengths[block] & changing)
  }

  bits.list_positions(@edited[..tile.blocks], edits_at_once, edit @positions)
}

// Writes edits, each after the text before it, until it comes to one whose new text it lacks.
// Returns which that is, and how far it has copied the tile and filled `out`.
simd fn write_short_edits(
  tile: Tile,
  positions: [u16],
  batch: Edits,
  moved: MovedEdits,
  is_moved: Bool,
  shared: SharedNumbers,
  first: Count,
  copied_before: Position,
  filled_before: Size,
  edit out: [u8],
  progress: ProofOnly<Progress>,
) -> (Count, Position, Size) {
  spec job = progress.job
  require positions.size <= edits_per_batch
  proved require first <= positions.size, filled_before <= out.size, job.text == tile.text
  proved require identical(shared, job.rules.shared)
  proved require job.has_batch(progress.first, positions, batch, progress.highest_short)
  proved require every index, position in positions {
    job.has_moved(position, moved.at(index), is_moved)
  }

  proved require job.is_at(out[..filled_before], progress.first + first, copied_before)

  claim first <= result.0 <= positions.size, result.2 <= out.size
  claim result.0 == positions.size or result.1 == positions[result.0]
  claim job.is_at(out[..result.2], progress.first + result.0, result.1)
  claim every done in progress.first + first..progress.first + result.0 {
    is_counted(job.text, job.starts[done], progress.highest_short, job.rules)
  }

  var copied = Int(copied_before), filled = Int(filled_before)
  for index in first..positions.size {
    invariant 0 <= filled <= out.size, job.is_at(out[..filled], progress.first + index, copied)

    spec done = progress.first + index
    start = Int(positions[index])
    if not (0 <= copied <= start <= max_size) { panic("edits are in order, and inside the tile") }
    while start - copied > copy_size {
      spec written = out[..filled]
      copy_block(tile.text[copied..], edit out[filled..])
      proof copy_more(job, written, done, copied, copied + copy_size)
      (copied, filled) = (copied + copy_size, filled + copy_size)
    }

    gap = start - copied
    spec earlier = out[..filled]
    spec written = earlier + job.text[copied..start]
    proof copy_more(job, earlier, done, copied, start)
    proof short_edit_is_right(job, progress.first, positions, batch, progress.highest_short, index)
    edit room = out[filled..filled + edit_room]
    copy_block(tile.text[copied..], edit room)
    prove room[..gap] == job.text[copied..start]
    filled += gap
    if is_moved and moved.codes[index].moves() {
      text = moved.text_at(index)
      if text.rest.size == 0 { return (index, start, filled) }

      // Any minus sign has been copied, and the new text has its own.
      proof replace_token(job, written, done)
      filled -= Int(moved.old_sign_size[index])
      filled += store_moved(text, edit out[filled..filled + max_text_size])
      copied = start + Int(moved.old_size[index])
      continue
    }

    if batch.new_size[index] != 0 {
      store_spelled(batch.spelled_at(index), gap, edit room)
      filled += Int(batch.new_size[index])
      prove out[..filled] == written + batch.spelled_at(index).text()
    } else if shared.find(batch.old_number[index]) is some((text, size)) {
      store_word(text, gap, edit room)
      filled += size
    } else {
      return (index, start, filled)
    }

    proof replace_digits(job, written, done, out[written.size..filled])
    copied = start + Int(batch.old_size[index])
  }

  (positions.size, copied, filled)
}

inline fn copy_block(from: [u8], edit to: [u8]) { to[..copy_size].copy_from(from[..copy_size]) }

inline fn store_word(word: u64, at: Int, edit room: [u8]) {
  claim 0 <= at <= room.size - 8, room[..at] == (old room)[..at]
  claim every k in 0..8 { room[at + k] == digits.byte_at(word, k) }

  room.store_le64(at, word)
}

// It writes filler after the text.
inline fn store_spelled(spelled: Spelled, at: Int, edit room: [u8]) {
  proved require spelled.fits()

  claim 0 <= at, at + spelled.size <= room.size
  claim room[..at + spelled.size] == (old room)[..at] + spelled.text()

  point = at + Int(spelled.whole_size)
  store_word(spelled.whole, at, edit room)
  store_word(spelled.high, point, edit room)
  store_word(spelled.low, point + 8, edit room)
}

// Returns the size of the text, and writes filler after it.
inline fn store_moved(text: WideText, edit room: [u8]) -> Int {
  proved require text.fits()

  claim 0 <= result <= room.size, room[..result] == text.text()

  room[0] = '-'
  store_word(text.top, Int(text.sign_size), edit room)
  rest_start = Int(text.sign_size + text.top_size)
  store_spelled(text.rest, rest_start, edit room)
  rest_start + Int(text.rest.size)
}

// Writes any reference, length or coordinate the plain way, and returns where it ends. Its # or its
// minus sign has been copied already.
fn write_long_edit(
  tile: Tile,
  first_digit: Position,
  coordinates: Coordinates,
  rules: Rules,
  edit highest: Highest,
  edit text: List<u8>,
  edit out: Page,
) -> Position fails Problem {
  spec sign_size = first_digit - token_start(tile.text, first_digit)
  proved require starts_number(tile.text, first_digit), out.size <= out.room.size

  claim if fails { out == old out }
  claim if succeeds {
    result == token_end(tile.text, first_digit)
      and highest >= old highest
      and is_counted(tile.text, first_digit, highest, rules)
      and out.holds(
        (old out).bytes()[..max(old out.size - sign_size, 0)] + new_token(
          tile.text,
          first_digit,
          rules.transform.scale,
          rules.offset_at(coordinates, first_digit),
          rules.transform.decimals,
          rules.renumbering,
        )
      )
  }

  has_sign = tile.text[first_digit - 1] is '#' | '-'
  end = tile.text.skip(first_digit, of_numbers)
  token = tile.text[first_digit - Int(has_sign)..end]
  text.clear()
  if token[0] == '#' {
    old_number = parser.parse_number(token)
    spelling.add_reference(rules.renumbering.look_up(old_number), edit text)
    highest = max(highest, old_number)
  } else {
    spelling.add_length(token, coordinates.axis_at(first_digit), rules.transform, edit text)
  }

  out.truncate(out.size - Int(has_sign))
  out.add(text)
  end
}
