// Follows the output of a tile, a piece at a time.

part of rewriter

proof fn edit_is_marked(
  tile: Tile,
  lengths: Masks,
  coordinates: Coordinates,
  respells: Bool,
  at: Int,
) {
  require tile.may_have(lengths), is_marked(edited_masks(tile, lengths, coordinates, respells), at)

  claim 0 <= at < tile.blocks * bits.block_size
  claim is_marked(tile.references, at) or is_marked(tile.numbers, at)
}

pub proof fn edits_are_marked(
  tile: Tile,
  lengths: Masks,
  coordinates: Coordinates,
  respells: Bool,
) {
  require tile.may_have(lengths)

  spec edited = edited_digits(tile, lengths, coordinates, respells)
  claim every at in edited {
    0 <= at < tile.blocks * bits.block_size
      and (is_marked(tile.references, at) or is_marked(tile.numbers, at))
  } by {
    edit_is_marked(tile, lengths, coordinates, respells, at)
  }

  claim every at in 0..tile.blocks * bits.block_size {
    if is_marked(tile.references, at) { edited.has(at) }
  }
}

proof fn edits_start_numbers(tile: Tile, lengths: Masks, coordinates: Coordinates, respells: Bool) {
  require tile.has_whole_numbers(), tile.may_have(lengths)

  claim every start in edited_digits(tile, lengths, coordinates, respells) {
    starts_number(tile.text, start)
  } by {
    edit_is_marked(tile, lengths, coordinates, respells, start)
  }
}

// What was in the output already, and what's to be added to it.
spec data Job {
  before: List<u8>,
  text: List<u8>,
  starts: List<Int>,
  coordinates: Coordinates,
  rules: Rules,
}

spec fn Job.token_at(self, start: Int) -> [u8] {
  new_token(
    @text,
    start,
    @rules.transform.scale,
    @rules.offset_at(@coordinates, start),
    @rules.transform.decimals,
    @rules.renumbering,
  )
}

// A batch begins with the job's edit number `first`.
spec data Progress { job: Job, first: Int, highest_short: Int }

// Whether this is the output once `done` edits have been made, and the text copied up to `copied`.
spec fn Job.is_at(self, out: [u8], done: Int, copied: Int) -> Bool {
  0 <= done <= @starts.size
    and 0 <= copied <= @text.size
    and (done == 0
      or (0 <= @starts[done - 1] <= @text.size and token_end(@text, @starts[done - 1]) <= copied))
    and out == @before + rewritten(@text, @starts[..done], copied, @coordinates, @rules)
}

spec fn Job.has_counted(self, count: Int, highest: Int) -> Bool {
  count <= @starts.size
    and every done in 0..count { is_counted(@text, @starts[done], highest, @rules) }
}

spec fn Job.has_batch(self, first: Int, positions: [u16], batch: Edits, highest: Int) -> Bool {
  0 <= first <= @starts.size - positions.size
    and positions.size <= edits_per_batch
    and every index, position in positions {
      position == @starts[first + index]
        and starts_number(@text, position)
        and batch.at(index).is_right(@text, position, @rules.steps, @rules.renumbering)
        and digits.number_in(batch.old_number[index]) <= highest
    }
}

// Whether a coordinate is known for one, and any new text for it is right.
spec fn Job.has_moved(self, start: Int, found: moved_edits.MovedEdit, is_moved: Bool) -> Bool {
  if not is_moved or not found.code.moves() { return @rules.offset_at(@coordinates, start) is none }

  @text.get(start - 1) != '#'
    and (found.new.rest.size == 0
      or (found.new.fits()
        and found.new.text() == @token_at(start)
        and start - found.old_sign_size == token_start(@text, start)
        and start + found.old_size == token_end(@text, start)))
}

proof fn copy_more(job: Job, out: [u8], done: Int, copied: Int, end: Int) {
  require job.is_at(out, done, copied), copied <= end <= job.text.size

  claim job.is_at(out + job.text[copied..end], done, end)
}

// The text has been copied up to a token's first digit, and the new token replaces any sign.
proof fn replace_token(job: Job, out: [u8], done: Int) {
  require 0 <= done < job.starts.size

  spec start = job.starts[done]

  require job.is_at(out, done, start), starts_number(job.text, start)

  spec sign = job.text[token_start(job.text, start)..start]
  spec token = job.token_at(start)
  claim sign.size <= out.size, out == out[..out.size - sign.size] + sign
  claim job.is_at(out[..out.size - sign.size] + token, done + 1, token_end(job.text, start))

  shorter = job.before
    + rewritten(job.text, job.starts[..done], start - sign.size, job.coordinates, job.rules)
  copy_more(job, shorter, done, start - sign.size, start)
}

spec fn Job.has_new_digits(self, start: Int, new_digits: [u8]) -> Bool {
  between(@text, token_start(@text, start), start) + new_digits == @token_at(start)
}

proof fn replace_digits(job: Job, out: [u8], done: Int, new_digits: [u8]) {
  require 0 <= done < job.starts.size

  spec start = job.starts[done]

  require job.is_at(out, done, start),
    starts_number(job.text, start),
    job.has_new_digits(start, new_digits)

  claim job.is_at(out + new_digits, done + 1, token_end(job.text, start))
}

proof fn short_edit_is_right(
  job: Job,
  first: Int,
  positions: [u16],
  batch: Edits,
  highest: Int,
  index: Int,
) {
  require job.has_batch(first, positions, batch, highest), 0 <= index < positions.size

  spec start = Int(positions[index])
  spec spelled = batch.spelled_at(index)
  spec shared = job.rules.shared.find(batch.old_number[index])
  spec joined = signed_decimal(job.rules.renumbering.target(named_at(job.text, start)) else 0)
  claim start == job.starts[first + index], starts_number(job.text, start)
  claim if spelled.size != 0 or shared is not none {
    start + batch.old_size[index] == token_end(job.text, start)
      and is_counted(job.text, start, highest, job.rules)
  }

  claim if spelled.size != 0 and job.rules.offset_at(job.coordinates, start) is none {
    spelled.fits() and job.has_new_digits(start, spelled.text())
  }

  claim if shared is some((text, size)) {
    job.has_new_digits(start, joined)
      and size == joined.size
      and size < 8
      and every at in 0..size { digits.byte_at(text, at) == joined[at] }
  }
}
