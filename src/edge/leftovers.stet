// A save writes to a hidden file beside its output, and first removes any that a killed save left
// under that name. The library doesn't say which names it uses, so they're worked out here, and
// test/leftovers.py checks them against real kills.

import file_details
import fnv
import io
import system

const ending = ".saving~"
const max_stem_size = 222

// Whether a save to `out` may take this input for a killed save's leftover, and remove it.
pub fn is_leftover(input: Path, out: Path) -> Bool fails io.Error {
  file = file_details.metadata(input, follow: true) else return false
  if file.kind is not :file { return false }

  // Where this fails, a save does too, before it removes anything.
  target = file_details.resolve_link(out) catch io.Error { reason: :denied | :not_folder, .. } {
    return false
  }

  // A file that's given as /dev/stdin may have no name.
  real_path = io.real_path(input) catch io.Error { reason: :missing, .. } { return false }

  // The limit that lets the output be saved covers its hidden files too.
  path = system.any_path(path_like(real_path, target.display()))
  file_details.metadata(path, follow: false) is some(leftover) and leftover.is_same_file(file)
}

// Returns the path of the output's leftover that the file at `input` could be. Saves that overlap
// number theirs, as in .o.af63e24c8601f6be-2.saving~, so any such number is taken from `input`.
fn path_like(input: Str, output: Str) -> Text {
  name_start = if output.find_last('/') is some(slash) { slash + 1 } else { 0 }
  name = system.raw_name_bytes(output[name_start..])
  hash = ".{fnv.hash_64(name.lower_ascii()).hex(16)}"
  number = match input.strip_suffix(ending)?.cut_last('-') {
    some((start, some(digits))) if start.ends_with(hash) => digits.parse_digits(10) else 1
    else => 1
  }

  suffix = if number > 1 { "-{number}" } else { "" }
  "{output[..name_start]}.{system.decode_file_name(stem_of(name))}{hash}{suffix}{ending}"
}

// A long name is cut short, by up to three more bytes if they look like part of a character.
fn stem_of(name: [u8]) -> [u8] {
  if name.size <= max_stem_size { return name }

  var end = max_stem_size
  while end > max_stem_size - 3 and name[end] is 0x80..=0xbf { end -= 1 }
  name[..end]
}
