// A save writes to a hidden file beside its output, and first removes any that a killed save left
// under that name. The library doesn't say which names it uses, so they're worked out here, and
// test/leftovers.py checks them against real kills.

import fnv
import system

const ending = ".saving~"
const max_stem_size = 222

// Returns the path of the output's leftover that the file at `input` could be. Saves that overlap
// number theirs, as in .o.af63e24c8601f6be-2.saving~, so any such number is taken from `input`.
pub fn path_like(input: Str, output: Str) -> Text {
  name_start = if output.find_last('/') is some(slash) { slash + 1 } else { 0 }
  name = system.raw_name_bytes(output[name_start..])
  hash = ".{fnv.hash_64(name.lower_ascii()).hex(16)}"
  number = match input.strip_suffix(ending)?.cut_last('-') {
    some((start, some(digits))) if start.ends_with(hash) => digits.parse_digits(10) else 1
    else => 1
  }

  suffix = if number > 1 { "-{number}" } else { "" }
  "{output[..name_start]}.{system.decode_file_name(stem_of(name))}{hash}{suffix}{ending}"
}

// A long name is cut short, by up to three more bytes if they look like part of a character.
fn stem_of(name: [u8]) -> [u8] {
  if name.size <= max_stem_size { return name }

  var end = max_stem_size
  while end > max_stem_size - 3 and name[end] is 0x80..=0xbf { end -= 1 }
  name[..end]
}
