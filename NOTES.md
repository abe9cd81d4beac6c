# Notes

## Open questions about the spec
The spec leaves the format open. These choices are the ones that the owner is likeliest to want changed.

1. **May an exporter be asked to write in order?** A model lists its shared definitions first, and its entity numbers rise. That's what lets one pass, in bounded memory, merge a floor before anything refers to it and notice a number that's used twice. A model that's out of order is refused.
2. **Should a reference to a number that its model skips be refused?** Noticing one among the ordinary entities would take memory for every entity. It's passed on, and points to nothing in the output too.
3. **Should floors that agree in name and height, but differ in another field, be merged?** They aren't, since one of the two values would be lost. Nor is a definition that has an unset field, since an unknown height can't be said to agree.
4. **Are there areas and volumes?** The spec only names lengths, so no other number is converted.
5. **Does "a lexer table" have to be a table of states?** It's taken to mean any lexing by lookup. Most of a large model goes through a table of symbols and then bit masks, and only the rest goes through the lexer's table of states. With that table alone, a join takes over three times as long.

## Rules that must always hold
1. Every reference still points to the same entity, or to its shared equivalent.
2. No two entities get the same number.
3. Strings pass through unchanged, whatever they look like.
4. Two floors are merged only when their names and converted heights agree exactly.
5. Every length is converted exactly, and no other number changes.
6. A bigger model takes no more memory. Only the bounded table of shared definitions grows.
7. A join that fails never leaves something that passes for a whole model, and no join harms an input.

## Other rules
- The shared definitions that are kept are numbered from 1, in the order of the inputs. Each model's other entities follow, with their gaps kept.
- Of two definitions that agree, the first is kept as it was spelled. That holds within one model too. The other goes with the comments inside it, and no other comment is dropped.
- A converted length is written in its shortest form. One that's already in the output's unit keeps its spelling.
- A model is refused if it's cut short, has a type that the schema lacks, has the wrong count of fields, has anything but numbers, lists and `$` in a length, or refers past its last entity or to a number that's skipped before `DATA`.
- A join is refused if a new number would pass 18 digits, or a converted length 255 bytes.
- A definition that gets merged counts toward `--shared-bytes` too, since its old number has to be remembered.
- A failed join ends a pipe or another stream that `--out` names with `JOIN FAILED`, as it does standard output. One that's killed or can't write adds no such line, so only its exit code tells.
- A join that can't begin, for a wrong option, a bad schema or a model that won't open, writes nothing. It doesn't open a pipe that `--out` names, so that pipe's reader keeps waiting.
- A join that's interrupted or killed leaves its unfinished output in a hidden file beside `--out`, until the next save there.
- `--out` can't name an input or the schema, and standard output can't be sent to one.
- All the inputs are open at once, so the system's limit on open files applies, and a `<(command)` counts twice. Within 64 of that limit, a join uses one core.
- A model that's written to while it's being read can't be read, even if it only grows. That's judged by its size and its time of modification. One that's replaced by a rename is joined as it was.
- A join that succeeds says on standard error how many entities it wrote and how many definitions it merged.
