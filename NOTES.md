# Notes

## Open questions about the spec
None.

## Rules that must always hold
1. Every reference still points to the same entity, or to its shared equivalent.
2. No two entities get the same number.
3. Strings pass through unchanged, whatever they look like.
4. Two floors are merged only when their names and their converted, moved heights agree exactly, before any rounding.
5. Every length is converted exactly, and no other number changes.
6. A move is exact and rigid: every coordinate of that model changes by exactly its axis's offset, and no other length, plain number or string changes.
7. Only `--decimals N` rounds, once, after rules 5 and 6: each length that's written is the nearest number of at most N decimals to its exact value, and a tie goes away from zero. It changes no plain number, string or comment.
8. A bigger model takes no more memory, whatever is done to its lengths. Only what's remembered of the shared definitions grows, and that's bounded.
9. A join that fails never leaves something that passes for a whole model, and no join removes or changes an input or its schema, however it's named.
10. A join that succeeds holds just one version of each model, within the limit that README.md gives.
11. A warning never drops or replaces a byte of a floor's name without showing it.

## Other rules
**What's written**
- The shared definitions that are kept are numbered from 1, in the order of the inputs. Each model's other entities follow, with their gaps kept.
- Of two definitions that agree, even in one model, the first is kept as it was spelled, but for its lengths that change. The other goes with the comments inside it, and no other comment is dropped.
- A length keeps its spelling if it's already in the output's unit, doesn't move, and there's no `--decimals`. Any other is written in its shortest form, and never as `-0`. A coordinate doesn't move if its axis's offset is zero, however that's spelled.

**Reading and refusing models**
- Any lexing by lookup counts as the spec's "lexer table".
- A model is refused if it's cut short or out of order, has a type that the schema lacks, has the wrong count of fields, has anything but numbers, lists and `$` in a length, or refers past its last entity or to a number that's skipped before `DATA`.
- A join is refused if a new number would pass 18 digits, or a converted length or a moved coordinate 255 bytes. Both of those are measured before any rounding, and a coordinate only after its move.
- A move that's all zeros still names its model, so that model's points are checked. A list with no number directly in it isn't a point, and may be of any size.
- A string or a comment that's never closed is reported on the line where it opens, and a doubled quote doesn't open a new string. A bad point that spans lines is reported on the line where that first shows.
- A model whose file is empty when it's opened is taken to be empty, whatever is written to it later.

**Options**
- The N of `--decimals` is read as `--shared-bytes` is, so it may have a sign or leading zeros, but no point.
- An offset's number has at most 255 bytes. A unit that `--unit` wouldn't take is a wrong option even on a zero.
- A definition that gets merged counts toward `--shared-bytes` too, since its old number has to be remembered. Each counts as its model spells it, before any conversion or move.

**Warnings**
- A floor is compared with the first floor of its type and name even in its own model, and is warned of even if it's merged with a later one. A join that fails warns of no floors.
- A warning spells a floor's name as its model does, with control characters escaped, and never cuts a character in two. The private-use characters U+10FE80 to U+10FEFF are shown as their four bytes, as in a file's name.

**Files and streams**
- A failed join ends a pipe or another stream that `--out` names with `JOIN FAILED`, as it does standard output. One that's killed or can't write adds no such line, so only its exit code tells.
- A join that can't begin, for a wrong option, a bad schema or a model that won't open, writes nothing. It doesn't open a pipe that `--out` names, so that pipe's reader keeps waiting.
- Signals aren't caught, so a join that's interrupted leaves a hidden file as a killed one does. Joins that overlap number theirs, and a save only removes the first that isn't in use. Any of them, or a hard link to the unnumbered one, is refused as an input or the schema with that `--out`.
- All the inputs are open at once, so the system's limit on open files applies, and a `<(command)` counts twice. Within 64 of that limit, a join uses one core.
