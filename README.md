# Building Model Stream Joiner

Joins building models into one without loading them. It reads each file once, shifts its references, converts its lengths to one unit, moves it and rounds it if you ask, and merges the shared definitions that agree, such as floors. Strings and comments aren't touched, whatever they look like.

    stet build -o tmp/joiner
    tmp/joiner -s demo/building.schema demo/structure.model demo/plumbing.model demo/wiring.model

That prints [demo/joined.model](demo/joined.model). The structure's first floor, at 3.048 m, is merged with the plumbing's, at 10 ft. The wiring's is at 3050 mm, so it stays apart, and the join warns of that.

| Option | |
|-|-|
| `-s`, `--schema FILE` | The schema, which is required. |
| `-o`, `--out FILE` | Saves the model, all or nothing. Without it, the model is printed, and if the join then fails, its last line is `JOIN FAILED`. |
| `-u`, `--unit NAME` | The joined model's unit, `mm` by default. A conversion has to be exact, even with `--decimals`, so `inch` only takes models in inches or feet, and `ft` only those in feet. |
| `--move N=X,Y,Z` | Moves the Nth input by these offsets. Each input may have one. |
| `--decimals N` | Writes every length with at most N decimals, from 0 to 18. Without it, nothing is rounded. |
| `--shared-bytes N` | The most that the shared definitions of all the inputs may come to, 16 MiB by default. More than that is refused. |

An input may be a pipe, and a joined model can be joined again. The exit code is 1 if a model or the schema is refused, 2 for a wrong option or a file that can't be read, and 3 if the output can't be written.

A join that's killed leaves a hidden file beside `--out`, which the next save there removes. So a join to that `--out` is refused, with exit 2, if the file is one of its inputs or its schema. To use the file, rename it or choose another `--out`.

## Models

    MODEL ft;
    #1=FLOOR('First',10);
    #2=MATERIAL('Copper',8960);
    DATA;
    /* This replaces pipe #2. */
    #3=PIPE('Riser #1',#1,#2,((0,1),(15,1)),0.0625);
    END;

- The unit is `mm`, `cm`, `m`, `inch` or `ft`.
- Shared definitions come before `DATA`, and can only refer to earlier ones. All other entities come after it, and can refer to anything in the model, forward or back.
- Entity numbers start at 1 or above, rise through the file, may skip, and have at most 18 digits.
- A value is a reference (`#3`), a number (`-2.5`, with no exponent), a string (`'it''s'`), a name (`BRICK`), unset (`$`) or a list in parentheses.
- Blanks and `/* comments */` may stand between any two tokens.
- A name or a number has at most 255 bytes. Strings, comments and lists have no limit, and strings and comments may hold any bytes.

## Schemas

    shared FLOOR(name, height: z)  // A comment.
    PIPE(name, floor, material, route: points, diameter: length)

Each line declares a type and its fields. Every number in a `length` field is converted, even inside lists. Areas and volumes aren't converted, so don't mark them.

Two definitions of a `shared` type are merged if all their fields agree: strings byte for byte, numbers by their exact value after conversion and any move, and references by what they point to. One that has an unset value is never merged.

A field that's marked `x`, `y`, `z` or `points` is a length that a move changes too. **Mark only coordinates that are measured from the model's origin.** A size, a direction or a position that's measured from something else, such as a sill's height above its floor, must not move. Mark it `length`, or not at all if it has no unit.
- Every number in an `x`, `y` or `z` field, even inside lists, is a coordinate on that axis.
- In a `points` field, at any depth, a list that directly holds a number is a point. It has two or three values, each a number or `$`, which are x, y and z by their places. A model that a move names is refused for any other number there.

## Lining models up
The join above says which floor doesn't line up, on standard error, and still exits with 0:

    joiner: demo/wiring.model: FLOOR 'First' is 2 mm above the one in demo/structure.model

Here a floor is a shared definition whose first field is a string and whose first `z` field is a single number. There's a line for each one that isn't merged with the first floor of its type and name. It may also be `below`, or `level with` that one if another field differs or is unset. The difference is exact, after any moves, and in the output's unit. A byte of the name that isn't part of a UTF-8 character is shown as in `'Erdgescho\x{df}'`. A name of over 100 bytes is cut short, and ends with `...`.

This moves the third input 120 m along x, -45.5 m along y and 2 mm down, so that its floor is merged too:

    tmp/joiner -s demo/building.schema --move 3=120m,-45.5m,-2mm \
      demo/structure.model demo/plumbing.model demo/wiring.model

An offset is a number and a unit, or a plain `0`. It's added exactly, after the conversion, and nothing is rotated. It's a wrong option to give one in a unit that `--unit` wouldn't take from a model, or to move along an axis that the schema never marks, where `points` marks all three.

## Fewer decimals
A model in feet comes out with long tails, such as 101.5999999998984 mm for 0.333333333333 ft. This writes that as `101.6`:

    tmp/joiner -s demo/building.schema --decimals 1 \
      demo/structure.model demo/plumbing.model demo/wiring.model

Every number in a `length`, `x`, `y`, `z` or `points` field is rounded to the nearest, even in a shared definition or a model that's already in the output's unit. That's done once, after its conversion and any move. A tie goes away from zero, so the demo's 19.05 mm pipe becomes `19.1`. Each is written in its shortest form, and never as `-0`. Plain numbers, strings and comments stay as they are.

What's merged, warned of or refused still goes by the exact values. So floors at 3048 and 3048.04 mm are both written as `3048`, but stay two floors, with a warning that one is 0.04 mm above the other. The joined model has only the rounded values, so **joining it again would merge those two.** Round in the last join.

## A model that changes during the join
The join fails, with exit 2, if the system records **any change to a model's file while its name still leads to it.** That catches `cp -p`, even with the same size and time of modification. It also refuses harmless changes, such as to the file's permissions, owner or hard links. A model that's replaced by a rename, moved or removed is joined as it was. But `/dev/stdin` leads to its file for as long as that has any name, so there a move counts as a change.

These can't be noticed:
- A write that leaves the size and the time of modification as they were, if the model's name also stops leading to that file before the join next reads from it.
- A write that the system gives no new time. That may be one through a memory mapping, one that began before the file was opened or within a clock tick of its last change, or one on a disk that doesn't keep the time of a change or reports it late, such as FAT or a network's.
- A change to whatever fills a pipe, or a file that gives its size as 0, as those in /proc do.

## Speed and memory
On a four-core Xeon, three models of 2.3 GB in all, with 21 million entities, are joined and saved in about 1.5 seconds and 8 MB of memory (slow/load.py), or up to 2.5 seconds when the machine is busy. Just copying that much to the disk takes 1.1 seconds. Without AVX-512 the join takes half as long again, and it uses at most eight cores. A full table of 708,000 tiny shared definitions takes 90 MB, and one of 590,000 floors that all have different names takes 155 MB.

Moving all three of those models onto a survey grid took 3.5 seconds and the same 8 MB, on a machine where they took 2.2 seconds unmoved. The worst that was measured is a model of nothing but points of five digits or so, which a move made twice as large and three times as slow.

With `--decimals 1`, those models took 1.2 seconds and the same 8 MB, on a machine where they took 1.3 seconds without it, since the output is 16% smaller. Moved as well, they took 1.9 seconds, against 2.0. A length that has more than eight digits before its point or fifteen after it, or that rounds to zero from below, is rounded by itself. Models of nothing but those, already in the output's unit, were the worst that was measured: they took about three and a half times as long as without the option, at about 750 MB a second.

If the system refuses it a thread, as at a limit on processes, a join carries on with fewer cores and gives the same bytes. It gets its cores before it writes anything, and can do without any thread that it asks for later.

There are two ways to copy an entity, which give the same bytes:
- **The plain way** goes through the lexer's table and the parser, a token at a time. It takes the shared definitions, models of up to 64 KB, the entities at the edges of each 128 KB chunk, and the rest of a chunk once the fast way declines. It reports every problem.
- **The fast way** takes nearly all of a large model, on every core. It looks up 64 bytes at a time in a table of symbols, checks the grammar with bit masks, and converts, moves and rounds many numbers at once. It declines entities of over 16 KB, lists more than 6 deep, very long words and anything that's wrong.

An entity that's longer than a chunk is copied by one core, at 80 to 300 MB a second, or about 50 if it's all points that move. So is a chunk that begins or ends inside a string that looks like more entities.

## What's proved
`stet prove --list-claims` lists the claims. Their longer proofs are in src/proofs/.

**For the whole join**
- **Entity numbers.** Each model gets a range of new numbers, above the last model's and above every shared definition's. So an ordinary entity's new number is nobody else's, and no reference lands in another model's range.
- **Chunks.** No byte of a chunk is skipped or read twice. The plain way passes over what another core has copied only if that part begins between two entities, and begins and ends outside any string or comment.

**For each step of the plain way**
- **Entity numbers.** Each ordinary entity gets a number above all that were given out before it, and so does each shared definition that's kept.
- **References.** A reference gets the same new number as the entity that it names, or that entity's shared equivalent.
- **Strings and comments.** By the lexer's rules, no token starts inside one, and only a quote or `*/` ends it. Its table follows those rules. The parser takes every reference token for a reference, and no other token.
- **Lengths.** Before any rounding, a converted length is exactly as long as it was, between any two units that are accepted.
- **Moves.** Before any rounding, a moved coordinate is exactly where it was plus the offset, and is in its shortest form. Two that get the same offset stay exactly as far apart.
- **Rounding.** A rounded length is the nearest number of at most N decimals to its exact value, converted and moved. A tie goes away from zero. It's in its shortest form, and isn't `-0`. Equal lengths are written alike, and a lower one is never written above a higher. Rounding doesn't change which lengths are refused as too long.
- **Merging.** A definition with no unset value is merged exactly when an earlier one agrees with it in its type and every field. So two floors are merged only if they have the same name and are exactly as high, after any move and before any rounding. The proof assumes that both follow the grammar, which is checked on every run.
- **Memory.** The count of the shared definitions' bytes never passes `--shared-bytes`.

**For each run of entities that the fast way takes,** which is up to 16 KB (`Workspace.copy_tile` sums this up)
- **Entity numbers.** Each entity begins with a number, which is above those before it.
- **References.** Every one gets the same new number as on the plain way. The highest is noted, for the check that none is past the model's end.
- **Strings and comments.** It finds exactly those that the lexer's rules do. It changes only references and numbers outside them, and copies every other byte as it is.
- **Lengths, moves and rounding.** Each number that it takes for a length or a coordinate gets the same text as on the plain way.

**Where the proofs stop.** They cover the steps above, and not the whole path from the inputs to the output. These are only tested:
- **Which numbers are lengths or coordinates, and on which axis,** on both ways. So are reading the schema and the options, and the size of each unit.
- That each entity is copied with its own model's numbering, unit and move, and with the decimals that were asked for.
- That the plain way cuts a model into the right tokens, and takes the right step for each. So there, it's only tested that a string comes out unchanged.
- That the right pieces are written out, in order, and that the checks on entity numbers carry on from one chunk to the next.
- That a sound model is accepted, and that one with wrong types, fields, points or punctuation is refused.
- The warnings about floors, saving all or nothing, and the program's real memory.

The proofs are about runs that don't panic. Most indexes are still checked as the program runs.

## What's tested
- Whole joins, with their moves, rounding and warnings, against a plain version that works from generated data, in chunks as small as one byte, and on damaged models.
- The fast way, against the plain way, on generated entities, on damaged ones, and with every byte at every place in one. For a moved model, also on every `points` field of up to six values and lists.
- Wrong guesses at where a chunk's entities begin and end, and the lines of problems that come after them.
- The lexer's lookup table, against its rules, for every state and byte.
- Converted, moved and rounded lengths, against big integers, and that rounding never makes one's text longer.
- That a warning shows every byte of a floor's name up to its cut, and that a string or a comment that's never closed is reported where it opens.
- That `--decimals` changes no refusal of a damaged model, and gives what rounding the exact join would.
- That a failed join prints no whole model, wherever an input is cut short and if it ends inside a string or a comment.
- That a model that's written over at any point of a join is never mixed with its old version, and that a write that keeps its size and its time is noticed too, even among changes to its links and permissions.
- That no input is harmed, and that a failed join's last line gets through, however the output is named (test/inputs.sh and test/streams.sh). That no input is removed, whatever a killed join leaves (test/leftovers.py).
- That a failure, a kill or a power cut leaves the old output file or the whole new one.
- The built program's output and memory on large models, moved, rounded and neither, numbers of every size, a 180 MB entity and a full table (test/large.py), and its work near the limit on open files (test/open_files.py) and when it's refused threads (test/threads.py, which needs strace).

A model's grammar, its fields and the order of its numbers are checked on every run. One fault isn't noticed: a reference to a number that's skipped after `DATA`. It points to nothing in the output too.
