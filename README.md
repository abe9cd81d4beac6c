# Building Model Stream Joiner

This command joins the models of one building, such as its structure, plumbing and wiring, into one model. It reads each file once and never loads it, so the files may be of any size. It renumbers the entities and their references, converts the lengths to one unit, and merges the shared definitions that agree, such as floors. It can also move a model and round its lengths. It leaves strings and comments alone, whatever they look like.

## Joining models
Build the command, and join the three small models in demo/:

    stet build -o tmp/joiner
    tmp/joiner -s demo/building.schema demo/structure.model demo/plumbing.model demo/wiring.model

That prints [demo/joined.model](demo/joined.model), and says this on standard error:

    joiner: demo/wiring.model: FLOOR 'First' is 2 mm above the one in demo/structure.model
    joiner: wrote 12 entities, and merged 2 shared definitions

The structure's first floor, at 3.048 m, was merged with the plumbing's, at 10 ft. The wiring's is at 3050 mm, so it stayed apart.

| Option | What it does |
|-|-|
| `-s`, `--schema FILE` | Names the schema, which is required. |
| `-o`, `--out FILE` | Saves the model, all or nothing. Without it, the model is printed, and a join that then fails ends with the line `JOIN FAILED`. |
| `-u`, `--unit NAME` | Sets the joined model's unit, which is `mm` by default. A conversion has to be exact, even with `--decimals`, so `inch` only takes models in inches or feet, and `ft` only those in feet. |
| `--move N=X,Y,Z` | Moves the Nth input by these offsets. Each input may have one move. |
| `--decimals N` | Rounds every length to at most N decimals, from 0 to 18. Without it, nothing is rounded. |
| `--shared-bytes N` | Refuses the join if all its shared definitions come to more than N bytes, which is 16 MiB by default. |

An input may be a pipe, and a joined model can be joined again. The exit code is 0 for a join that succeeds, even with warnings. It's 1 if a model or the schema is refused, 2 for a wrong option or a file that can't be read, and 3 if the output can't be written.

## Models

    MODEL ft;
    #1=FLOOR('First',10);
    #2=MATERIAL('Copper',8960);
    DATA;
    /* This replaces pipe #2. */
    #3=PIPE('Riser #1',#1,#2,((0,1),(15,1)),0.0625);
    END;

- The unit is `mm`, `cm`, `m`, `inch` or `ft`.
- Shared definitions come before `DATA`, and can only refer to earlier ones. All other entities come after it, and can refer to anything in the model.
- Entity numbers start at 1 or above, rise through the file, may skip, and have at most 18 digits.
- A value is a reference (`#3`), a number (`-2.5`, with no exponent), a string (`'it''s'`), a name (`BRICK`), unset (`$`) or a list in parentheses.
- Blanks and `/* comments */` may stand between any two tokens.
- A name or a number has at most 255 bytes. Strings, comments and lists have no limit, and strings and comments may hold any bytes.

## Schemas

    shared FLOOR(name, height: z)  // A comment.
    PIPE(name, floor, material, route: points, diameter: length)

Each line declares a type and its fields. Every number in a `length` field is converted, even inside lists. Areas and volumes aren't converted, so don't mark them.

A field that's marked `x`, `y`, `z` or `points` is a length that a move changes too. **Use those marks only for coordinates that are measured from the model's origin,** and not for a size, a direction or a sill's height above its floor. Every number in an `x`, `y` or `z` field is on that axis. In a `points` field, any list that directly holds a number is a point, with two or three numbers or `$` for x, y and z. A model that a move names is refused for any other number there.

Two definitions of a `shared` type are merged if all their fields agree: strings byte for byte, numbers by their exact value after conversion and any move, and references by what they point to. One that has an unset value is never merged.

## Lining models up
A floor is a shared definition whose first field is a string and whose first `z` field is a single number. The join warns of each one that isn't merged with the first floor of its type and name. It says exactly how far above or below that one it is, after any moves and in the output's unit, or else that the two are level.

This moves the third input 120 m along x, -45.5 m along y and 2 mm down, so that its floor is merged too:

    tmp/joiner -s demo/building.schema --move 3=120m,-45.5m,-2mm \
      demo/structure.model demo/plumbing.model demo/wiring.model

An offset is a number and a unit, or a plain `0`. It's added exactly, and nothing is rotated. Its unit has to be one that `--unit` would take from a model, and unless it's zero, the schema has to mark its axis or `points`.

## Rounding
A model in feet comes out with long tails, such as 101.5999999998984 mm. With `--decimals 1` that's written as `101.6`. Every length and coordinate is rounded to the nearest, once, after its conversion and any move. A tie goes away from zero, so the demo's 19.05 mm pipe becomes `19.1`.

What's merged, warned of or refused still goes by the exact values. So floors at 3048 and 3048.04 mm stay two floors, though both are written as `3048`. **Round only in the last join,** since joining the result again would merge them.

## Speed and memory
These times are for the three models of slow/load.py, which have 21 million entities in 2.3 GB, on a four-core AMD EPYC with AVX-512. Each join saved its model, and took under 9 MB of memory.

| Job | Seconds |
|-|-|
| Just copying the files | 0.7 |
| Joining them | 0.7 |
| Joining with `--decimals 1` | 0.8 |
| Joining with all three moved | 1.2 |
| Joining with both | 1.1 |

Only the shared definitions take more memory as they grow, and 16 MiB of tiny floors took 165 MB. A join uses up to eight cores, and carries on with fewer if the system refuses it threads.

It has two ways to copy an entity, which give the same bytes. **The plain way** reads a token at a time, and reports every problem. **The fast way** reads 64 bytes at a time on every core, and takes nearly all of a large model. It leaves the plain way the shared definitions, small models, the edges of each 128 KB chunk, and anything that's very long, very deep or wrong.

## What's proved
`stet prove` checks the claims, and `stet prove --list-claims` lists them.

**For the whole join**
- Each model gets a range of new numbers, above the last model's and above every shared definition's. So an ordinary entity's new number is nobody else's, and no reference lands in another model's range.
- No byte of a chunk is skipped or read twice. The plain way passes over what another core has copied only if that part begins between two entities, and begins and ends outside any string or comment.

**For each step of the plain way**
- Each ordinary entity, and each shared definition that's kept, gets a number above all that were given out before it. A reference gets the same new number as the entity that it names, or that entity's shared equivalent.
- By the lexer's rules, which its table follows, no token starts inside a string or a comment, and only a quote or `*/` ends one. The parser takes every reference token for a reference, and no other token.
- Before any rounding, a converted length is exactly as long as it was, and a moved coordinate is exactly where it was plus its offset. Two that get the same offset stay exactly as far apart.
- A rounded length is the nearest number of at most N decimals to its exact value, and a tie goes away from zero. A lower length is never written above a higher one, and rounding doesn't change which are refused as too long.
- A length that's converted, moved or rounded is written in its shortest form, and never as `-0`.
- A definition with no unset value is merged exactly when an earlier one agrees with it in its type and every field. So two floors are merged only if they have the same name and are exactly as high, before any rounding. This assumes that both follow the grammar, which is checked on every run.
- The count of the shared definitions' bytes never passes `--shared-bytes`.

**For each run of up to 16 KB that the fast way takes**
- Each entity begins with a number that's above those before it, and every reference gets the same new number as on the plain way.
- It finds exactly the strings and comments that the lexer's rules do. It changes only references and numbers outside them, and copies every other byte.
- Each number that it takes for a length or a coordinate gets the same text as on the plain way.

The proofs are about runs that don't panic, and most indexes are still checked as the program runs.

## What's only tested
The proofs cover those steps, and not the whole path from the inputs to the output. These are only tested:
- The options and the schema are read rightly, and each unit has its right size.
- **The right numbers are taken for lengths or coordinates, on the right axis,** and each entity gets its own model's numbering, unit and move, and the decimals that were asked for.
- The plain way cuts a model into the right tokens, and takes the right step for each. So there, it's only tested that a string comes out unchanged.
- The right pieces are written out in order, and the checks on entity numbers carry on from one chunk to the next.
- A sound model is accepted, and a damaged one is refused on the right line.
- The warnings about floors are right.
- A failed join leaves no whole model, a save is all or nothing even through a kill or a power cut, no input is harmed, and a model that changes is noticed.
- Memory doesn't grow with a model's size.

`stet test --scripts` runs the tests. They compare whole joins with a simple second version, the fast way with the plain way, and the arithmetic with big integers. Those in src/command/ run the command on a simulated machine, and the scripts in test/ run the built program.

## Rare limits
**Inputs**
- Each named pipe needs its own writer. One writer that fills them in turn can hang the join.
- An input can't be a socket, and a model can't begin with a byte order mark.
- A reference to a number that's skipped after `DATA` isn't noticed. It points to nothing in the output too.
- An entity that's longer than 128 KB is copied by one core, which is several times slower. A join is also slower without AVX-512, or when it moves or rounds little but unusual numbers.

**Outputs and messages**
- Exit 3 can come after `--out` has been replaced by the whole new model, if the last sync fails.
- A printed join whose reader goes away exits with 141.
- A join is refused with exit 2 if its output or its standard error goes to an input or the schema, and in the second case it gives no message. But if the options can't be read, the complaint goes to standard error even when that's an input.
- A join that's killed leaves a hidden file beside `--out`, which the next save there removes. So a join to that `--out` is refused with exit 2 if the file is one of its inputs or its schema. To use the file, rename it.
- A warning cuts a floor's name short after 100 bytes, and adds `...`. It shows a byte that isn't part of a UTF-8 character as in `'Erdgescho\x{df}'`.

**A model that changes during the join**

The join fails with exit 2 if the system records any change to a model's file while its name still leads to it, even a harmless one to its permissions, owner or hard links. A model that's replaced by a rename, moved or removed is joined as it was, except that on `/dev/stdin` a move counts as a change. The join can't notice these:
- A write may leave the size and the time of modification as they were, while the model's name also stops leading to that file before the join next reads from it.
- The system may give a write no new time. That can happen through a memory mapping, if the write began before the file was opened or within a clock tick of its last change, or on a disk such as FAT or a network's.
- Whatever fills a pipe may change, and so may a file that gives its size as 0, as those in /proc do.
