# Building Model Stream Joiner

Joins building models into one without loading them. It reads each file once, shifts its references, converts its lengths to one unit, and merges the shared definitions that agree, such as floors. Strings and comments aren't touched, whatever they look like.

    stet build -o tmp/joiner
    tmp/joiner -s demo/building.schema demo/structure.model demo/plumbing.model demo/wiring.model

That prints [demo/joined.model](demo/joined.model). The structure's first floor, at 3.048 m, is merged with the plumbing's, at 10 ft. The wiring's is at 3050 mm, so it stays apart.

| Option | |
|-|-|
| `-s`, `--schema FILE` | The schema, which is required. |
| `-o`, `--out FILE` | Saves the model, all or nothing. Without it, the model is printed, and if the join then fails, its last line is `JOIN FAILED`. |
| `-u`, `--unit NAME` | The joined model's unit, `mm` by default. Nothing is rounded, so `inch` only takes models in inches or feet, and `ft` only those in feet. |
| `--shared-bytes N` | The most that the shared definitions of all the inputs may come to, 16 MiB by default. More than that is refused. |

An input may be a pipe, and a joined model can be joined again. The exit code is 1 if a model or the schema is refused, 2 for a wrong option or a file that can't be read, and 3 if the output can't be written.

## Models

    MODEL ft;
    #1=FLOOR('First',10);
    #2=MATERIAL('Copper',8960);
    DATA;
    /* This replaces pipe #2. */
    #3=PIPE('Riser #1',#1,#2,((0,1),(15,1)),0.0625);
    END;

- The unit is `mm`, `cm`, `m`, `inch` or `ft`.
- Shared definitions come before `DATA`, and can only refer to earlier ones. All other entities come after it, and can refer to anything in the model, forward or back.
- Entity numbers start at 1 or above, rise through the file, may skip, and have at most 18 digits.
- A value is a reference (`#3`), a number (`-2.5`, with no exponent), a string (`'it''s'`), a name (`BRICK`), unset (`$`) or a list in parentheses.
- Blanks and `/* comments */` may stand between any two tokens.
- A name or a number has at most 255 bytes. Strings, comments and lists have no limit, and strings and comments may hold any bytes.

## Schemas

    shared FLOOR(name, height: length)  // A comment.
    PIPE(name, floor, material, route: length, diameter: length)

Each line declares a type and its fields. Every number in a `length` field is converted, even inside lists. Two definitions of a `shared` type are merged if all their fields agree: strings byte for byte, numbers by their exact value after conversion, and references by what they point to. One that has an unset value is never merged.

## Speed and memory
On a four-core Xeon, three models of 2.3 GB in all, with 21 million entities, are joined and saved in about 1.5 seconds and 8 MB of memory (slow/load.py), or up to 2.5 seconds when the machine is busy. Just copying that much to the disk takes 1.1 seconds. Without AVX-512 the join takes half as long again, and it uses at most eight cores. A full table of 708,000 tiny shared definitions takes 90 MB.

There are two ways to copy an entity, which give the same bytes:
- **The plain way** goes through the lexer's table and the parser, a token at a time. It takes the shared definitions, models of up to 64 KB, the entities at the edges of each 128 KB chunk, and the rest of a chunk once the fast way declines. It reports every problem.
- **The fast way** takes nearly all of a large model, on every core. It looks up 64 bytes at a time in a table of symbols, checks the grammar with bit masks, and converts many numbers at once. It declines entities of over 16 KB, lists more than 6 deep, very long words and anything that's wrong.

An entity that's longer than a chunk is copied by one core, at 80 to 300 MB a second. So is a chunk that begins or ends inside a string that looks like more entities.

## What's proved
`stet prove --list-claims` lists the claims. Their longer proofs are in src/proofs/.

**For the whole join**
- **Numbers.** Each model's numbers begin above the last model's, and above every shared definition's. So an ordinary entity's new number is nobody else's, and no reference lands in another model's range. That's proved of each model's numbering. That every entity and every chunk is then copied with its own model's numbering is only tested.
- **Chunks.** What a core copied ahead is used only where the parser awaits an entity, and where all of the model before it ends outside any string or comment. It ends outside them too, and the rest of its chunk is read once, in order. Writing the pieces out in that order is only tested, and so is handing on a stretch's first, last and highest numbers.

That each model's lengths are converted from its own unit to the output's is only tested, and so is the size of each unit.

**For each tile that the fast way takes,** which is up to 16 KB of entities (`Workspace.copy_tile` sums this up)
- **Strings and comments.** It finds exactly those that the lexer's rules do. It changes only references and numbers outside them, and copies every other byte as it is.
- **References.** It replaces every one with the number that the model's numbering gives, whether it shifts it or looks up a shared definition. It notes the highest, so that one past the model's end is refused.
- **Numbers.** Each entity begins with a number, which is above those before it.
- **Lengths.** A number that it converts is multiplied exactly, and gets the same text as on the plain way.
- These are only tested: which numbers it takes for lengths, that it declines the wrong types, fields and punctuation, and that it takes ordinary entities at all.

**For the parts that make each decision on the plain way.** That the joiner calls the right one for each token, and writes out its answer, is only tested.
- **Numbers.** Each ordinary entity gets a number above all that were given out before it, and so does each shared definition that's kept.
- **References.** A reference gets the same new number as the entity that it names, or that entity's shared equivalent.
- **Strings and comments.** By the lexer's rules, no token starts inside one, and only a quote or `*/` ends it. Its table follows those rules. The parser renumbers every reference token and no other.
- **Lengths.** A converted length is exactly as long as it was, between any two units that are accepted.
- **Merging.** Unless it has an unset value, a definition is merged exactly when an earlier one has the same key, and definitions with different keys never share a number. Two keys are equal exactly when the definitions agree in every token, so for two floors, when they have the same name and are exactly as high. That takes the tokens to follow the grammar, which the parser checks on every run.
- **Memory.** The bytes counted against the table never pass its bound. The program's real memory is only tested.

The proofs are about runs that don't panic. Most indexes are still checked as the program runs.

## What's tested
- Whole joins, against a plain version that works from generated data, in chunks as small as one byte, and on damaged models.
- The fast way, against the plain way, on generated entities, on damaged ones, and with every byte at every place in one.
- Wrong guesses at where a chunk's entities begin and end, and the lines of problems that come after them.
- The lexer's lookup table, against its rules, for every state and byte.
- Converted lengths, against big integers.
- That a failed join prints no whole model, wherever an input is cut short and if it ends inside a string or a comment.
- That a model that's written over at any point of a join is never mixed with its old version.
- That no input is harmed, and that a failed join's last line gets through, however the output is named (test/run.sh).
- That a failure, a kill or a power cut leaves the old output file or the whole new one.
- The built program's output and memory on large models, numbers of every size, a 180 MB entity and a full table (test/large.py), and its work near the limit on open files (test/open_files.py).

A model's grammar, its fields and the order of its numbers are checked on every run. One fault isn't noticed: a reference to a number that's skipped after `DATA`. It points to nothing in the output too.
