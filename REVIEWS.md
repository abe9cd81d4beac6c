# Reviews

## 2027-01-07, of f5a81d6
One small bug, in a warning. No wrong joined model, panic or slow case was found, apart from the gaps listed for the owner.

### Bug: a warning can drop the last letter of a floor's name
It happens to a name that isn't UTF-8, such as `Erdgeschoß` or `Café` in Latin-1. README.md lets a string hold any bytes.

    printf "MODEL mm;#1=FLOOR('Erdgescho\337',0);DATA;END;" > a
    printf "MODEL mm;#1=FLOOR('Erdgescho\337',2);DATA;END;" > b
    tmp/main -s demo/building.schema a b

- **Right answer:** the warning shows all ten bytes of the name, the last as it is or escaped. NOTES.md says that a warning "spells a floor's name as its model does", and only cuts it short after 100 bytes.
- **What it did:** it printed `joiner: b: FLOOR 'Erdgescho' is 2 mm above the one in a`, with no sign of a cut. If the models have both `Caf\351` and `Caf`, a warning about the first names the second, which was merged.
- Other bytes that aren't UTF-8 all become U+FFFD, so `Подвал` in Windows-1251 is shown as nothing but five of those. A file's name in the same warning is escaped, as in `x\x{e9}`.

The joined model is right in all of these.

### For the owner to decide
1. **A model that's written over with the same size and time is mixed with its old version, and the join exits with 0.** NOTES.md names this gap. With `v2` as large as `v1`, and after `touch -r v1 v2`, a `cp -p v2 v1` during the join gave 78,298 old points and then 2,921,702 new ones. Should that be noticed too?
2. **A reference to a number that's skipped after `DATA` gets through with no warning.** README.md names this gap. `#1=SOCKET('S',$,#2,$);#3=POINT(1,2);` is joined with exit 0, and the reference still points to nothing. Is that acceptable?
3. **Joining a rounded model again merges floors that only rounded alike, with no warning.** README.md names this too. Floors at 3048 and 3048.04 mm are two after `--decimals 1`, and one after the next join. Is its advice to round last enough?
4. **Named pipes that one writer fills in turn hang the join.** With `(cat a > p1; cat b > p2) &`, joining `p1 p2` works if `a` is 17 KB, and waits with no message if it's 179 KB. Every model's shared definitions are read before any model's other entities, so this looks deliberate. Should README.md say that each pipe needs its own writer?

### What was tried
- 2,500 generated joins against a separate version in Python, comparing the output's bytes, the warnings and the counts. They had random schemas, every unit, moves, `--decimals`, ties, long numbers, 18-digit entity numbers, strings and comments that look like entities, the same model twice, and damage. They went through files and pipes.
- 115,000 entities with tokens added, dropped or replaced, placed where the fast way meets them. Each was refused or joined as that version says, and refused with the same message as on the plain way.
- Inputs, a schema and outputs that stall for over five minutes, non-blocking pipes, closed streams, a full device and a limit on file size. Links, odd file names, odd options, four joins to one output, a killed join, the program piped into itself, and 15,000 inputs.
- Time and memory on 50 million nested lists, a 200 MB comment, 580,000 floors of one name, and numbers and offsets too long for the fast way. None took over 3 seconds. The most memory was 250 MB, for one moved shared definition of 15 MB.
- Five slips at once in a scratch copy, which left every claim proved: references taken for names, fields given the wrong mark, every semicolon refused, a wrongly guessed part of a chunk written out, and a definition's bytes not counted. They show where the proofs stop, and aren't in the program.
