# Reviews

## 2027-01-07, of f5a81d6
One small bug, in a warning. No wrong joined model, panic or slow case was found, apart from the gaps listed for the owner.

### Bug: a warning can drop the last letter of a floor's name
It happens to a name that isn't UTF-8, such as `Erdgeschoß` or `Café` in Latin-1. README.md lets a string hold any bytes.

    printf "MODEL mm;#1=FLOOR('Erdgescho\337',0);DATA;END;" > a
    printf "MODEL mm;#1=FLOOR('Erdgescho\337',2);DATA;END;" > b
    tmp/main -s demo/building.schema a b

- **Right answer:** the warning shows all ten bytes of the name, the last as it is or escaped. NOTES.md says that a warning "spells a floor's name as its model does", and only cuts it short after 100 bytes.
- **What it did:** it printed `joiner: b: FLOOR 'Erdgescho' is 2 mm above the one in a`, with no sign of a cut. If the models have both `Caf\351` and `Caf`, a warning about the first names the second, which was merged.
- Other bytes that aren't UTF-8 all become U+FFFD, so `Подвал` in Windows-1251 is shown as nothing but five of those. A file's name in the same warning is escaped, as in `x\x{e9}`.

The joined model is right in all of these.

### For the owner to decide
1. **A model that's written over with the same size and time is mixed with its old version, and the join exits with 0.** NOTES.md names this gap. With `v2` as large as `v1`, and after `touch -r v1 v2`, a `cp -p v2 v1` during the join gave 78,298 old points and then 2,921,702 new ones. Should that be noticed too?
2. **A reference to a number that's skipped after `DATA` gets through with no warning.** README.md names this gap. `#1=SOCKET('S',$,#2,$);#3=POINT(1,2);` is joined with exit 0, and the reference still points to nothing. Is that acceptable?
3. **Joining a rounded model again merges floors that only rounded alike, with no warning.** README.md names this too. Floors at 3048 and 3048.04 mm are two after `--decimals 1`, and one after the next join. Is its advice to round last enough?
4. **Named pipes that one writer fills in turn hang the join.** With `(cat a > p1; cat b > p2) &`, joining `p1 p2` works if `a` is 17 KB, and waits with no message if it's 179 KB. Every model's shared definitions are read before any model's other entities, so this looks deliberate. Should README.md say that each pipe needs its own writer?

### What was tried
- 2,500 generated joins against a separate version in Python, comparing the output's bytes, the warnings and the counts. They had random schemas, every unit, moves, `--decimals`, ties, long numbers, 18-digit entity numbers, strings and comments that look like entities, the same model twice, and damage. They went through files and pipes.
- 115,000 entities with tokens added, dropped or replaced, placed where the fast way meets them. Each was refused or joined as that version says, and refused with the same message as on the plain way.
- Inputs, a schema and outputs that stall for over five minutes, non-blocking pipes, closed streams, a full device and a limit on file size. Links, odd file names, odd options, four joins to one output, a killed join, the program piped into itself, and 15,000 inputs.
- Time and memory on 50 million nested lists, a 200 MB comment, 580,000 floors of one name, and numbers and offsets too long for the fast way. None took over 3 seconds. The most memory was 250 MB, for one moved shared definition of 15 MB.
- Five slips at once in a scratch copy, which left every claim proved: references taken for names, fields given the wrong mark, every semicolon refused, a wrongly guessed part of a chunk written out, and a definition's bytes not counted. They show where the proofs stop, and aren't in the program.

## 2027-01-07, a second look, of 027963d
One small bug, which takes an unlikely input. No wrong joined model, panic or slow case was found. The code is as it was for the review above, and its bug is still there.

### Bug: a join deletes an input that a killed join left behind
A join that's killed leaves a hidden file beside `--out`. If it's killed while it waits for the disk at the end, that file is a whole model, which someone may want to use. Here `cp` stands in for the killed join, and the name is the one that a real kill left for `-o o`.

    cp demo/structure.model .o.af63e24c8601f6be.saving~
    printf 'MODEL mm;DATA;' > cut
    tmp/main -s demo/building.schema .o.af63e24c8601f6be.saving~ cut -o o

- **Right answer:** the input is still there afterwards, whether it's read or refused. Rule 9 in NOTES.md says that "no join harms an input". NOTES.md also says that such a file stays only "until the next save there", but makes no exception to rule 9.
- **What it did:** it refused `cut` with exit 1, wrote no `o`, and deleted the first input without a word. With a sound second model it exits with 0, and deletes that input too.

### For the owner to decide
The first two were seen by making a system call fail with `strace -e inject`.
1. **If a thread can't be started, as at a limit on processes, a join of a model over 64 KB stops with exit 102.** It says that it "ran out of memory", prints no `JOIN FAILED`, and leaves its hidden file beside `--out`. README.md names neither that code nor that case. The same join works with `STET_CORES=1`. Should it carry on with one core?
2. **If the folder can't be synced at the very end, the join exits with 3 and says "can't write the model", though `--out` has been replaced.** The new model is whole, which README.md allows. Should the message say that the old one is gone?
3. **A reference past the last entity is reported on the line of `END`, and an unclosed string at the end of the file.** The first message names the number, but the second gives nothing to search a large model for. Is that enough?
4. **A model can't come from `/dev/stdin` if that's a socket,** which is how some programs start a command. It's refused with exit 2 and a clear message. A socket works as standard output. Should it work as an input too?

### What was tried
- 2,400 joins of generated models with known answers, comparing every byte, on the usual build and one with `--no-avx512`, and a fifth of them on one that keeps every guard. `STET_CORES` went from 1 to 64. The schemas had up to 5,000 types with names that hash alike, names of up to 254 bytes, types named `END` or `DATA`, and from 0 to 3,000 fields. All agreed.
- Failing reads, writes, renames and locks, and failing or slow syncs, including the ones that run in the background. No failed sync went unnoticed, and `--out` was always the old file or the whole new one. Also low limits on open files and on address space.
- Twenty-three ways to name `--out` that might reach an input, through `..`, links and descriptors. None harmed one. Also its mode and owner, a raw terminal, the same pipe twice, a pipe whose writer has left, and a model that's empty when it's opened.
- A 4.4 GB string, and a fault on line 4,404,019,201, which was reported rightly. Each took 5 MB or less. Memory didn't grow with the model for any kind of output, and stayed near 10 MB with a slow reader. Offsets of 240 digits took up to 280 MB, whatever the model's size.
- 100 MB strings of things that look like an entity's end, 200,000 types, 200,000 fields, 3,000 models just over 64 KB, and shared definitions numbered in steps of 2^32. None took over 6 seconds.
- Byte-order marks, CRLF and Latin-1 in schemas, repeated options, the last 18-digit number, and the exact edge of `--shared-bytes`.
