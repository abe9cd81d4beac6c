# Notes

## Open questions about the spec
The spec leaves the format open. These choices are the ones that the owner is likeliest to want changed.

1. **May an exporter be asked to write in order?** A model lists its shared definitions first, and its entity numbers rise. That's what lets one pass, in bounded memory, merge a floor before anything refers to it and notice a number that's used twice. A model that's out of order is refused.
2. **Should a reference to a number that its model skips be refused?** Noticing one among the ordinary entities would take memory for every entity. It's passed on, and points to nothing in the output too.
3. **Should floors that agree in name and height, but differ in another field, be merged?** They aren't, since one of the two values would be lost. Nor is a definition that has an unset field, since an unknown height can't be said to agree.
4. **Are there areas and volumes?** The spec only names lengths, so no other number is converted.

## Rules that must always hold
1. Every reference still points to the same entity, or to its shared equivalent.
2. No two entities get the same number.
3. Strings pass through unchanged, whatever they look like.
4. Two floors are merged only when their names and converted heights agree exactly.
5. Every length is converted exactly, and no other number changes.
6. A bigger model takes no more memory. Only the bounded table of shared definitions grows.
7. A join that fails never leaves something that passes for a whole model, and no join harms an input.
