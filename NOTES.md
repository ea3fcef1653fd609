# Notes

## Open questions about the spec
- Should results be kept between runs? The spec doesn't say so, so nothing is saved, and every puzzle is open from the start.
- Is there one reservoir for the whole summer? Each puzzle starts with its own fixed amount, less than the one before, so that waste in June can't make September unsolvable.

## Rules that must always hold
1. Water only runs from higher to lower.
2. Every bit of water that leaves the reservoir is accounted for.
3. A gate is only ever open between matching levels.
4. A boat only passes through an open gate, into a place that has room for it.
5. A refused move changes nothing, and I'm told why in plain words.
6. Every puzzle can be solved, and the program has reached its target by moves that I could make.
7. Undo takes me back exactly, as far as I like.
