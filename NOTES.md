# Notes

## Open questions about the spec
- Should results be kept between runs? The spec doesn't say so, so nothing is saved, and every puzzle is open from the start.
- Is there one reservoir for the whole summer? Each puzzle starts with its own fixed amount, less than the one before, so that waste in June can't make September unsolvable.
- Should a player be told as soon as a puzzle can't be finished? The spec only asks that it be solvable from the start, so after the first puzzle that's only said when they ask for a hint.

## Rules that must always hold
1. Water only runs from higher to lower.
2. Every bit of water that leaves the reservoir is accounted for.
3. A gate is only ever open between matching levels.
4. A boat only passes through an open gate, into a place that has room for it.
5. A refused move changes nothing, and I'm told why in plain words.
6. Every puzzle can be solved, and the program has reached its target by moves that I could make.
7. Undo takes me back exactly, as far as I like.

## Other rules that a player would notice
- A paddle is one move: it's raised, the water runs until it stops, and it drops. It's refused while a gate of a lock that it would change is open.
- The rivers and the summit keep their levels. The reservoir makes up what the summit gives, and that's the water used. A fill that the reservoir can't finish is refused whole.
- A centimetre of a lock or a side pond is 1 m³. If two of them can't meet exactly, the odd centimetre stays in the higher one.
- A lock or a pond can't drain below its own lowest level. What overfills one spills to the river.
- Boats only go forward, so they can get stuck. A hint says when they have.
- Boats share a lock if they face the same way and total at most 21 m. They can leave in any order. Some summits have a limited number of berths.
- Only water is scored. Moves, undo and hints are free, and nothing evaporates during a puzzle.
- The target earns three stars, up to half as much again earns two, and any other finish earns one. The best result stays after an undo or a restart.
- A finished puzzle takes no more moves until it's undone or restarted. A restart can be undone.
- Each puzzle is kept as it was left until the program ends. Watching the target met doesn't change it or earn stars.
- The first puzzle gives a hint after every move.
