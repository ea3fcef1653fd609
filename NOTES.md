# Notes

## Open questions about the spec
None. The owner wants results kept between runs, but that's left for a later ticket, so nothing is saved yet and every puzzle is open from the start.

## Rules that must always hold
1. Water only runs from higher to lower.
2. Every bit of water that leaves the reservoir is accounted for.
3. A gate is only ever open between matching levels.
4. A boat only passes through an open gate, into a place that has room for it.
5. A refused move changes nothing, and I'm told why in plain words.
6. Every puzzle can be solved, and the program has reached its target by moves that I could make.
7. Undo takes me back exactly, as far as I like.
8. If I'm told that there's no way to finish, there is none, and if there is none, I'm told.
9. Undoing as often as the warning says lets me finish, and undoing less often doesn't.
10. A warning never changes my game, my undo history or my best result.

## Other rules that a player would notice
- Each puzzle has its own reservoir, with less in it than the one before.
- A paddle is one move: it's raised, the water runs until it stops, and it drops. It's refused while a gate of a lock that it would change is open.
- The rivers and the summit keep their levels. The reservoir makes up what the summit gives, and that's the water used. A fill that the reservoir can't finish is refused whole.
- A centimetre of a lock or a side pond is 1 m³. If two of them can't meet exactly, the odd centimetre stays in the higher one.
- A lock or a pond can't drain below its own lowest level. What overfills one spills to the river.
- Boats only go forward and water only goes down, so a puzzle can reach a dead end. The screen then says, unasked, "No way to finish: undo 5 times." or "undo once.", and a hint gives the same number. Moves are still allowed, and only missing the target isn't a dead end.
- That warning may come up to two seconds after the last key, but it's never out of date, and no move waits for it. It stays while it's true, and hides no key, level, boat or message.
- Boats share a lock if they face the same way and total at most 21 m. They can leave in any order. Some summits have a limited number of berths.
- Boats that don't fit in line lie in another line behind, drawn higher, so each one's number and whole length show. At the summit they can cover part of the reservoir's bowl, but not its figure.
- Only water is scored. Moves, undo and hints are free, and nothing evaporates during a puzzle.
- The target earns three stars, up to half as much again earns two, and any other finish earns one. The best result stays after an undo or a restart.
- In an unfinished puzzle, every key that does nothing says so. In a finished one, Tab, the arrows and other keys that aren't characters leave the result showing.
- A finished puzzle takes no more moves until it's undone or restarted. A restart can be undone.
- Each puzzle is kept as it was left until the program ends. Watching the target met doesn't change it or earn stars.
- In a window of fewer than 32 rows, the list shows a sketch of the chosen canal: its gates, its water and levels and the reservoir's figure, without boats, side ponds or keys.
- The first puzzle gives a hint after every move.
