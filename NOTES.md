# Notes

## Open questions about the spec
None.

## Rules that must always hold
1. Water only runs from higher to lower.
2. Every bit of water that leaves the reservoir is accounted for.
3. A gate is only ever open between matching levels.
4. A boat only passes through an open gate, into a place that has room for it.
5. A refused move changes nothing, and I'm told why in plain words.
6. Every puzzle can be solved, and the program has reached its target by moves that I could make.
7. Undo takes me back exactly, as far as I like.
8. If I'm told that there's no way to finish, there is none, and if there is none, I'm told.
9. Undoing as often as the warning says lets me finish, and undoing less often doesn't.
10. A warning never changes my game, my undo history or my best result.
11. Quitting and starting again changes no game, undo history or best result.
12. Whatever a save holds, I'm never given a position or a result that the rules don't allow.
13. Nothing that was saved is lost unless I ask, and I'm told whenever my play isn't being saved.
14. A move that swings gates for me leaves the canal just as if I'd swung them by their own keys first.
15. The targets are 200, 480, 520, 500, 720, 480, 720, 660, 700, 1,320, 900 and 960 m³, and each can be met without pressing a gate's key.
16. An open game never overwrites a different sound save that it finds in place of its own.
17. If I've played, and quitting doesn't say that my play wasn't saved, the next start has all that I was shown.
18. A move that I've seen is saved within a second, or I'm told that it isn't, whatever I type next.

## Other rules that a player would notice
- Each puzzle has its own reservoir, with less in it than the one before.
- A paddle, a side pond's included, is one move: each open gate of the locks that it joins shuts, the water runs until it stops, and the paddle drops. Other gates stay as they are.
- A boat's number is one move: her next gate opens if it's shut, she goes through, and it stays open. If its levels differ, the reason is the one that the gate's own key gives, even if there's no room beyond it either.
- If a boat has no room, or a paddle's water can't run, that's the reason given, and no gate swings.
- One U takes back such a move, gates and all, and it counts once in a dead end's number of undos.
- Its message names each gate that swung, then what the boat or the water did, and all of it shows at 80 by 22. If it finishes the puzzle, a short form goes before the result. If the coach's advice takes more than a row, it leaves out where the water came from.
- Hints, the first puzzle's coaching and W work each gate by its own key.
- The rivers and the summit keep their levels. The reservoir makes up what the summit gives, and that's the water used. A fill that the reservoir can't finish is refused whole.
- A centimetre of a lock or a side pond is 1 m³. If two of them can't meet exactly, the odd centimetre stays in the higher one.
- A lock or a pond can't drain below its own lowest level. What overfills one spills to the river.
- Boats only go forward and water only goes down, so a puzzle can reach a dead end. The screen then says, unasked, "No way to finish: undo 5 times." or "undo once.", and a hint gives the same number. Moves are still allowed, and only missing the target isn't a dead end.
- That warning may come up to two seconds after the last key, but it's never out of date, and no move waits for it. It stays while it's true, and hides no key, level, boat or message.
- Boats share a lock if they face the same way and total at most 21 m. They can leave in any order. Some summits have a limited number of berths.
- Every boat floats on its own pool's water, with its number and whole length showing. Each pool is drawn wide enough for its longest queue in one line, so a busy canal's boats are drawn smaller.
- Only water is scored. Moves, undo and hints are free, and nothing evaporates during a puzzle.
- The target earns three stars, up to half as much again earns two, and any other finish earns one. The best result stays after an undo or a restart.
- In an unfinished puzzle, every key that does nothing says so. In a finished one, Tab, the arrows and other keys that aren't characters leave the result showing.
- The keypad's 5 with Num Lock off is such a key, and counts wherever any key will do. What a terminal reports of its own accord isn't a key.
- A finished puzzle takes no more moves until it's undone or restarted. A restart can be undone.
- Every puzzle is open from the start, and is kept as it was left. Watching the target met doesn't change it or earn stars.
- In a window of fewer than 33 rows, the list shows a sketch of the chosen canal: its gates, its water and levels and the reservoir's figure, without boats, side ponds or keys.
- Keys that are typed after H wait for its hint, unless the title bar has to say "Not saved". The message is then "Working out a hint." until the hint is ready, and a later key's message replaces it.
- The first puzzle gives a hint after every move.

## Keeping the summer
- Each puzzle's game, whole undo history and best result are saved, and so is which puzzle was last opened. The program starts on the list with that one chosen. Moving up and down the list isn't a change.
- Each change is saved within a second, however many keys are waiting, and everything is saved on Q, Ctrl-C, SIGTERM or closing the terminal. Those last two drop any keys that are still waiting. A kill loses that last second at most.
- Ctrl-Z checks and saves first, as quitting does. It waits up to a second for that, and then suspends anyway. If any play is still unsaved, it prints "canal: your latest play is not saved yet: " and the reason on standard error. No other key waits for the disk.
- With all twelve puzzles played and 100,000 moves of history, the list shows within two seconds.
- A puzzle whose game is neither finished nor at its start is marked "in hand". The list sums up the best results against the targets of just those puzzles, as in "Summer: 2 of 12 finished, 5 of 36 stars, 920 m³ against 680", with commas in thousands. With none it's "Summer: 0 of 12 finished". All twelve rows and the preview show at 80 by 22.
- N on the list asks "Forget this summer? Y forgets it, any other key keeps it." Y clears everything, in the save too, and chooses puzzle 1. Any other key only drops the question, except that Ctrl-C, Ctrl-L and Ctrl-Z quit, redraw and suspend as they do everywhere.
- A save is damaged if it makes no sense, or holds anything that legal moves from the start couldn't give. One file holds all twelve puzzles, so all start afresh. It's kept under a new name, byte for byte, and is never replaced or removed. For that run the list says "A damaged save was set aside."
- If the folder can't be read or written, play goes on. Every page's title bar says "Not saved" until a save succeeds, and the list's gives the reason. Each change tries again, and so does quitting.
- A sound save that differs from what the game last wrote is never overwritten, even by N, and even if this run loaded or wrote it earlier. A failed save doesn't block the next, so after one, both what it tried to write and the save before it count as the game's own.
- A save that couldn't be read at the start is never merged with that run's play. If it can be read later and is sound, it's left alone, and the run goes on saying "Not saved".
- A change that has waited a second for its save also shows "Not saved", until that ends. Quitting waits up to 30 seconds for the last one.
- A puzzle from an earlier run opens with "It's just as you left it.", in place of its last message.
- Quitting in any of those four ways checks the save as a change does, unless the run changed nothing. A missing one is written again, a damaged one is set aside first, and a different sound one is left alone. If the save then lacks any play, quitting says so on standard error, and exits with 1. Opening another puzzle counts as a change.
- A second copy on the same folder leaves the screen and the save alone, prints "canal: this summer is already open in another window" on standard error, and exits with 1. A copy that was killed blocks nothing.
- Tests never touch a player's own save.
