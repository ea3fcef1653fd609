# Notes

## Open questions about the spec
None.

## Rules that must always hold
1. Water only runs from higher to lower.
2. Every bit of water that leaves the reservoir is accounted for.
3. A gate is only ever open between matching levels.
4. A boat only passes through an open gate, into a place that has room for it.
5. A move that swings gates for me leaves the canal just as if I'd swung them by their own keys first.
6. A refused move changes nothing, and I'm told why in plain words.
7. Every puzzle can be solved, and the program has reached its target by moves that I could make. The targets are 200, 480, 520, 500, 720, 480, 720, 660, 700, 1,320, 900 and 960 m³, and each can be met without pressing a gate's key.
8. Undo takes me back exactly, as far as I like.
9. I'm warned exactly when there's no way to finish. Undoing as often as the warning says lets me finish, and undoing less often doesn't. A warning never changes my game, my undo history or my best result.
10. Quitting and starting again changes no game, undo history or best result.
11. Whatever a save holds, I'm never given a position or a result that the rules don't allow.
12. My play is kept, or I'm told that it isn't. Each change that I've seen is saved within a second, whatever I type next, so a kill loses that second at most. All are saved before the game quits or is suspended. Nothing that was saved is lost unless I ask, and a different sound save in place of the game's own is never overwritten, even by N. README.md gives this rule's two limits.

## Other rules that a player would notice

### Water and boats
- Each puzzle has its own reservoir, with less in it than the one before.
- The rivers and the summit keep their levels. The reservoir makes up what the summit gives, and that's the water used.
- A centimetre of a lock or a side pond is 1 m³. If two of them can't meet exactly, the odd centimetre stays in the higher one.
- A gate stays open behind a boat, and boats can leave a shared lock in any order.
- If a boat's gate has different levels, the reason is the one that the gate's own key gives, even if there's no room beyond it either.

### Results
- Only water is scored. Moves, undo and hints are free, and nothing evaporates during a puzzle.
- Every puzzle is open from the start. A finished one takes moves again once it's undone or restarted. Watching its target met doesn't change it or earn stars.
- The target earns three stars, up to half as much again earns two, and any other finish earns one.

### Messages, hints and warnings
- A move's message names each gate that swung, then what the boat or the water did. A finishing move that swung a gate has a short form before the result. If gates swung and the coach's advice takes more than a row, the message leaves out where the water came from.
- In an unfinished puzzle, every key that does nothing says so. In a finished one, Tab, the arrows and other keys that aren't characters leave the result showing.
- The keypad's 5 with Num Lock off is such a key, and counts wherever any key will do. What a terminal reports of its own accord isn't a key.
- A puzzle from an earlier run opens with "It's just as you left it.", in place of its last message.
- Keys that are typed after H wait for its hint, unless the title bar has to say "Not saved". The message is then "Working out a hint." until the hint is ready, and a later key's message replaces it.
- A dead end's warning is "No way to finish: undo 5 times." or "undo once.", and a hint gives the same number. A move counts once, with any gates that it swung. Moves are still allowed, and only missing the target isn't a dead end.
- That warning may come up to two seconds after the last key, but it's never out of date, and no move waits for it. It stays while it's true, and hides no key, level, boat or message.

### The picture and the list
- Each pool is drawn wide enough for its longest queue in one line, so a busy canal's boats are drawn smaller.
- In a window of fewer than 33 rows, the list shows a sketch of the chosen canal: its gates, its water and levels and the reservoir's figure, without boats, side ponds or keys. That and all twelve rows show at 80 by 22.
- A puzzle whose game is neither finished nor at its start is marked "in hand". The list sums up the best results against the targets of just those puzzles, as in "Summer: 2 of 12 finished, 5 of 36 stars, 920 m³ against 680", with commas in thousands. With none it's "Summer: 0 of 12 finished".
- N on the list asks "Forget this summer? Y forgets it, any other key keeps it." Y clears everything, in the save too, and chooses puzzle 1. Any other key only drops the question, except that Ctrl-C, Ctrl-L and Ctrl-Z quit, redraw and suspend as they do everywhere.

### Keeping the summer
- The program starts on the list, with the puzzle that was last opened chosen. So opening another puzzle is a change, and moving up and down the list isn't.
- Q, Ctrl-C, SIGTERM and closing the terminal all count as quitting, and the last two drop any keys that are still waiting.
- Quitting waits up to 30 seconds for the disk. Ctrl-Z waits up to a second, and then suspends anyway. If any play is still unsaved, it prints "canal: your latest play is not saved yet: " and the reason. No other key waits for the disk.
- "Not saved" shows on every page once a save has failed or a change has waited a second for one, until a save succeeds. Play goes on. Each change tries again. So do quitting and Ctrl-Z, unless the run changed nothing, and any of these writes a missing save again or sets a damaged one aside.
- The game's own save is the one that it last loaded or wrote. After a failed save, both what it tried to write and the save before it count. One that couldn't be read at the start isn't its own, and is never merged with that run's play.
- A save is damaged if it makes no sense, or holds anything that legal moves from the start couldn't give. All twelve puzzles then start afresh, and for that run the list says "A damaged save was set aside."
- A second copy on the same folder leaves the screen and the save alone, prints "canal: this summer is already open in another window" on standard error, and exits with 1. A copy that was killed blocks nothing.
