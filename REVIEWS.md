# Reviews

## 2027-01-06, of c2291cb
One small bug, in saving. I found none in the rules, the targets, the warnings, or the moves that swing their own gates.

### Tried
All of it was typed into the built program.
- The ticket's seven cases, the last with a save that the earlier build wrote.
- 605 partly random games of some 36,000 keys, over all twelve puzzles, with undos, restarts and quitting, beside a separate model of the rules. The targets, the account, the gates, the gates named in each message, and some 2,000 looks at a hint's forecast or a warning all agreed. No message was cut short at 80 by 22.
- The slowest dead ends that I could find, in puzzle 12, took 1.2 s. A finished game of 100,000 moves loads in 0.4 s.
- A save that's cut short, empty, a folder, a pipe, a link, in a linked folder, or removed or replaced during play. A save that's itself a link is never written, and the game says "Not saved".
- Two windows, four signals, a closed terminal, Ctrl-Z, N twice, odd keys, W, and windows from 1 by 1 to 600 by 200.
- On 2027-01-07, the ticket's keys, the bug and the three questions were all tried again, with the same results. Nothing new came of running puzzle 1's reservoir dry, a dead end of 2,003 undos across a restart and a quit, or an `XDG_STATE_HOME` that's empty, relative or has odd characters.

### Bugs
**1. A move just before Ctrl-Z isn't saved for as long as the game is suspended.** It takes fast typing, so it's minor.
- Input: with no save, start from a shell, open puzzle 1, press `1` and wait a second. Press `x`, then `1` 30 ms later, and Ctrl-Z 50 ms after that. Wait three seconds, end the game with `kill -9`, and start it again.
- Right: puzzle 1 has "★★★ 200 of 200". NOTES.md says that each change is saved within a second, and that a kill loses that last second at most.
- Seen: puzzle 1 is "in hand", with no result. Nothing was lost with 150 ms before Ctrl-Z, or with `fg` or a closed terminal in place of the kill.

### For the owner to decide
Each of these was seen and can cost a player their play, but could be what you want.
1. **Should quitting check that the save is still there?** Finish a puzzle, remove `summer` or copy another sound save over it, and press Q with no further change. The game exits with 0 and says nothing, though the results that it was showing are saved nowhere.
2. **Should a backup that's put back after N and Y be safe?** Copy `summer`, start the game, press N and Y, and put the copy back while the game is still open. Open a puzzle and move, and it's overwritten without a word, as NOTES.md allows for a save that this run loaded. A save from elsewhere is left alone, with "Not saved".
3. **Should a save that was set aside be offered back?** Play `1x1` in puzzle 1, and then start the build from before this ticket. It sets the whole summer aside as damaged, and today's build then starts afresh without a word. Renaming `damaged-1` to `summer` brings it all back, but nothing tells the player so.
