# Reviews

## 2027-01-06, of c2291cb
One small bug, in saving. I found none in the rules, the targets, the warnings, or the moves that swing their own gates.

### Tried
All of it was typed into the built program.
- The ticket's seven cases, the last with a save that the earlier build wrote.
- 605 partly random games of some 36,000 keys, over all twelve puzzles, with undos, restarts and quitting, beside a separate model of the rules. The targets, the account, the gates, the gates named in each message, and some 2,000 looks at a hint's forecast or a warning all agreed. No message was cut short at 80 by 22.
- The slowest dead ends that I could find, in puzzle 12, took 1.2 s. A finished game of 100,000 moves loads in 0.4 s.
- A save that's cut short, empty, a folder, a pipe, a link, in a linked folder, or removed or replaced during play. A save that's itself a link is never written, and the game says "Not saved".
- Two windows, four signals, a closed terminal, Ctrl-Z, N twice, odd keys, W, and windows from 1 by 1 to 600 by 200.
- On 2027-01-07, the ticket's keys, the bug and the three questions were all tried again, with the same results. Nothing new came of running puzzle 1's reservoir dry, a dead end of 2,003 undos across a restart and a quit, or an `XDG_STATE_HOME` that's empty, relative or has odd characters.

### Bugs
**1. A move just before Ctrl-Z isn't saved for as long as the game is suspended.** It takes fast typing, so it's minor.
- Input: with no save, start from a shell, open puzzle 1, press `1` and wait a second. Press `x`, then `1` 30 ms later, and Ctrl-Z 50 ms after that. Wait three seconds, end the game with `kill -9`, and start it again.
- Right: puzzle 1 has "★★★ 200 of 200". NOTES.md says that each change is saved within a second, and that a kill loses that last second at most.
- Seen: puzzle 1 is "in hand", with no result. Nothing was lost with 150 ms before Ctrl-Z, or with `fg` or a closed terminal in place of the kill.

### For the owner to decide
Each of these was seen and can cost a player their play, but could be what you want.
1. **Should quitting check that the save is still there?** Finish a puzzle, remove `summer` or copy another sound save over it, and press Q with no further change. The game exits with 0 and says nothing, though the results that it was showing are saved nowhere.
2. **Should a backup that's put back after N and Y be safe?** Copy `summer`, start the game, press N and Y, and put the copy back while the game is still open. Open a puzzle and move, and it's overwritten without a word, as NOTES.md allows for a save that this run loaded. A save from elsewhere is left alone, with "Not saved".
3. **Should a save that was set aside be offered back?** Play `1x1` in puzzle 1, and then start the build from before this ticket. It sets the whole summer aside as damaged, and today's build then starts afresh without a word. Renaming `damaged-1` to `summer` brings it all back, but nothing tells the player so.

## 2027-01-07, of 807c806
The code is the same as in the review above, so this one looked elsewhere. It found two minor bugs, and none in the rules or the pictures. The bug and the three questions above are still open.

### Tried
In the built program, except for the first two, which called its code from a scratch copy.
- Some 189,000 pictures, of all twelve puzzles at every size from 80 by 17 to 240 by 65, with a warning showing. None hid a key, a level, a boat's number or name, or the berths.
- A search for the slowest dead ends in puzzles 5 to 12. The worst took 1.6 s, in puzzle 12 on a busy machine. On a single core, the warning after `jk4cjkjkzjz1k` there came in 1.2 s.
- Hints and moves typed faster than the hints come, and then a kill, SIGTERM or a closed terminal.
- Terminals with full color, 256, 16 and none, `TERM=dumb`, `LANG=C`, and no terminal. The labels in each picture that I checked could be read.
- A paste, Alt, the keypad, function keys, control keys and other alphabets. Shrinking the window in a puzzle and at N's question. Ctrl-Z followed by `bg`, `kill %1` or leaving the shell.
- A limit on file size that stops a save part of the way, and no `HOME`, or an `XDG_STATE_HOME` that can't be used. Each said "Not saved" and exited with 1, and the earlier save came through the limit whole.
- Four copies started at once on a damaged save, with `damaged-1` a broken link and `damaged-2` a folder. One ran, and the save became `damaged-3`.
- A history of 300,000 moves, which was reopened, restarted, undone and forgotten.

### Bugs
**1. Moves go unsaved for seconds while hints are asked for in puzzle 12, and can be lost.** It takes typing ahead of the hints, so it's minor. At 300 ms a key, saves kept up with the screen.
- Input: with no save, open puzzle 12 and wait a second. Type `shghsh3hshghchshghvh`, at 150 ms a key. End the game with `kill -9` 3.5 s after the first key, start it again, and count the undos.
- Right: at least four, for `sgs3`, which were all typed in the first second. NOTES.md says that each change is saved within a second, and that a kill loses that last second at most.
- Seen: one, in 6 of 6 tries, though the screen had shown later moves for over a second. In four of them, "Not saved" never showed. The best route with a hint after each move, `3hchvh3hbh4hch3h` at 200 ms a key, also left moves unsaved for up to two seconds.
- With enough typed ahead, SIGTERM or closing the terminal loses moves too, though NOTES.md says that both save everything. That took a script. In a fresh puzzle 12, send `s`, `g` 20 ms later, and after another 20 ms `hsh3hshghshchshghshvhshghsh3hshfhshbhsh` all at once. Send the signal or close the terminal 0.3 s on. The screen had said "Gate G swings open.", but only `s` was kept, in 6 of 6 tries. After SIGTERM it ended in five seconds with "stopped: the grace period after a signal ran out", and not with the words about unsaved play and exit code 1.

**2. The keypad's 5, with Num Lock off, does nothing and doesn't say so.** It's very small, but a player might press it for boat 5.
- Input: in an unfinished puzzle, send `ESC [ E`, as xterm does for that key, or `ESC [ G`, as the Linux console does.
- Right: "That key does nothing here. Press ? for help.", as the arrows give. NOTES.md says that in an unfinished puzzle every key that does nothing says so.
- Seen: the last message stays.

### For the owner to decide
Neither of these loses any play.
1. **Should Alt and a key count as Esc and then that key?** In a puzzle, Alt-X and Alt-Backspace go back to the list, and Alt-Q quits the program.
2. **Should a paste be played, or refused aloud?** Pasting README.md's `1x1` into puzzle 1 does nothing and says nothing, on a terminal that marks its pastes.
