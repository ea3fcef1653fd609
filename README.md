# Over the Canal Summit

This is a puzzle game for the terminal. You keep the locks on a canal that crosses a hill, and every lockful comes out of a reservoir that's drying up. Your job is to pass every boat to the far end with as little water as you can.

Twelve puzzles run from May to September. The first has a single lock, and later ones bring opposing traffic, shared locks, side ponds and staircases. Each has a target for the water that you use, and you can undo as far as you like.

## How to play
Build the game and start it, in a window of at least 80 by 22. It looks best with 256 colors or more.

    stet build
    tmp/main

It starts on the list of puzzles. Press Enter to open the first one, and then these three keys.

| Press | The message under the picture is then |
|-|-|
| `1` | Gate A opens. Heron (1) moves into the lock. Press A to shut the gate. |
| `x` | Gate A shuts. 200 m³ runs from the reservoir into the lock. Press S to open the gate. |
| `1` | Gate S opens. Heron (1) is through. ★★★ All through! You used 200 m³, exactly the target of 200 m³. Press Enter to go on, or R to try again. |

Boats and paddles swing their own gates, so you never need a gate's key, and one U takes back such a move, gates and all. The first puzzle has a coach, who gives a hint after every move. The coach, H and W all show the long way, which here is `a1axs1`, since it teaches how a lock works.

The picture shows each key beside what it works.

| Key | What it does |
|-|-|
| A S D F G | Opens or shuts a gate, from west to east |
| Z X C V B | Raises that gate's paddle, after shutting the gates of the locks that it joins |
| J K | Raises a side pond's paddle, after shutting its lock's gates |
| 1 to 5 | Moves a boat through the next gate, and opens it first if it's shut and its levels match |
| U or Backspace | Undoes a move or a restart |
| R | Restarts the puzzle |
| H | Gives a hint |
| W | Shows the program meeting the target |
| ? | Explains the rules |
| Q or Esc | Goes back to the list, where Q quits |
| ↑ ↓ and Enter, on the list | Choose a puzzle and open it |
| N, on the list | Forgets the summer, if you then press Y |

Alt and a key count as Esc and then that key, so Alt-Q in a puzzle quits. A paste is ignored.

Boats only go forward and water only goes down, so a puzzle can reach a dead end. A warning at the top of the picture then says how many times to undo.

## Your save
Each puzzle's game, undo history and best result are saved as you play, in `$XDG_STATE_HOME/canal/summer`. If that variable is unset or empty, it's `~/.local/state/canal/summer`. Only one window can use that folder at a time.

A damaged save is renamed `damaged-1`, `damaged-2` and so on, byte for byte, and is never replaced, removed or offered back. If the game can't save, the title bar says "Not saved", and the list gives the reason. If you've played, quitting and Ctrl-Z check the save first, and say on standard error if it lacks any of your play. Quitting then exits with 1.

To put a save back, quit the game, copy your backup or the `damaged-` file over `summer`, and start again. One that really is damaged is set aside once more. If you put a sound save back with the game open, the game leaves it alone and stops saving. Quit and start again to play on from that save, or remove it to keep the play that's on the screen.

Saving has two limits.
- A backup that's copied in during the instant of a save can be overwritten, so quit before you put one back.
- In a flood of thousands of keys, "Not saved" can come about a second late.

## What's proved
These hold on any canal that can be laid out, and not just on the twelve. They don't rule out a crash or an endless loop.

**Water**
- A lock or a pond only rises when a paddle joins it to higher water, only falls when a paddle joins it to lower water, and never passes that water's level.
- The reservoir only goes down when a paddle at the summit is raised, and by just what the lock gains. Water never returns to it, or leaves a river.
- A paddle runs until the levels meet, the higher side is at its lowest, or only an odd centimetre is left. Nothing spills unless the lower side is full, and there's always a river that it can reach without running uphill.
- A paddle is allowed exactly when water would run and the reservoir can finish any fill. The water only runs once the gates of the locks that it joins are shut.
- The water in the reservoir, the locks, the ponds and the rivers always adds up to what there was at the start.
- The account's figures for the locks, the side ponds and the rivers are what each has gained, and they add up to the water used.

**Gates and boats**
- A gate can swing exactly when its two levels match, and they go on matching while it's open.
- A paddle shuts the open gates of the locks that it joins, and a boat opens her next gate if it's shut. Otherwise a gate only swings by its own key.
- A move that swings gates leaves the canal just as if you'd swung them by their own keys first, and is refused exactly when one of those steps would be. If you've set a move's gates by hand, it swings no more of them.
- A boat only moves when she's asked to, one step forward, through an open gate. She's only refused if she has arrived, the gate's levels differ or there's no room.
- A lock never holds more than 21 m of boats, or two that face opposite ways. The summit never holds more boats than it has berths.

**Moves and undo**
- A key for a gate, a paddle or a boat makes the one move that the rules give, with the gates that swing for it, or is refused. A finished puzzle refuses them all.
- A refused move leaves the water, the gates, the boats, the undo history and your best result as they were. The reason that the rules give for it is true, and is never that a gate is open or shut.
- Undo restores the game exactly as it was before the last move or restart, gates and history included.
- Hints, warnings, animation and going from page to page leave each puzzle's game, history and best result alone.
- Your best result is the least water with which you've finished, and an undo or a restart keeps it.

**Hints and dead ends**
- Asking for a hint twice in a row makes no second search, unless the first was cut short.
- Undoing as often as the warning says reaches a position that can be finished, even if you played on before the warning came.
- If the search for a dead end gives no warning, there's a way to finish.
- In a puzzle with no coach, a move never runs that search itself.

**Saving**
- Whatever a save holds, each game that's loaded from it, with every position in its undo history, comes from legal moves from that puzzle's start. Each best result is a finished game that does too.
- Whatever you've played in a puzzle, the steps that are saved for it give back the same game, undo history and best result, and play goes on from just those.
- The program never removes a file, and only replaces one when it saves. It checks what's there before each save.

## What's checked as it runs
Opening a puzzle solves it. The route is then played from the start by the same rules as your moves, with each gate worked by its own key, and the water that it draws becomes the target. If there were no route, or it didn't finish, the puzzle wouldn't open. A hint's route is checked in the same way, and so is the route that a warning's undos lead back to.

The check itself is proved. Every puzzle that opens has a route from its untouched start, in which the rules allow each move, every boat gets through, and exactly the target leaves the reservoir.

## What's only tested
**Puzzles and targets**
- A canal has the locks, rises and side ponds that its plan asks for, stepping down from the summit to the rivers.
- All twelve puzzles have a route, and typing its keys meets the target, with the gates' keys or without them.
- No target can be beaten. That's tested by trying every move in each of the twelve.
- The solver finds the least water from other positions too. That's compared with trying every move on small canals, with locks on one side or both, with and without a limit on berths, and from the middle of a game.

**Hints and dead ends**
- Following the hints meets the target in all twelve. After stray moves, it uses the water that they forecast.
- A hint is remembered when you come back to its position by another way. Only the first puzzle has a coach.
- The search for a dead end starts by itself. Its warning is never a false alarm, and fewer undos wouldn't do. That's compared with trying every move, in random play on small hills and in the first nine puzzles.
- In the last puzzle, which takes the longest to search, the built program warns within two seconds, and keys don't wait for it.

**The screen**
- Which key does what is only tested, and so are the stars and all the words, figures and pictures on the screen.
- A move's message names each gate that swung, and whatever you're told fits the narrowest window. That's tried in every position of the first puzzle, which has the most to say, and at random in all but the last of the others.
- Each boat floats on its own pool, and its number and length show, in every queue that can form, at three sizes of window. A warning hides no key, level or boat.

**Saving**
- The twelve puzzles are gathered into one file and read back unchanged, and a save from an earlier release opens as it was left.
- A save that's cut short or changed in any one byte counts as damaged, and is kept. Only N and Y forget a sound one.
- A sound save that's put in place of the game's own is left alone, through any mix of saves and failed ones. Whatever has happened to the save, quitting keeps all your play or says that it can't.
- The last key is saved however you quit, and a kill or a power cut during a save leaves a whole one. Keys don't wait for a disk that has hung, and you're told of one that's hung, full or blocked. Those are tested on a simulated machine, and the built program is also killed, run twice at once and has its terminal closed.
- On a disk that answers only now and then, each move is saved within a second and before Ctrl-Z suspends the game, or you're told. The built program saves in time and obeys SIGTERM with hints, puzzles to open or a flood of keys waiting.
- With all twelve finished and 100,000 moves of history, the built program shows the list within two seconds.

## The code
The code is in src/. There, a *move* works one gate, paddle or boat, and a *turn* is what one key does: a move, after any gates that are in its way.

- **The rules.** canal.stet lays out a canal, rules.stet makes moves, and turns.stet takes turns. rules_spec.stet has the terms that their claims use. account.stet says where the water is, and game.stet keeps the history for undo.
- **Searching.** solver.stet finds the route that uses the least water, and puzzles.stet has the twelve puzzles and their lessons. outlook.stet finds dead ends, and lookout.stet does that in the background. hints.stet says when each search starts.
- **Saving.** summer.stet has what's saved, store.stet has the folder that it's in, and saver.stet has the task that saves it.
- **The interface.** app.stet has its state. messages.stet decides what you're told in a puzzle, and words.stet has the sentences. view.stet has the pages and their keys, keys.stet gives each gate, paddle and boat its key, and input.stet says what counts as a key. event_loop.stet runs the pages beside saving and signals, and main.stet starts and ends the program.
- **The picture.** scene.stet draws the canal on a canvas from canvas.stet. layout.stet places its parts, scenery.stet adds the countryside, and motion.stet animates a move.

A module's own tests are beside it, in a .tests file. Those that span modules are in src/tests/, with a file for each subject, such as idle_keys.tests or quitting.tests. They share the helpers in fixtures.tests, player.tests and machine.tests. src/model.tests has the slow models, and the scripts in test/ run the built program. No test touches a player's own save.

To check everything, run `stet prove --thorough` and then `stet test --thorough --scripts`.
