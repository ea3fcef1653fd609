# Over the Canal Summit

A puzzle game for the terminal. You keep the locks on a canal that crosses a hill, and every lockful comes out of a reservoir that's drying up. Twelve puzzles run from May to September: a single lock first, and then opposing traffic, shared locks, side ponds and staircases. Each has a target for the water that you use.

    stet build
    tmp/main

It needs a window of at least 80 by 22, and looks best with 256 colors or more. Nothing is saved when you quit.

| Key | What it does |
|-|-|
| A S D F G | Opens or shuts a gate, from west to east |
| Z X C V B | Raises that gate's paddle |
| J K | Raises a side pond's paddle |
| 1 to 5 | Moves a boat through the next gate |
| U or Backspace, R | Undoes a move, restarts |
| H, W, ? | Gives a hint, shows the program meeting the target, explains the rules |
| Q or Esc | Goes back to the list, where Q quits |

The picture shows each key beside what it works. To solve the first puzzle, press Enter and then type `a1axs1`.

## What's proved
- A lock or a pond only rises when a paddle joins it to higher water, only falls when a paddle joins it to lower water, and never passes that water's level.
- The reservoir only goes down when a paddle at the summit is raised. Water never returns to it, or leaves a river.
- The water in the reservoir, the locks, the ponds and the rivers always adds up to what there was at the start.
- A gate moves exactly when its two levels match, and they go on matching while it's open.
- A boat only moves when it's asked to, one step forward, through an open gate.
- A refused move leaves the water, the gates, the boats and the undo history as they were.
- Undo restores the game exactly as it was before the last move or restart, history included.

## What's checked as it runs
Opening a puzzle solves it. The route is then played from the start by the function that plays your moves, and the water that it draws becomes the target. It's proved that no puzzle gets a target any other way. The replay itself is only tested.

## What's only tested
- All twelve puzzles have a route, and typing its keys meets the target.
- The solver finds the least water. That's compared with trying every move, on small canals.
- How much water a paddle lets through, and when a paddle or a boat is refused, including for lack of room.
- The explanations, the hints, the keys, and everything on the screen, including the water's account.

## The code
In src/, canal.stet and rules.stet have the rules, solver.stet and puzzles.stet the targets, and game.stet the undo. app.stet has the state of the interface, words.stet what it says, and view.stet the pages and their keys. scene.stet draws the canal.
