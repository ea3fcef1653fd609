// Every sentence that the player reads, apart from the puzzles' lessons. messages.stet decides
// which of them a puzzle shows.
import system
import ./account { Account }
import ./canal { Canal }
import ./keys
import ./rules { Move, Position, Refusal }
import ./store { Trouble }

const metres_per_length = 7

pub const welcome =
  "A [letter] swings a gate, a (letter) raises a paddle, and a number moves a boat."

pub const resumed = "It's just as you left it."
pub const undone = "Undone."
pub const restarted = "Back to the start. U undoes that too."
pub const awaiting_hint = "Working out a hint."
pub const target_met = "That's how the target is met."

pub const idle_key = "That key does nothing here. Press ? for help."
pub const already_finished = "Every boat is through. Press Enter to go on, or R to try again."
pub const nothing_to_undo = "There's nothing to undo."
pub const already_at_start = "This is the start already."

pub const subtitle = "a lock keeper's dry summer"
pub const set_aside = "A damaged save was set aside."
pub const forget_question = "Forget this summer? Y forgets it, any other key keeps it."
pub const watching = "Watching the old keeper."
pub const rain = "That night, at last, it rains."

pub const help = """
  Pass every boat to the far end, and draw as little as you can from the
  reservoir. Each key is shown in the picture, beside the thing that it works.

    A S D F G   Open or shut a gate. The levels on both sides have to match.
    Z X C V B   Raise that gate's paddle. Water runs from the higher side to
                the lower, and the paddle drops when it stops.
    J K         Raise the paddle between a lock and its side pond.
    1 to 5      Move a boat forward through the next gate.

  You can skip the gates' keys. A boat opens her gate if its levels match, and
  a paddle first shuts the gates of its locks. One U takes it all back.
  Boats going the same way can share a lock's 21 m. The reservoir keeps the
  summit full, and what reaches a river is gone. A centimetre in a lock or a
  pond is 1 m³, and the line under the picture says where the water is now.
  """

// Each size is in columns and rows.
pub fn too_small(needed: (Int, Int), actual: (Int, Int)) -> Text {
  "The canal needs a window of {needed.0} by {needed.1}, and this one is {actual.0} by {actual.1}. Make it larger, or press Q to quit."
}

pub fn metres(centimetres: Int) -> Text { "{centimetres / 100}.{(centimetres % 100).zero_pad(2)}" }
pub fn volume(cubic_metres: Int) -> Text { "{cubic_metres.with_commas()} m³" }
pub fn boat_length(length: Int) -> Text { "{length * metres_per_length} m" }

fn boat_name(canal: Canal, boat: Size) -> Text {
  "{canal.boats[boat].name} ({keys.for_boat(boat)})"
}

fn pool_name(canal: Canal, pool: Size) -> Text {
  summit = canal.summit()
  is_west = pool < summit
  side = if summit == 0 or summit == canal.gate_count {
    ""
  } else if is_west {
    "west "
  } else {
    "east "
  }

  match canal.pools[pool].kind {
    :summit => "the summit"
    :river => "the {side}river"
    :lock => {
      locks_on_side = if is_west { summit - 1 } else { canal.gate_count - summit - 1 }
      step = if locks_on_side == 1 {
        ""
      } else if (pool - summit).abs() == 1 {
        "upper "
      } else {
        "lower "
      }

      "the {step}{side}lock"
    }
    :pond => {
      paddle = canal.paddles.find_where(sides => sides.1 == pool) else panic("a pond has a paddle")
      "pond {keys.for_paddle(canal, paddle)}"
    }
  }
}

pub fn key_pressed(key: Char) -> Text { "Key {key}." }

pub fn no_such_part(part: Str, key: Char) -> Text {
  "This canal has no {part} {key.upper_ascii()}."
}

// Says why a turn was refused in this position, and what would help.
pub fn explain(refusal: Refusal, position: Position) -> Text {
  canal = position.canal.value
  levels = position.levels
  match refusal {
    :levels_differ(gate) => {
      higher = if levels[gate] > levels[gate + 1] { gate } else { gate + 1 }
      "Gate {keys.for_gate(gate)} won't open: {pool_name(canal, higher)} is {metres((levels[gate] - levels[gate + 1]).abs())} m higher than the other side. The levels have to match, and its paddle is {keys.for_paddle(canal, gate)}."
    }
    :already_level(paddle) => {
      (a, b) = canal.paddles[paddle]
      how = if levels[a] == levels[b] {
        "already level"
      } else {
        "within a centimetre of each other"
      }

      "No water would run: {pool_name(canal, a)} and {pool_name(canal, b)} are {how}."
    }
    :nothing_to_give(pool) => "No water would run: {pool_name(canal, pool)} is the higher side, and it's as low as it can go."
    :reservoir_too_low(needed) => "That needs {volume(needed)}, and the reservoir has only {volume(position.reservoir)} left. Undo with U, or restart with R."
    :has_arrived(boat) => "{boat_name(canal, boat)} is already through and on her way."
    :head_on(boat, other) => "{boat_name(canal, boat)} can't go in: {boat_name(canal, other)} is in that lock, facing the other way, and they can't pass there."
    :lock_is_full(boat, room) => {
      left = if room == 0 { "no room" } else { "only {boat_length(room)}" }
      "{boat_name(canal, boat)} won't fit: she is {boat_length(canal.boats[boat].length)} long, and the lock has {left} left."
    }
    :no_berth(boat) => "{boat_name(canal, boat)} can't go on: every berth at the summit is taken."
    :gate_is_open(_) | :gate_is_shut(_, _) => panic("a turn swings the gates in its way")
  }
}

// Says what a turn did, and which gates swung for it.
pub fn describe(move: Move, before: Position, after: Position, omits_source: Bool = false) -> Text {
  canal = after.canal.value
  gates = describe_gates(before, after)
  match move {
    :gate(gate) =>
      "Gate {keys.for_gate(gate)} {if after.is_open[gate] { "swings open" } else { "is shut" }}."
    :boat(boat) if after.has_arrived(boat) =>
      "{gates}{boat_name(canal, boat)} is through, and sails on with a wave."
    :boat(boat) =>
      "{gates}{boat_name(canal, boat)} moves into {pool_name(canal, after.places[boat])}."
    :paddle(paddle) => {
      flow = before.flow(paddle) catch _ { panic("the move was allowed") }
      gates + describe_flow(canal, flow, omits_source)
    }
  }
}

// Says what the turn that finished a puzzle did, in few enough words to go before the verdict.
pub fn last_arrival(boat: Size, before: Position, after: Position) -> Text {
  "{describe_gates(before, after)}{boat_name(after.canal.value, boat)} is through."
}

// Returns a sentence and a space, or nothing if no gate swung. A turn's gates all swing one way.
fn describe_gates(before: Position, after: Position) -> Text {
  swung = List
    .filled_by(after.is_open.size, gate => Size(gate))
    .filter(gate => before.is_open[gate] != after.is_open[gate])
  first = swung.first() else return ""
  names = swung.map(gate => "{keys.for_gate(gate)}").join(" and ")
  verb = if after.is_open[first] { "open" } else { "shut" }
  if swung.size == 1 { "Gate {names} {verb}s. " } else { "Gates {names} {verb}. " }
}

fn describe_flow(canal: Canal, flow: rules.Flow, omits_source: Bool) -> Text {
  source = if omits_source {
    ""
  } else if canal.pools[flow.from].kind is :summit {
    " from the reservoir"
  } else {
    " from {pool_name(canal, flow.from)}"
  }

  ran = "{volume(flow.amount)} runs{source} into {pool_name(canal, flow.to)}."
  if flow.kept == flow.amount or canal.pools[flow.to].kind is :river { return ran }
  "{ran} That's more than it can hold, so {volume(flow.amount - flow.kept)} spills to the river."
}

// Tells the player to make a move, as in "Press A to open the gate."
pub fn advise(move: Move, position: Position) -> Text {
  canal = position.canal.value
  purpose = match move {
    :gate(gate) => "{if position.is_open[gate] { "shut" } else { "open" }} the gate"
    :boat(boat) => "move {canal.boats[boat].name} on"
    :paddle(paddle) => {
      flow = position.flow(paddle) catch _ { panic("only an allowed move is advised") }
      "let water from {pool_name(canal, flow.from)} into {pool_name(canal, flow.to)}"
    }
  }

  "Press {keys.for_move(canal, move)} to {purpose}."
}

pub fn forecast(least_water: Int) -> Text {
  "At best you'll use {volume(least_water)}, so undo to meet the target."
}

pub fn dead_end(undos: Size) -> Text {
  "No way to finish: undo {if undos == 1 { "once" } else { "{undos} times" }}."
}

pub fn dead_end_hint(undos: Size) -> Text { "{dead_end(undos)} Or restart with R." }

// Three stars for the target, two for up to half as much again, and one for finishing.
fn star_count(used: Int, target: Int) -> Size {
  if used <= target { 3 } else if used * 2 <= target * 3 { 2 } else { 1 }
}

pub fn stars(used: Int, target: Int) -> Text {
  earned = star_count(used, target)
  "★".repeat(earned) + "☆".repeat(3 - earned)
}

// The best result in a puzzle that has been finished.
pub data Score { used: Int, target: Int }

pub fn summary(scores: [Score], puzzle_count: Size) -> Text {
  finished = "Summer: {scores.size} of {puzzle_count} finished"
  if scores.is_empty() { return finished }

  earned = scores.sum(score => Int(star_count(score.used, score.target)))
  (used, target) = (scores.sum(score => score.used), scores.sum(score => score.target))
  "{finished}, {earned} of {puzzle_count * 3} stars, {volume(used)} against {target.with_commas()}"
}

// Compares a finished puzzle's water with its target.
pub fn verdict(used: Int, target: Int) -> Text {
  comparison = if used > target {
    "{volume(used - target)} over"
  } else if used == target {
    "exactly"
  } else {
    "{volume(target - used)} under"
  }

  "{stars(used, target)} All through! You used {volume(used)}, {comparison} the target of {volume(target)}. Press Enter to go on, or R to try again."
}

pub fn account(shown: Account) -> Text {
  ponds = if shown.ponds is some(gain) { ", side ponds {signed(gain)}" } else { "" }
  "Drawn {volume(shown.used)}: locks {signed(shown.locks)}{ponds}, rivers {signed(shown.rivers)}"
}

fn signed(amount: Int) -> Text { "{if amount > 0 { "+" } else { "" }}{amount.with_commas()}" }

// Each of these has to fit in the list's title bar.
pub fn why_not_saved(trouble: Trouble) -> Text {
  match trouble {
    :no_home => "neither XDG_STATE_HOME nor HOME is set"
    :in_use => "it's open in another window"
    :other_save => "it would replace a save that wasn't read"
    :no_answer => "the disk isn't answering"
    :disk(:not_folder | :exists) => "the place for the save is not a folder"
    :disk(:is_folder | :not_file | :link) => "the save is not an ordinary file"
    :disk(:denied) => "permission is denied"
    :disk(reason) => "{reason}"
  }
}

// The rest go to standard error.
pub fn already_open() -> LogLine { "canal: this summer is already open in another window" }
pub fn set_aside_unseen() -> LogLine { "canal: a damaged save was set aside" }
pub fn no_terminal(reason: LogLine) -> LogLine { "canal: can't use the terminal: {reason}" }

pub fn not_saved(trouble: Trouble) -> LogLine {
  "canal: your latest play was not saved: {system.unquoted_line(why_not_saved(trouble))}"
}

pub fn not_saved_yet(trouble: Trouble) -> LogLine {
  "canal: your latest play is not saved yet: {system.unquoted_line(why_not_saved(trouble))}"
}
