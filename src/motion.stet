// A move that has been made, and that the picture is still showing. The game never waits for one.
import ./canvas { Share, whole }
import ./rules { Flow, Move, Position }

pub const frame_time = 40ms

pub type Motion {
  pub readonly before: Position,
  // The water that's running, if it was a paddle's move.
  pub readonly flow: Flow?,
  pub readonly frame: Size = 0,
  frames: Int,
}

// The move has to be one that's allowed. A gate swings at once, so it has no motion.
pub fn Motion.of_move(take before: Position, move: Move) -> Motion? {
  match move {
    :gate(_) => none
    :boat(_) => Motion { before, flow: none, frames: 12 }
    :paddle(paddle) => {
      flow = before.flow(paddle) catch _ { panic("the move was allowed") }
      Motion { before, flow, frames: 12 + flow.amount / 30 }
    }
  }
}

// Returns none once it's over.
pub fn Motion.next_frame(self) -> Motion? {
  if @frame + 1 < @frames { Motion { ..self, frame: @frame + 1 } } else { none }
}

// It starts fast and slows down, as water does when the levels close.
pub fn Motion.progress(self) -> Share {
  left = @frames - @frame
  Share(whole - whole * left * left / (@frames * @frames))
}
