// Surveys a game on another thread, so that no key has to wait for the search.
import cores
import tasks
import ./game { Game }
import ./outlook { Survey }

pub shared port Lookout = Desk { ask, question, answer }

// Where the screen leaves its latest question, and picks up the answer.
pub type Desk { asked: Game? = none, found: Survey? = none }

pub fn Desk.new() -> Desk { Desk {} }

const question_changed = tasks.Notify.new()

// Returns this game's survey if it's ready, and never waits. Asking about another game drops the
// last question.
fn Desk.ask(edit self, game: Game) -> Survey? {
  if @asked != game {
    self = Desk { asked: game }
    question_changed.wake_all()
  }

  @found
}

fn Desk.question(self) -> Game? {
  if @found is none { @asked } else { none }
}

fn Desk.answer(edit self, game: Game, take survey: Survey) {
  if @asked == game { @found = survey }
}

// Answers questions for as long as `play` runs.
pub fn keep_watch<R>(play: fn() -> R) -> R {
  tasks.cancel_when(play, () => {
    while question_changed.wait_for_item(() => Lookout.question()) is :ok(game) {
      found = tasks.cancel_on_wake(question_changed, () => cores.compute(() => Survey.of(game)))
      if found is some(survey) { Lookout.answer(game, survey) }
    }
  })
}
