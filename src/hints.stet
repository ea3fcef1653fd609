// When a game is searched. Hints and warnings both come from its outlook, and messages.stet shows
// them as soon as there is one. Nothing is searched while there is. Otherwise a search starts in
// one of three ways:
//
// - `coach` follows each change in the first puzzle, which is small enough to search on the spot.
// - `hint` is what H runs. It searches on another thread, and later keys wait for it.
// - `ask_lookout` runs on a timer while the puzzle is showing. The lookout searches in the
//   background, and nothing waits for it.
part of app

fn Sitting.coach(edit self) {
  if @is_coached and @outlook is none and not @game.now.is_solved() { @learn(Survey.of(@game)) }
}

pub fn Sitting.hint(edit self) {
  // Asking again makes no search. The game has an outlook from then on, unless the search was cut
  // short, and that outlook is all that a hint needs.
  claim @outlook is not none or survey_while_keys_wait returned none
  claim if old @outlook is not none { Outlook.of never called and @outlook is not none }

  // The screen's own thread makes no search.
  claim never uses Outlook.of except [survey_while_keys_wait]

  if @outlook is none and survey_while_keys_wait(@game) is some(survey) { @learn(survey) }
  @outcome = :asked_for_hint
}

// The screen waits too, but "Not saved" can't. So this returns none if that has to show, or if a
// signal comes, and the search is then left to the lookout.
fn survey_while_keys_wait(current: Game) -> Survey? {
  claim if result is some(survey) { survey.outlook_for(current) is not none }

  saver.until_trouble(() => cores.compute(() => Survey.of(current)))
}

pub fn Sitting.ask_lookout(edit self) {
  // It makes no search itself, and asks for none that isn't needed.
  claim Outlook.of never called
  claim if old @outlook is not none { Lookout.ask never called }

  if @outlook is none and Lookout.ask(@game) is some(survey) { @learn(survey) }
}

// Keeps a survey. It only becomes the outlook if it applies to the game as it now stands.
fn Sitting.learn(edit self, take survey: Survey) {
  if @outlook is none { @outlook = survey.outlook_for(@game) }
  @surveys.edit_value(surveys => surveys.push(survey))
}
