// N on the list, and its question.
import extra/tui
import server/scenarios
import /src/view
import ./fixtures { down }
import ./machine { after_two, on_machine, window_after_two_puzzles }
import ./player { Player, is_for_every_page, question }

with view

test "N and Y clear every game, history and result, and choose the first puzzle" {
  var player = Player.new(1, (80, 22))
  expect player.types("a1axs1\rzq").contains("N new summer")
  expect player.types(each("n", "N")).contains(question)
  screen = player.types(each("y", "Y"))
  expect screen.contains(">  1") and screen.contains("Summer: 0 of 12 finished")
  expect not screen.contains(question) and player.app.sittings.all(sitting => sitting is none)
}

test "any other key only drops the question" (key: tui.Key, mods: tui.Mods) {
  if is_for_every_page(key, mods) { return }
  if mods is :plain and key is :char('y' | 'Y') { return }

  var player = Player.new(2, (80, 22))
  before = player.types("zq")
  _ = player.types("n")
  player.session.send_event(:key(key, mods))
  expect player.types("") == before and not player.session.has_quit()
}

test "Y forgets nothing unless the question is showing" {
  var player = Player.new(2, (80, 22))
  expect player.types("z{each("nyq", "qy", "qnny", "qnqy", "qn\ry")}").contains("in hand")
}

test "N and Y forget the save too, and N and Q don't" with scenarios {
  on_machine(() => {
    var window = window_after_two_puzzles()
    window.shows("n", "Forget this summer?")
    window.shows("q", "N new summer")
    window.shows("", after_two)

    window.shows("ny", "Summer: 0 of 12 finished")
    window.comes_back()
    window.shows("", "Summer: 0 of 12 finished")
    expect window.row("Primrose").starts_with(">")
    window.shows("{down}\ru", "There's nothing to undo.")
  })
}
