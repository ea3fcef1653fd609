import system { FakeDisk, FakeEnv }

with Env = FakeEnv { vars: Map.of_pairs([("XDG_STATE_HOME", "state"), ("HOME", "home")]) },
  Fs, Disk, FileInfo, FileControl = FakeDisk.new()

const save_path = "state/canal/summer"

fn save_of(last_opened: Size) -> List<u8> { Summer { last_opened }.encode() }

fn opened() -> Store {
  var store = Store.new()
  _ = store.load()
  store
}

// Runs a window that saves once, and is then closed.
fn leave_save(last_opened: Size) {
  var store = opened()
  store.write(save_of(last_opened))
}

test "what's saved is loaded by the next run" {
  leave_save(3)
  var store = Store.new()
  expect store.load().last_opened == 3 and Fs.files.keys() == [save_path]
}

test "the save is under the home folder if XDG_STATE_HOME is unset or empty" {
  if each(true, false) {
    Env.vars["XDG_STATE_HOME"] = ""
  } else {
    _ = Env.vars.swap_remove("XDG_STATE_HOME")
  }

  leave_save(3)
  expect Fs.files.keys() == ["home/.local/state/canal/summer"]
}

test "with neither, there's nowhere to save" {
  Env.vars.clear()
  expect opened() fails :no_home
}

test "a second window can neither load nor save, even once the first has closed" {
  var first = opened(), second = Store.new()
  first.write(save_of(1))
  expect second.load() fails :in_use
  expect second.write(save_of(2)) fails :in_use

  _ = take first
  expect second.write(save_of(2)) fails :other_save
  expect Fs.files[save_path] == save_of(1)
}

test "a folder that's removed is made again, and held again" {
  var store = opened()
  store.write(save_of(1))
  io.remove_tree("state")
  store.write(save_of(2))
  expect Fs.files[save_path] == save_of(2)
  expect opened() fails :in_use
}

test "each damaged save is set aside under a name of its own, whenever it's found" {
  Fs.files[save_path] = copy "rubbish".bytes
  var store = Store.new()
  expect store.load() == Summer {} and store.has_set_aside

  Fs.files[save_path] = copy "more rubbish".bytes
  store.write(save_of(1))
  expect Fs.files["state/canal/damaged-1"] == "rubbish".bytes
  expect Fs.files["state/canal/damaged-2"] == "more rubbish".bytes
  expect Fs.files[save_path] == save_of(1)
}

test "a save that couldn't be read isn't overwritten, even once it can be" {
  leave_save(1)
  Fs.denied = [save_path]
  var store = Store.new()
  expect store.load() fails :disk(:denied)
  expect store.write(save_of(2)) fails :disk(:denied)

  Fs.denied = []
  expect store.write(save_of(2)) fails :other_save
  expect Fs.files[save_path] == save_of(1)
}

test "whichever step of a save fails, the next save succeeds" {
  var store = opened()
  store.write(save_of(1))
  Fs.failing_changes = [Fs.changes_tried + each(0..8)]
  store.write(save_of(2)) catch _ {}
  Fs.failing_changes = []
  expect [save_of(1), save_of(2)].has(Fs.files[save_path])

  store.write(save_of(3))
  expect Fs.files[save_path] == save_of(3)
}

// There are few saves to choose from, so the one that's put back is often one that the run knows.
type Choice = Size where it < 3
type Step = Size where it < 8
type Event = save(Choice) | failing_save(Choice, Step) | put(Choice) | remove | damage

test "whatever happens to the save, the game replaces its own and no other sound one" (
  is_loaded: Bool,
  events: [Event; 12],
) {
  if is_loaded { leave_save(0) }
  var store = opened()

  // What the game last wrote. A save that fails may or may not have been written, so the game can't
  // tell the ones in `in_doubt` from its own.
  var written: List<u8>? = copy Fs.files.get(save_path), in_doubt = List<List<u8>?>()
  var has_been_put = false
  for event in events {
    before: List<u8>? = copy Fs.files.get(save_path)
    match event {
      :put(choice) => (Fs.files[save_path], has_been_put) = (save_of(choice), true)
      :damage => (Fs.files[save_path], has_been_put) = (copy "rubbish".bytes, false)
      :remove => {
        io.remove(save_path)
        has_been_put = false
      }
      :save(choice) | :failing_save(choice, _) => {
        if event is :failing_save(_, step) { Fs.failing_changes = [Fs.changes_tried + step] }
        var is_saved = true
        store.write(save_of(choice)) catch _ { is_saved = false }
        Fs.failing_changes = []

        after: List<u8>? = copy Fs.files.get(save_path)
        is_another = has_been_put and before != written
        if is_another and not in_doubt.has(before) {
          expect not is_saved and after == before
        } else if is_saved {
          expect after == save_of(choice)
          (written, in_doubt, has_been_put) = (after, [], false)
        } else {
          expect event is :failing_save(_, _) or is_another
          in_doubt.extend([written, save_of(choice)])
          if is_another or after == save_of(choice) { written = none }
        }
      }
    }
  }
}
