// Saves the summer in the background, so that no key has to wait for the disk.
import cores
import sockets
import tasks
import ./store { Store, Trouble }
import ./summer { Summer }
import ./words

pub shared port Saver = Tray {
  offer,
  status,
  due_since,
  start_save,
  report,
  end_save,
  is_idle,
  check,
  is_saved,
}

// What the player has to be told about the save. `trouble` is none while saves succeed.
pub data Status { trouble: Trouble? = none, has_set_aside: Bool = false }

// Where the screen leaves the latest summer, and learns how saving is going.
pub type Tray {
  latest: Summer,
  status: Status,
  // Until the summer has changed, there's no play to lose.
  has_changed: Bool = false,
  // When the next save was first asked for, or none if none is due.
  due_since: MonotonicTime?,
  is_saving: Bool = false,
}

// A save is due from the start, to find out whether the folder can be written.
pub fn Tray.new(take loaded: Summer, status: Status = Status {}) -> Tray {
  Tray { latest: loaded, status, due_since: Clock.monotonic() }
}

const tray_changed = tasks.Notify.new()
pub const status_changed = tasks.Notify.new()

// While a key is held down, this keeps the saves to ten a second.
const rest_time = 100ms

// A change that takes longer than this to save is late, and the player is told.
const save_time = 1s

// How long Ctrl-Z waits for the save, so that it still suspends within a second.
const suspend_time = 900ms

// How long quitting waits for a disk that isn't answering.
const last_save_time = 30s

// Offering the same summer again does nothing. Games share their histories, so comparing is quick.
fn Tray.offer(edit self, take current: Summer) {
  if current == @latest { return }
  (@latest, @has_changed) = (current, true)
  @ask_for_save()
}

// The save may have been removed or replaced since it was made. So if there's any play to lose,
// this has the disk looked at again.
fn Tray.check(edit self) {
  if @has_changed { @ask_for_save() }
}

fn Tray.ask_for_save(edit self) {
  if @due_since is none { @due_since = Clock.monotonic() }
  tray_changed.wake_all()
}

fn Tray.status(self) -> Status { @status }
fn Tray.due_since(self) -> MonotonicTime? { @due_since }
fn Tray.is_idle(self) -> Bool { @due_since is none and not @is_saving }

// With none due or under way, the last save began after the last change, and `status` is its
// result.
fn Tray.is_saved(self) -> Bool { not @has_changed or (@is_idle() and @status.trouble is none) }

fn Tray.start_save(edit self) -> Summer {
  (@due_since, @is_saving) = (none, true)
  @latest
}

fn Tray.report(edit self, status: Status) {
  if status != @status { status_changed.wake_all() }
  @status = status
}

fn Tray.end_save(edit self, status: Status) {
  @is_saving = false
  @report(status)
  tray_changed.wake_all()
}

// Saves each change for as long as `play` runs, and then makes sure that the save has them all.
pub fn keep_saving<R>(edit folder: Store, play: fn() -> R) -> R {
  tasks.cancel_when_with(
    edit folder,
    () => {
      result = play()
      finish()
      result
    },
    (edit lent) => save_whenever_due(edit lent),
  )
}

// Runs until it's canceled.
fn save_whenever_due(edit folder: Store) {
  var rested_at = Clock.monotonic()
  while tray_changed.wait_for_item(() => Saver.due_since()) is :ok(since) {
    trouble = reporting_if_late(since + save_time, () => {
      _ = sleep_until(rested_at)
      try_to_save(edit folder, Saver.start_save())
    })

    Saver.end_save(Status { trouble, has_set_aside: folder.has_set_aside })
    rested_at = Clock.monotonic() + rest_time
  }
}

fn try_to_save(edit folder: Store, current: Summer) -> Trouble? {
  contents = cores.compute(() => current.encode()) else return :no_answer
  folder.ensure_saved(contents) catch trouble { return trouble }
  none
}

// Runs `work` to its end. If it's still running at the deadline, the player is told.
fn reporting_if_late<R>(deadline: MonotonicTime, work: fn() -> R) -> R {
  tasks.cancel_when(work, () => {
    if not sleep_until(deadline) { return }
    Saver.report(Status { ..Saver.status(), trouble: :no_answer })

    // Returning would cancel the work.
    _ = tasks.sleep(forever)
  })
}

// Returns false if it's canceled.
fn sleep_until(time: MonotonicTime) -> Bool { tasks.sleep(time - Clock.monotonic()) is :woke }

// Closing a terminal can send several signals, and none of them may cut the last save short.
fn finish() {
  sockets.ignore_signals([:int, :term, :hup], () => catch_up(last_save_time))
}

// Nothing is saved while the game is suspended, and its title bar is out of sight.
pub fn prepare_to_suspend() {
  catch_up(suspend_time)
  if not tasks.is_canceled() and why_unsaved() is some(reason) {
    Log.line(words.not_saved_yet(reason))
  }
}

fn catch_up(limit: Duration) {
  Saver.check()
  _ = tray_changed.wait_until(limit, () => Saver.is_idle())
}

// Returns none if the save has every change.
pub fn why_unsaved() -> Trouble? {
  if Saver.is_saved() { none } else { Saver.status().trouble else Trouble.no_answer }
}

// Runs `work`, and cancels its waits as soon as the player has to be told that play isn't saved.
pub fn until_trouble<R>(work: fn() -> R) -> R {
  tasks.cancel_when(work, () => {
    _ = status_changed.wait_until(() => Saver.status().trouble is not none)
  })
}
