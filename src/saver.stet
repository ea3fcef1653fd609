// Saves the summer in the background, so that no key has to wait for the disk.
import cores
import sockets
import tasks
import ./store { Store, Trouble }
import ./summer { Summer }
import ./words

pub shared port Saver = Tray {
  offer,
  status,
  due_since,
  next_job,
  report,
  end_job,
  is_idle,
  check,
  is_saved,
}

// What the player has to be told about the save. `trouble` is none while saves succeed.
pub data Status { trouble: Trouble? = none, has_set_aside: Bool = false }

// Where the screen leaves the latest summer, and learns how saving is going.
pub type Tray {
  latest: Summer,
  status: Status,
  // How many changes there have been, and how many of them the save has.
  changes: Size = 0,
  saved_changes: Size = 0,
  // When the next save was first asked for, or none if none is due.
  due_since: MonotonicTime?,
  is_saving: Bool = false,
}

type Job { summer: Summer, changes: Size }

// A save is due from the start, to find out whether the folder can be written.
pub fn Tray.new(take loaded: Summer, status: Status = Status {}) -> Tray {
  Tray { latest: loaded, status, due_since: Clock.monotonic() }
}

const tray_changed = tasks.Notify.new()
pub const status_changed = tasks.Notify.new()

// While a key is held down, this keeps the saves to ten a second.
const rest_time = 100ms

// A change that takes longer than this to save is late, and the player is told.
const save_time = 1s

// How long Ctrl-Z waits for the save, so that it still suspends within a second.
const suspend_time = 900ms

// How long quitting waits for a disk that isn't answering.
const last_save_time = 30s

// Offering the same summer again does nothing. Games share their histories, so comparing is quick.
fn Tray.offer(edit self, take current: Summer) {
  if current == @latest { return }
  @latest = current
  @count_change()
}

// The save may have been removed or replaced since it was made. So if there's any play to lose, it
// counts as unsaved until the disk has been looked at again.
fn Tray.check(edit self) {
  if @changes > 0 { @count_change() }
}

fn Tray.count_change(edit self) {
  @changes += 1
  if @due_since is none { @due_since = Clock.monotonic() }
  tray_changed.wake_all()
}

fn Tray.status(self) -> Status { @status }
fn Tray.due_since(self) -> MonotonicTime? { @due_since }
fn Tray.is_idle(self) -> Bool { @due_since is none and not @is_saving }
fn Tray.is_saved(self) -> Bool { @saved_changes == @changes }

fn Tray.next_job(edit self) -> Job {
  (@due_since, @is_saving) = (none, true)
  Job { summer: @latest, changes: @changes }
}

fn Tray.report(edit self, status: Status) {
  if status != @status { status_changed.wake_all() }
  @status = status
}

fn Tray.end_job(edit self, changes: Size, status: Status) {
  if status.trouble is none { @saved_changes = changes }
  @is_saving = false
  @report(status)
  tray_changed.wake_all()
}

// Saves each change for as long as `play` runs, and then makes sure that the save has them all.
pub fn keep_saving<R>(edit opened: Store, play: fn() -> R) -> R {
  tasks.cancel_when_with(
    edit opened,
    () => {
      result = play()
      finish()
      result
    },
    (edit lent) => {
      var rested_at = Clock.monotonic()
      while tray_changed.wait_for_item(() => Saver.due_since()) is :ok(since) {
        (changes, trouble) = tasks.cancel_when(
          () => {
            _ = sleep_until(rested_at)
            job = Saver.next_job()
            (job.changes, try_to_save(edit lent, job.summer))
          },
          () => report_if_late(since),
        )
        Saver.end_job(changes, Status { trouble, has_set_aside: lent.has_set_aside })
        rested_at = Clock.monotonic() + rest_time
      }
    },
  )
}

// Runs `work`, and cancels its waits as soon as the player has to be told that play isn't saved.
pub fn until_trouble<R>(work: fn() -> R) -> R {
  tasks.cancel_when(work, () => {
    _ = status_changed.wait_until(() => Saver.status().trouble is not none)
  })
}

fn try_to_save(edit folder: Store, current: Summer) -> Trouble? {
  contents = cores.compute(() => current.encode()) else return :no_answer
  folder.ensure_saved(contents) catch trouble { return trouble }
  none
}

// This only returns once it's canceled, since returning would cancel the save.
fn report_if_late(due_since: MonotonicTime) {
  if not sleep_until(due_since + save_time) { return }
  Saver.report(Status { ..Saver.status(), trouble: :no_answer })
  _ = tasks.sleep(forever)
}

// Returns false if it's canceled.
fn sleep_until(time: MonotonicTime) -> Bool { tasks.sleep(time - Clock.monotonic()) is :woke }

// Closing a terminal can send several signals, and none of them may cut the last save short.
fn finish() {
  sockets.ignore_signals([:int, :term, :hup], () => catch_up(last_save_time))
}

// Nothing is saved while the game is suspended, and its title bar is out of sight.
pub fn prepare_to_suspend() {
  catch_up(suspend_time)
  if not tasks.is_canceled() and why_unsaved() is some(reason) {
    Log.line(words.not_saved_yet(reason))
  }
}

fn catch_up(limit: Duration) {
  Saver.check()
  _ = tray_changed.wait_until(limit, () => Saver.is_idle())
}

// Returns none if the save has every change.
pub fn why_unsaved() -> Trouble? {
  if Saver.is_saved() { none } else { Saver.status().trouble else Trouble.no_answer }
}
