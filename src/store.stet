// The folder that the summer is saved in. One window holds it at a time.
import cores
import io
import settings
import system { FsError }
import ./summer { Summer }

// Why the summer can't be saved. `other_save` is a sound one that isn't this run's own.
pub type Trouble = no_home | in_use | other_save | no_answer | disk(FsError)

const save_name = "summer"

// A window that has just been closed may still be making its last save.
const lock_wait = 500ms

// A lock, and the folder that it's on, which may since have been moved or removed.
type Hold { lock: io.Lock, folder: io.Stat? }

// The save that's this run's to replace.
type Own =
  | nothing
  | loaded(List<u8>)
  | written(List<u8>)
  // A write that failed may have left either the save before it, or the one that it tried.
  | in_doubt(before: List<u8>?, tried: List<u8>)

fn Own.includes(self, contents: [u8]) -> Bool {
  match self {
    :nothing => false
    :loaded(kept) | :written(kept) => kept == contents
    :in_doubt(before, tried) => tried == contents or (before is some(kept) and kept == contents)
  }
}

// The last one that was known to be on the disk.
fn Own.last_known(self) -> List<u8>? {
  match self {
    :nothing => none
    :loaded(kept) | :written(kept) => kept
    :in_doubt(before, _) => before
  }
}

pub type Store {
  folder: Path?,
  hold: Hold? = none,
  own: Own = :nothing,
  pub readonly has_set_aside: Bool = false,
}

pub fn Store.new() -> Store {
  folder = (settings.path("XDG_STATE_HOME/canal")
      else settings.path("HOME/.local/state/canal")) catch _ {
    none
  }

  Store { folder }
}

// Returns an empty summer if there's no save, or only a damaged one.
pub fn Store.load(edit self) -> Summer fails Trouble {
  contents = @read() else return Summer {}
  loaded = @decode_or_set_aside(contents) else return Summer {}
  @own = :loaded(contents)
  loaded
}

// Writes the save, unless the disk still has just this from the last write. So a check needs no
// free room. One that was only loaded is written all the same, to find out whether the folder takes
// it.
pub fn Store.ensure_saved(edit self, contents: [u8]) fails Trouble {
  // It only succeeds if it has just found these contents, or written them.
  claim if succeeds {
    (last Store.read returned some(seen) and seen == contents) or Store.write returned _
  }

  is_written = @own is :written(kept) and kept == contents
  if is_written and @read() is some(there) and there == contents { return }
  @write(contents)
}

fn Store.write(edit self, contents: [u8]) fails Trouble {
  // It only succeeds if the save was written.
  claim if succeeds { io.save returned _ }

  // It only writes where it has just found nothing, this run's own save, or one that's now set
  // aside.
  claim before io.save(_, _, _) {
    last Store.read returned none
      or (last Store.read returned some(seen) and is_own(old @own, seen))
      or set_aside returned _
  }

  // From then on, nothing else counts as this run's own save.
  claim if succeeds { @own is :written(kept) and kept == contents }

  var before = @own.last_known()
  if @read() is some(there) {
    if @own.includes(there) {
      before = there
    } else if @decode_or_set_aside(there) is not none {
      fail Trouble.other_save
    }
  }

  @own = :in_doubt(before, contents)
  folder = @folder()
  on_disk(() => io.save("{folder}/{save_name}", contents))
  @own = :written(contents)
}

// This doesn't use `Own.includes`, so that a slip there can't change the claim too.
spec fn is_own(own: Own, seen: [u8]) -> Bool {
  (own is :loaded(loaded) and loaded == seen)
    or (own is :written(written) and written == seen)
    or (own is :in_doubt(some(before), _) and before == seen)
    or (own is :in_doubt(_, tried) and tried == seen)
}

fn Store.folder(self) -> Path fails Trouble { @folder else fail Trouble.no_home }

// Takes the folder, and returns what the save holds, or none if there's no save.
fn Store.read(edit self) -> List<u8>? fails Trouble {
  (folder, held) = (@folder(), @hold?.folder)
  if on_disk(() => hold_folder(folder, held)) is some(hold) { @hold = hold }
  on_disk(() => io.read("{folder}/{save_name}") catch io.Error { reason: :missing, .. } { none })
}

// Returns none if the folder is still the one that's held.
fn hold_folder(folder: Path, held: io.Stat?) -> Hold? {
  if held is some(locked) and io.stat(folder)?.is_same_file(locked) == true { return none }
  io.make_folders(folder)
  lock = io.lock("{folder}/", lock_wait) catch io.Error { reason: :busy, .. } {
    fail Trouble.in_use
  }

  Hold { lock, folder: io.stat(folder) }
}

fn Store.decode_or_set_aside(edit self, contents: [u8]) -> Summer? fails Trouble {
  some(decoded) = cores.compute(() => summer.decode(contents)) else fail Trouble.no_answer
  if decoded is none {
    folder = @folder()
    on_disk(() => set_aside(folder))
    @has_set_aside = true
  }

  decoded
}

fn set_aside(folder: Path) {
  var number = 1
  loop {
    io.rename_new(
      "{folder}/{save_name}",
      "{folder}/damaged-{number}",
    ) catch io.Error { reason: :exists, .. } {
      number += 1
      continue
    }

    return
  }
}

// Makes calls on files from another thread, so that no key waits for them.
fn on_disk<R: Owned>(work: concurrent fn() -> R fails io.Error | Trouble) -> R fails Trouble {
  cores.without_blocking(work) catch e {
    fail match e {
      Trouble(trouble) => trouble
      io.Error(error) => Trouble.disk(error.reason)
      cores.Interrupted(_) => Trouble.no_answer
    }
  }
}
