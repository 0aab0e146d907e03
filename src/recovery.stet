// Keeps unsaved work in recovered/, where it outlives the program however that stops, and finds
// what earlier runs left there.
//
// Each run has one file, in its show's place. The file is an ordinary show. A run holds a lock
// on that file, and on any that it's asking about or has restored, so other runs pass them by.
import io
import ./place { Place }
import ./show { Show }
import ./storage

// What an earlier run left.
pub data Work { name: Text, kept_at: Moment, show: Frozen<Show> }

// `unreadable` has the paths of files, or of the folder that they're in.
pub data Found { newest: Work? = none, unreadable: List<Text> = [] }

// A lock lasts while its file is open. The screen's state is copied, so it can't hold the files.
pub shared port Locks = LockedFiles { hold, release }

default Locks = LockedFiles.new()

pub type LockedFiles { by_name: Map<Text, io.File> }

pub fn LockedFiles.new() -> LockedFiles { LockedFiles { by_name: Map() } }

fn LockedFiles.hold(edit self, name: Str, take file: io.File) { @by_name[name] = file }

fn LockedFiles.release(edit self, name: Str) { _ = @by_name.swap_remove(name) }

// What this run's file holds. After a failure there's no telling.
type Contents = nothing | unknown | work(Frozen<Show>)

pub type Keeper {
  folder: Path,
  name: Text,
  contents: Contents = :nothing,
  restored: Work? = none,
  undone: Work? = none,  // It's been left for later, but a redo may restore it again.
}

pub fn Keeper.new(place: Place) -> Keeper {
  name = "{Clock.now().ms()}-{Random.below(1 << 32).hex(8)}.json"
  Keeper { folder: place.under("recovered"), name }
}

fn is_work_name(name: Str) -> Bool {
  (time, some(tag)) = name.trim_suffix(".json").cut('-') else return false
  name.ends_with(".json")
    and time.parse_digits(10) is not none
    and tag.size == 8
    and tag.parse_digits(16) is not none
}

fn Keeper.path_of(self, name: Str) -> Path { "{@folder}/{name}" }

// Returns the file that has this work, once it would outlast a power cut.
pub fn Keeper.keep(edit self, work: Frozen<Show>) -> Path {
  // A second copy of restored work would be offered twice.
  if copy @restored is some(earlier)
      and earlier.show == work
      and io.exists(@path_of(earlier.name)) {
    @withdraw()
    return @path_of(earlier.name)
  }

  path = @path_of(@name)
  is_there = io.exists(path)
  if is_there and @contents == :work(work) { return path }
  if not is_there { io.make_folders(@folder) }
  @contents = :unknown
  @write(storage.encode(work.value))
  @contents = :work(work)
  path
}

// The new file is locked before it takes the old one's place, so the name is never free.
fn Keeper.write(self, text: Str) {
  (path, draft) = (@path_of(@name), @path_of("{@name}.part"))
  io.remove(draft, durable: false)
  io.stage(path, text, at: draft, durable: false)
  file = open_locked(draft)
  io.rename(draft, path)
  Locks.hold(@name, file)
}

// Removes this run's file.
pub fn Keeper.withdraw(edit self) {
  if @contents is :nothing { return }
  @contents = :unknown
  @remove(@name)
  @contents = :nothing
}

// Looks for work that differs from the show that was opened. What it returns stays locked.
pub fn Keeper.find(self, opened: Show) -> Found {
  var entries = io.list(@folder) catch e {
    if e.reason is :missing | :not_folder { return Found {} }
    return Found { unreadable: [@folder.display()] }
  }

  entries.retain(entry => is_work_name(entry.name))
  entries.sort_by(entry => entry.stat.modified)
  var found = Found {}
  for _, entry in reverse entries {
    (work, file) = @lock_and_read(entry.name) catch e {
      is_taken = e is io.Error(problem) and problem.reason is :busy | :missing
      if not is_taken { found.unreadable.push(@path_of(entry.name).display()) }
      continue
    }

    if found.newest is none and work.show.value != opened {
      Locks.hold(work.name, file)
      found.newest = work
    }
  }

  found
}

// Fails with :busy if another run has the file.
fn Keeper.lock_and_read(self, name: Str) -> (Work, io.File) {
  file = open_locked(@path_of(name))

  // Its run may have just replaced it, and locked the new one.
  stat = file.stat()
  if io.stat(@path_of(name))?.is_same_file(stat) != true { fail file.error(:busy) }

  text = file.read_all().into_text() else fail file.error(:not_utf8)
  (Work { name, kept_at: stat.modified.moment(), show: Frozen.of(storage.decode(text)) }, file)
}

// Its file stays as it is, until `discard_restored`.
pub fn Keeper.restore(edit self, work: Work) { @restored = work }

pub fn leave_for_later(work: Work) { Locks.release(work.name) }

pub fn Keeper.undo_restore(edit self) {
  work = @restored.take() else return
  leave_for_later(work)
  @undone = work
}

// If another run has taken, changed or discarded the file meanwhile, it's no longer this one's to
// rely on or to remove.
pub fn Keeper.redo_restore(edit self) {
  work = @undone.take() else return
  (found, file) = @lock_and_read(work.name) catch _ { return }
  if found.show != work.show { return }
  Locks.hold(work.name, file)
  @restore(work)
}

pub fn Keeper.discard(self, work: Work) { @remove(work.name) }

pub fn Keeper.discard_restored(edit self) {
  if @restored is some(work) { @remove(work.name) }
  @restored = none
}

fn Keeper.remove(self, name: Str) {
  io.remove(@path_of(name)) catch io.Error { reason: :not_folder, .. } {}
  Locks.release(name)
}

// A file can only be locked if it's open for writing.
fn open_locked(path: Path) -> io.File {
  file = io.open_to_write(path, create: false)
  file.lock(wait: 0s)
  file
}
