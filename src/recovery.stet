// Keeps unsaved work in recovered/, where it outlives the program however that stops, and finds
// what earlier runs left there.
//
// Each run has one file, in its show's folder. The file is an ordinary show. A run holds a lock
// on that file, and on any that it's asking about or has restored, so other runs pass them by.
import io
import ./show { Show }
import ./show_folder { ShowFolder }
import ./storage

// What an earlier run left.
pub data Work { name: Text, kept_at: Moment, show: Frozen<Show> }

// `unreadable` has the paths of files, or of the folder that they're in.
pub data Found { newest: Work? = none, unreadable: List<Text> = [] }

// A lock lasts while its file is open. The screen's state is copied, so it can't hold the files.
pub shared port Locks = LockedFiles { hold, release }

default Locks = LockedFiles.new()

pub type LockedFiles { by_name: Map<Text, io.File> }

pub fn LockedFiles.new() -> LockedFiles { LockedFiles { by_name: Map() } }

fn LockedFiles.hold(edit self, name: Str, take file: io.File) { @by_name[name] = file }

fn LockedFiles.release(edit self, name: Str) { _ = @by_name.swap_remove(name) }

// What has become of the work that an earlier run left, if this run found any.
type Earlier =
  | let_go          // There was none, or it's been discarded or left for later.
  | offered(Work)   // The director is being asked about it.
  | restored(Work)  // It stays on disk until a save or a quit.
  | undone(Work)    // Its restore is undone. Other runs may have it, until a redo takes it back.

// Whether this run's file holds the latest work. After a failure there's no telling, so it's stale.
type OwnFile = absent | stale | current

pub type Keeper {
  folder: Path,
  name: Text,
  pub readonly latest: Frozen<Show>? = none,  // What it was last told to keep, even if that failed.
  own_file: OwnFile = :absent,
  earlier: Earlier = :let_go,
}

pub fn Keeper.new(folder: ShowFolder) -> Keeper {
  name = "{Clock.now().ms()}-{Random.below(1 << 32).hex(8)}.json"
  Keeper { folder: folder.under("recovered"), name }
}

fn is_work_name(name: Str) -> Bool {
  (time, some(tag)) = name.trim_suffix(".json").cut('-') else return false
  name.ends_with(".json")
    and time.parse_digits(10) is not none
    and tag.size == 8
    and tag.parse_digits(16) is not none
}

fn Keeper.path_of(self, name: Str) -> Path { "{@folder}/{name}" }

// Returns the file that has this work, once it would outlast a power cut.
pub fn Keeper.keep(edit self, work: Frozen<Show>) -> Path {
  if @own_file is :current and @latest != work { @own_file = :stale }
  @latest = work

  // A second copy of restored work would be offered twice.
  if copy @earlier is :restored(restored)
      and restored.show == work
      and io.exists(@path_of(restored.name)) {
    @remove_own_file()
    return @path_of(restored.name)
  }

  path = @path_of(@name)
  is_there = io.exists(path)
  if is_there and @own_file is :current { return path }
  if not is_there { io.make_folders(@folder) }
  @own_file = :stale
  @write(storage.encode(work.value))
  @own_file = :current
  path
}

// The new file is locked before it takes the old one's place, so the name is never free.
fn Keeper.write(self, text: Str) {
  (path, draft) = (@path_of(@name), @path_of("{@name}.part"))
  io.remove(draft, durable: false)
  io.stage(path, text, at: draft, durable: false)
  file = open_locked(draft)
  io.rename(draft, path)
  Locks.hold(@name, file)
}

// For when this run has no unsaved work any more. What an earlier run left stays.
pub fn Keeper.withdraw(edit self) {
  @latest = none
  @remove_own_file()
}

fn Keeper.remove_own_file(edit self) {
  if @own_file is :absent { return }
  @own_file = :stale
  @remove(@name)
  @own_file = :absent
}

// Looks for work that differs from the show that was opened. The newest is then on offer, and stays
// locked until that's answered.
pub fn Keeper.find(edit self, opened: Show) -> Found {
  var entries = io.list(@folder) catch e {
    if e.reason is :missing | :not_folder { return Found {} }
    return Found { unreadable: [@folder.display()] }
  }

  entries.retain(entry => is_work_name(entry.name))
  entries.sort_by(entry => entry.stat.modified)
  var found = Found {}
  for _, entry in reverse entries {
    (work, file) = @lock_and_read(entry.name) catch e {
      is_taken = e is io.Error(problem) and problem.reason is :busy | :missing
      if not is_taken { found.unreadable.push(@path_of(entry.name).display()) }
      continue
    }

    if found.newest is none and work.show.value != opened {
      Locks.hold(work.name, file)
      @earlier = :offered(work)
      found.newest = work
    }
  }

  found
}

// Fails with :busy if another run has the file.
fn Keeper.lock_and_read(self, name: Str) -> (Work, io.File) {
  file = open_locked(@path_of(name))

  // Its run may have just replaced it, and locked the new one.
  stat = file.stat()
  if io.stat(@path_of(name))?.is_same_file(stat) != true { fail file.error(:busy) }

  text = file.read_all().into_text() else fail file.error(:not_utf8)
  (Work { name, kept_at: stat.modified.moment(), show: Frozen.of(storage.decode(text)) }, file)
}

fn Keeper.end_offer(edit self) -> Work {
  :offered(work) = replace(edit @earlier, :let_go) else panic("only an offer is answered")
  work
}

// Returns the show to restore. Its file stays as it is, until `discard_restored`.
pub fn Keeper.restore_offered(edit self) -> Frozen<Show> {
  work = @end_offer()
  @earlier = :restored(work)
  work.show
}

pub fn Keeper.leave_offered(edit self) { Locks.release(@end_offer().name) }

pub fn Keeper.discard_offered(edit self) {
  work = @end_offer()
  @remove(work.name)
}

// Brings restored work into line with the undo history, and does nothing if it already is. While
// its restore is undone, the work is left for later, so a save or a quit doesn't remove it.
pub fn Keeper.sync_restore(edit self, is_standing: Bool) {
  match copy @earlier {
    :restored(work) if not is_standing => {
      Locks.release(work.name)
      @earlier = :undone(work)
    }
    :undone(work) if is_standing => @earlier = if @take_back(work) {
      :restored(work)
    } else {
      :let_go
    }
    else => {}
  }
}

// Returns false if another run has taken, changed or discarded the file meanwhile. It's then no
// longer this one's to rely on or to remove.
fn Keeper.take_back(self, work: Work) -> Bool {
  (found, file) = @lock_and_read(work.name) catch _ { return false }
  if found.show != work.show { return false }
  Locks.hold(work.name, file)
  true
}

pub fn Keeper.discard_restored(edit self) {
  :restored(work) = @earlier else return
  @remove(work.name)
  @earlier = :let_go
}

fn Keeper.remove(self, name: Str) {
  io.remove(@path_of(name)) catch io.Error { reason: :not_folder, .. } {}
  Locks.release(name)
}

// A file can only be locked if it's open for writing.
fn open_locked(path: Path) -> io.File {
  file = io.open_to_write(path, create: false)
  file.lock(wait: 0s)
  file
}
