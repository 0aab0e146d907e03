// Keeps unsaved work in recovered/, where it outlives the program however that stops, and finds
// what earlier runs left there.
//
// Each run has one file, in its show's place. The file is an ordinary show.
import file_details
import io
import ./place { Place }
import ./show { Show }
import ./storage

// What an earlier run left.
pub data Work { name: Text, kept_at: Moment, show: Frozen<Show> }

// `unreadable` has the paths of files, or of the folder that they're in.
pub data Found { newest: Work? = none, unreadable: List<Text> = [] }

// What this run's file holds. After a failure there's no telling.
type Contents = nothing | unknown | work(Frozen<Show>)

pub type Keeper { folder: Path, name: Text, contents: Contents = :nothing, restored: Work? = none }

pub fn Keeper.new(place: Place) -> Keeper {
  name = "{Clock.now().ms()}-{Random.below(1 << 32).hex(8)}.json"
  Keeper { folder: place.under("recovered"), name }
}

fn is_work_name(name: Str) -> Bool {
  (time, some(tag)) = name.trim_suffix(".json").cut('-') else return false
  name.ends_with(".json")
    and time.parse_digits(10) is not none
    and tag.size == 8
    and tag.parse_digits(16) is not none
}

fn Keeper.path_of(self, name: Str) -> Path { "{@folder}/{name}" }

// Returns the file that has this work, once it would outlast a power cut.
pub fn Keeper.keep(edit self, work: Frozen<Show>) -> Path {
  // A second copy of restored work would be offered twice.
  if copy @restored is some(earlier)
      and earlier.show == work
      and io.exists(@path_of(earlier.name)) {
    @withdraw()
    return @path_of(earlier.name)
  }

  path = @path_of(@name)
  is_there = io.exists(path)
  if is_there and @contents == :work(work) { return path }
  if not is_there { io.make_folders(@folder) }
  @contents = :unknown
  io.save(path, storage.encode(work.value))
  @contents = :work(work)
  path
}

// Removes this run's file.
pub fn Keeper.withdraw(edit self) {
  if @contents is :nothing { return }
  @contents = :unknown
  @remove(@name)
  @contents = :nothing
}

// Looks for work that differs from the show that was opened.
pub fn Keeper.find(self, opened: Show) -> Found {
  var entries = io.list(@folder) catch e {
    if e.reason is :missing | :not_folder { return Found {} }
    return Found { unreadable: [@folder.display()] }
  }

  entries.retain(entry => is_work_name(entry.name))
  entries.sort_by(entry => entry.stat.modified)
  var found = Found {}
  for _, entry in reverse entries {
    work = @read(entry.name) catch _ {
      found.unreadable.push(@path_of(entry.name).display())
      continue
    }

    if found.newest is none and work.show.value != opened { found.newest = work }
  }

  found
}

fn Keeper.read(self, name: Str) -> Work {
  file = file_details.open_regular_file(@path_of(name))
  text = file.read_all().into_text() else fail file.error(:not_utf8)
  Work { name, kept_at: file.stat().modified.moment(), show: Frozen.of(storage.decode(text)) }
}

// Its file stays as it is, until `discard_restored`.
pub fn Keeper.restore(edit self, work: Work) { @restored = work }

pub fn Keeper.discard(self, work: Work) { @remove(work.name) }

pub fn Keeper.discard_restored(edit self) {
  if @restored is some(work) { @remove(work.name) }
  @restored = none
}

fn Keeper.remove(self, name: Str) {
  io.remove(@path_of(name)) catch io.Error { reason: :not_folder, .. } {}
}
