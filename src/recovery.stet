// Keeps unsaved work in recovered/, where it outlives the program however that stops.
//
// Each run has one file, in its show's place. The file is an ordinary show.
import io
import ./place { Place }
import ./show { Show }
import ./storage

// What this run's file holds. After a failure there's no telling.
type Contents = nothing | unknown | work(Frozen<Show>)

pub type Keeper { folder: Path, name: Text, contents: Contents = :nothing }

pub fn Keeper.new(place: Place) -> Keeper {
  name = "{Clock.now().ms()}-{Random.below(1 << 32).hex(8)}.json"
  Keeper { folder: place.under("recovered"), name }
}

// Returns the file that has this work, once it would outlast a power cut.
pub fn Keeper.keep(edit self, work: Frozen<Show>) -> Path {
  path: Path = "{@folder}/{@name}"
  is_there = io.exists(path)
  if is_there and @contents == :work(work) { return path }
  if not is_there { io.make_folders(@folder) }
  @contents = :unknown
  io.save(path, storage.encode(work.value))
  @contents = :work(work)
  path
}

// Removes this run's file.
pub fn Keeper.withdraw(edit self) {
  if @contents is :nothing { return }
  @contents = :unknown
  io.remove("{@folder}/{@name}") catch io.Error { reason: :not_folder, .. } {}
  @contents = :nothing
}
