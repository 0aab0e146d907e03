import sim
import system { FakeDisk }
import ./samples { duet, line }

with Fs, Disk, FileInfo, FileControl = FakeDisk.new()

fn version(sets: Size) -> Frozen<Show> { Frozen.of(duet(List.filled(sets, line(0, 0, 20, 0)))) }

fn found_by_next_run(folder: ShowFolder) -> Found {
  var keeper = Keeper.new(folder)
  keeper.find(version(1).value)
}

test "whatever fails while work is kept, the next run finds the old work or the new" {
  folder = ShowFolder.of("2026/fall.json")
  is_kept = with Locks = LockedFiles.new() {
    var keeper = Keeper.new(folder)
    _ = keeper.keep(version(2))
    simulate(() => sim.with_crashes(() => {
      var retrying = copy keeper
      _ = retrying.keep(version(3)) catch _ { return false }
      true
    }))
  }

  Disk.restart(Sim.below(9))
  found = found_by_next_run(folder)
  expect found.unreadable.is_empty()
  expect found.newest?.show == version(3) or (found.newest?.show == version(2) and not is_kept)
}

test "a power cut at any point leaves the old work or the new" {
  var keeper = Keeper.new(ShowFolder.of("fall.json"))
  _ = keeper.keep(version(2))
  Disk.power_loss_after = each(0..10)
  _ = keeper.keep(version(3)) catch _ {}
  Disk.restart(each(0..10))
  found = found_by_next_run(ShowFolder.of("fall.json"))
  expect found.unreadable.is_empty() and found.newest?.show.sets.size is some(2 | 3)
}

test "work is kept again if someone clears out recovered/" {
  var keeper = Keeper.new(ShowFolder.of("fall.json"))
  _ = keeper.keep(version(2))
  io.remove_tree("recovered")
  expect io.read_text(keeper.keep(version(2))) == storage.encode(version(2).value)
}
