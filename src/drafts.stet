// Sends files that are being saved to the disk as they grow, so that the sync at the end of each
// save has little left to wait for. The runtime only does that by itself while no other core is
// working.
import file_trees
import io
import tasks

const pause = 20ms

// The saves in `folder` have to last until this returns.
pub fn syncing_meanwhile<T: Owned, E>(folder: Path, work: fn() -> T fails E) -> T {
  with Working = Flag {} {
    (done, _) = tasks.all(
      () => {
        finished = work()
        Working.stop()
        finished
      },
      () => sync_until_stopped(folder),
    )

    done
  }
}

shared type Flag { is_stopped: Bool = false }

const stopped = tasks.Notify.new()

fn Flag.stop(edit self) {
  @is_stopped = true
  stopped.wake_all()
}

fn Flag.has_stopped(self) -> Bool { @is_stopped }

shared port Working = Flag { stop, has_stopped }

fn sync_until_stopped(folder: Path) {
  if stopped.wait_until(pause, () => Working.has_stopped()) { return }

  // A draft that we may not sync, such as another user's, is left to its own save.
  names = io.list_names(folder) catch _ { return }
  files = names
    .filter(name => file_trees.is_unfinished(name))
    .filter_map(name => io.open("{folder}/{name}") catch _ { none })
  loop {
    for file in files {
      file.sync() catch io.Error { reason: :denied | :missing, .. } {}
    }

    if tasks.is_canceled() or stopped.wait_until(pause, () => Working.has_stopped()) { return }
  }
}
