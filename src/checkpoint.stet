// The file that saves a run from eliminating the earlier releases again.
import bytes { Bytes }
import io
import ./elimination { Basis }
import ./journal { Mark }
import ./sealed

// The elimination of the releases before `mark`. It's only a cache: what has been released always
// comes from the journal. It names groups by number, so it can't outlive a change in how they're
// numbered.
pub data Checkpoint { mark: Mark, basis: Basis }
Checkpoint is Bytes { is_saved = true }

// Returns none if it's missing or unreadable, or damaged as it may be after a power cut.
pub fn Checkpoint.load(folder: io.Folder) -> Checkpoint? {
  // Nothing that's wrong with a cache keeps the store from opening.
  claim succeeds

  contents = folder.read("checkpoint") catch io.Error(_) { return none }
  sealed.decode<Checkpoint>(contents)
}

pub fn Checkpoint.save(self, folder: io.Folder) {
  folder.save("checkpoint", sealed.encode(self), durable: false)
}
