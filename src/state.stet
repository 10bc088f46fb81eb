// The state folder, which a worker has to itself, since two would each spend the whole budget.
//
// A lock stays with its folder. So if that's removed or replaced, another worker can start.
import error
import io

const file_name = "progress.json"

pub type StateFolder { path: Path, real_path: Text, folder: io.Folder, lock: io.Lock }

pub fn lock(path: Path) -> StateFolder {
  folder = io.Folder.open_or_create(path)
  held = folder.lock(0s) catch io.Error { reason: :busy, .. } {
    fail error.other("another worker is using the state folder")
  }

  StateFolder { path, real_path: io.real_path(path), folder, lock: held }
}

pub fn StateFolder.file(self) -> Path { "{@path}/progress.json" }

// Fails unless the locked folder is still the one that another worker would find.
pub fn StateFolder.confirm(self) {
  is_in_place = @is_in_place() catch e { fail error.other("can't check the state folder: {e}") }
  if not is_in_place {
    fail error.other("the state folder has been removed or replaced")
  }
}

// A path such as "." leads to the same folder wherever that's moved, but its real path changes.
fn StateFolder.is_in_place(self) -> Bool {
  locked = @folder.stat() else return false
  real_path = io.real_path(@path) catch io.Error { reason: :missing, .. } { return false }
  real_path == @real_path and io.stat(@path) is some(found) and found.is_same_file(locked)
}

// Writes through the open folder, and so never in one that has taken its place. Only a file that's
// a link has to go by its path.
pub fn StateFolder.write(self, contents: [u8]) {
  if @folder.stat(file_name)?.kind == :link {
    io.save(@file(), contents)
  } else {
    @folder.save(file_name, contents)
  }
}
