// The state folder, and all that reads and writes the progress in it.
//
// A worker has the folder to itself, since two would each spend the whole budget. A lock stays with
// its folder, so if that's removed or replaced, another worker can start.
import cores
import error
import io
import json
import tasks
import ./farm { Farm }
import ./progress { Progress, is_recorded }
import ./zone { Zone, has_distinct_names }

pub type StateFolder { path: Path, real_path: Text, folder: io.Folder, lock: io.Lock }

pub fn lock(path: Path) -> StateFolder {
  folder = io.Folder.open_or_create(path)
  held = folder.lock(0s) catch io.Error { reason: :busy, .. } {
    fail error.other("another worker is using the state folder")
  }

  StateFolder { path, real_path: io.real_path(path), folder, lock: held }
}

pub fn StateFolder.file(self) -> Path { "{@path}/progress.json" }

// A file that's damaged is an error, since starting over would water every zone twice.
pub fn StateFolder.load(self, farm: Farm) -> Progress {
  claim if succeeds {
    result.round == farm.round
      and (io.read failed _ or Progress.adapt returned _)
      and every name, saved in result.zones {
        saved.is_closed or any plan in farm.zones { plan.name == name }
      }
  }

  source = io.read(@file()) catch io.Error { reason: :missing, .. } { return Progress.new(farm) }

  var progress = json.decode_saved<Progress>(source)
  progress.adapt(farm)
  progress
}

// Keeps the file up to date with the zones.
pub type Saver {
  folder: read StateFolder,
  pub readonly progress: Progress,
  pub readonly failure: LogLine? = none,  // of the last save that failed
}

pub fn Saver.new(folder: StateFolder, take loaded: Progress) -> Saver {
  Saver { folder, progress: loaded }
}

// Returns whether the file now holds the zones' progress. Other tasks keep running meanwhile, and a
// disk that hangs is given up on.
pub fn Saver.save(edit self, zones: [Zone], time_limit: Duration) -> Bool {
  proved require has_distinct_names(zones)
  claim every zone in zones { is_recorded(zone, @progress) }
  claim if result { @failure == old @failure } else { @failure is not none }

  // It only succeeds without writing if it has just read the same from the file.
  claim if result {
    (last StateFolder.write(_, written) returned _ and identical(written, @progress))
      or (last json.decode_saved<Progress>(_) returned found and found == @progress)
  }

  // So no valve is opened, and no run ends well, unless the folder was still this worker's.
  claim if result {
    StateFolder.confirm called and StateFolder.confirm never failed
  }

  claim before StateFolder.write(_, _) { last StateFolder.confirm returned _ }
  claim after StateFolder.write(_, _) returned _ { StateFolder.confirm called }

  // What a failed save left may look right, and yet not be on the disk.
  is_stale = @progress.update(zones) or @failure is not none
  tasks.limit_waits(time_limit, () => {
    cores.without_blocking(() => @folder.store(@progress, is_stale))
  }) catch e {
    @failure = "{e}"
    return false
  }

  true
}

// The folder can be lost at any point, and is then the reason for any failure.
fn StateFolder.store(self, progress: Progress, is_stale: Bool) {
  if is_stale or not @holds(progress) {
    @confirm()
    @write(progress) catch e {
      @confirm()
      fail e
    }
  }

  @confirm()
}

// Whether the next run would read just this from the file.
fn StateFolder.holds(self, progress: Progress) -> Bool {
  found = json.decode_saved<Progress>(io.read(@file())) catch _ { return false }
  found == progress
}

// Writes through the open folder, and so never in one that has taken its place. Only a file that's
// a link has to go by its path.
fn StateFolder.write(self, progress: Progress) {
  contents = json.pretty(json.encode(progress)) + "\n"
  file = @file()
  name = file.name()?.text() else panic("the file's path ends in its name")
  if @folder.stat(name)?.kind == :link {
    io.save(file, contents)
  } else {
    @folder.save(name, contents)
  }
}

// Fails unless the locked folder is still the one that another worker would find.
fn StateFolder.confirm(self) {
  is_in_place = @is_in_place() catch e { fail error.other("can't check the state folder: {e}") }
  if not is_in_place {
    fail error.other("the state folder has been removed or replaced")
  }
}

// A path such as "." leads to the same folder wherever that's moved, but its real path changes.
fn StateFolder.is_in_place(self) -> Bool {
  locked = @folder.stat() else return false
  real_path = io.real_path(@path) catch io.Error { reason: :missing, .. } { return false }
  real_path == @real_path and io.stat(@path) is some(found) and found.is_same_file(locked)
}
