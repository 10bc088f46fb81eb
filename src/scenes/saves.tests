// When progress is saved, and what happens if the disk is slow or fails, or the file is changed.
import fake_net
import file_details
import io
import json
import server/scenarios {
  DiskFault, HostProcess, becomes_true, main_host, read_file, remove_file, set_disk_fault,
  start_command, wait, write_file,
}
import ../farms { one_zone_nightly, three_crops }
import ../gateway { Ground, Land }
import ../main {
  arguments, expect_all_watered, lines_with, on_the_farm, on_the_host, opens, saved_liters,
  saved_progress, start_and_finish_a, start_watering, stays_open,
}
import ../meter { Readings }
import ../progress { Progress }

with scenarios, Land = Ground {}

// The beans get a liter a second, and their meter is read once a second.
test "progress is saved every 30 s while nothing opens, and no oftener" {
  on_the_farm(three_crops(volume: 6000), () => {
    _ = start_watering()
    var saves = Set<Int>()
    for _ in 0..100 {
      wait(1s)
      expect Land.look().delivered("beans") - saved_liters("beans") <= 32
      saves.add(saved_liters("beans"))
    }

    expect saves.size == 4
  })
}

test "a shutdown saves all that the meters recorded" {
  on_the_farm(three_crops(), () => {
    process = start_watering()
    process.signal(:term)
    expect process.wait_for_exit(2s) == 0
    for zone in ["hay", "beans", "vines"] {
      expect saved_liters(zone) == Land.look().delivered(zone)
    }
  })
}

test "progress that's a link is saved through it, and stays a link" {
  on_the_farm(three_crops(), () => {
    on_the_host(() => {
      io.make_folders("state")
      file_details.make_symlink("kept.json", "state/progress.json")
    })

    expect_all_watered(start_command(arguments))
    expect read_file("state/kept.json") is some(kept) and kept.contains("5060")
    on_the_host(() => {
      expect file_details.link_target("state/progress.json") == "kept.json".bytes
    })
  })
}

test "progress that's deleted or overwritten while nothing changes is saved again" {
  on_the_farm(one_zone_nightly(40), () => {
    first = start_and_finish_a()
    wait(30s)
    saved = read_file("state/progress.json")
    remove_file("state/progress.json")
    expect becomes_true(31s, () => read_file("state/progress.json") == saved)

    write_file("state/progress.json", `{`)
    first.signal(:term)
    expect first.wait_for_exit(2s) == 0
    second = start_command(arguments)
    expect stays_open("", 1m) and Land.look().openings == ["a"]
    expect lines_with(" a: ", second) == ["a: done (0 L owed)"]
  })
}

type Meddling = nothing | reformatted | deleted | emptied | cut_short | older | other_round | folder
type Meddlings = List<Meddling> where 1 <= it.size <= 4

fn meddle(meddling: Meddling, known: Progress) {
  file = "state/progress.json"
  text = read_file(file) else panic("nothing was saved")
  match meddling {
    :nothing => {}
    :reformatted => write_file(file, json.encode(known))
    :deleted => remove_file(file)
    :emptied => write_file(file, "")
    :cut_short => write_file(file, text.first_bytes(text.size - 2))
    :older => {
      var older = copy known
      older.zones["a"].meter = Readings { first: 5000, latest: 5010 }
      write_file(file, json.pretty(json.encode(older)) + "\n")
    }
    :other_round =>
      write_file(file, json.pretty(json.encode(Progress { ..known, round: "s" })) + "\n")
    :folder => {
      remove_file(file)
      write_file("{file}/stray", "x")
    }
  }
}

fn stat_of(path: Path) -> io.Stat? {
  main_host().run_function(() => io.stat(path) catch e { panic("{e}") })
}

test "each save leaves the file right or fails, and only writes it if it's wrong" (
  meddlings: Meddlings,
) {
  on_the_farm(one_zone_nightly(40), () => {
    process = start_and_finish_a()
    wait(30s)
    known = saved_progress()
    expect saved_liters("a") == Land.look().delivered("a")
    for at, meddling in meddlings {
      meddle(meddling, known)
      before = stat_of("state/progress.json")
      is_last = at == meddlings.size - 1
      if is_last { process.signal(:term) }
      exit_code = process.wait_for_exit(32s)
      if meddling is :folder {
        expect exit_code == 1 and process.stderr().contains("can't save the progress")
        return
      }

      expect exit_code == (if is_last { 0 } else { none }) and saved_progress() == known
      expect (stat_of("state/progress.json") == before) == (meddling is :nothing | :reformatted)
    }
  })
}

test "when progress can't be saved, nothing more opens and the worker shuts down" {
  on_the_farm(three_crops(), () => {
    process = start_watering()
    set_disk_fault(each(DiskFault.full, :stalled("state")))
    Land.set_leak("east", true)
    expect opens("", 13s) and process.wait_for_exit(12s) == 1
    expect Land.look().openings.size == 2 and process.stderr().contains("can't save the progress")
  })
}

test "a save that hangs doesn't hold up the order to close that came with it" {
  farm_file = three_crops()
    .changing("beans", beans => beans.alarms = ["east"])
    .changing("vines", vines => vines.alarms = ["main"])

  on_the_farm(farm_file, () => {
    Land.set_leak("east", true)
    _ = start_command(arguments)
    expect opens("vines")

    // One poll now brings both the leak that closes the vines, and an opening that needs a save.
    set_disk_fault(:stalled("state"))
    Land.set_leak("east", false)
    Land.set_leak("main", true)
    expect opens("", 2s)
  })
}

// Returns while the order to open the hay is waiting for a save that hangs.
fn start_slow_opening() -> HostProcess {
  process = start_watering()
  set_disk_fault(:stalled("state"))
  Land.set_leak("east", true)
  expect opens("beans", 2s)
  wait(2s)
  process
}

test "an opening that waited for a slow save goes out as soon as that ends" {
  on_the_farm(three_crops(), () => {
    _ = start_slow_opening()
    expect stays_open("beans", 3500ms)
    set_disk_fault(:ok)
    expect opens("hay beans", 100ms)
  })
}

test "a save that hangs holds up a leak for no longer than its 10 s" {
  on_the_farm(three_crops(), () => {
    _ = start_slow_opening()
    Land.set_leak("main", true)
    expect opens("", 8100ms) and Land.look().openings == ["beans", "vines"]
  })
}

type Interruption = leak | signal | lost_connection

test "an opening is dropped if there's a reason to stop while it waits for its save" {
  interruption = each(Interruption.all)
  other_meters = each(0, 2500)  // On a large farm, thousands of reports are ahead of that reason.
  on_the_farm(three_crops(), () => {
    Land.set_other_meters(other_meters)
    process = start_slow_opening()
    match interruption {
      :leak => Land.set_leak("main", true)
      :signal => process.signal(:term)
      :lost_connection => {
        fake_net.reset_connections()
        Land.set_leak("main", true)
      }
    }

    wait(3500ms)
    set_disk_fault(:ok)
    expect opens("", 100ms) and stays_open("", 20s)
    expect Land.look().openings == ["beans", "vines"]
  })
}

test "a shutdown that a hung save began still gives the valves 30 s" {
  on_the_farm(three_crops(), () => {
    process = start_slow_opening()
    Land.set_deaf("beans", true)
    expect becomes_true(10s, () => process.stdout().contains("shutting down"))
    set_disk_fault(:ok)
    expect process.wait_for_exit(29s) is none and process.wait_for_exit(3s) == 1
  })
}
