// A run from its start to its shutdown, and how the next carries on.
import fake_net
import server/scenarios {
  day, move_clock, power_loss, remove_file, run_command, start_command, wait,
}
import ../farms { FarmFile, three_crops, usual_volume }
import ../gateway { Ground, Land }
import ../main { arguments, expect_all_watered, on_the_farm, opens, start_watering, write_farm }

with scenarios, Land = Ground {}

test "zones are watered together, by priority, until each has its volume" {
  on_the_farm(three_crops(), () => {
    process = start_watering()
    expect opens("hay beans", 30s)
    expect_all_watered(process)
    expect Land.look().openings.size == 3
  })
}

test "a signal closes every valve, and opens none in their place" {
  on_the_farm(three_crops(), () => {
    process = start_watering()
    process.signal(each(:term, :int, :hup, :quit))
    expect process.wait_for_exit(2s) == 0
    expect Land.look().open_zones() == "" and Land.look().openings.size == 2
    expect process.stdout().contains("every valve is closed; zones still owed water: 3")
  })
}

test "a shutdown keeps asking a silent valve, even after a second signal" {
  on_the_farm(three_crops(), () => {
    process = start_watering()
    Land.set_deaf("vines", true)
    process.signal(:int)
    wait(15s)
    process.signal(:int)
    Land.set_deaf("vines", false)
    expect process.wait_for_exit(8s) == 0 and Land.look().open_zones() == ""
  })
}

test "a shutdown reconnects to close the valves" {
  on_the_farm(three_crops(), () => {
    process = start_watering()
    expect fake_net.silence_connections(gateway.port) == 1
    process.signal(:term)
    expect process.wait_for_exit(15s) == 0 and Land.look().open_zones() == ""
  })
}

test "a shutdown that can't close a valve names it and fails" {
  on_the_farm(three_crops(), () => {
    process = start_watering()
    Land.set_deaf("vines", true)
    process.signal(:term)
    expect process.wait_for_exit(32s) == 1 and Land.look().open_zones() == "vines"
    expect process.stderr().count("MAY STILL BE OPEN") == 1
    expect process.stderr().contains("zone vines MAY STILL BE OPEN")
  })
}

test "the next run delivers just the rest, however much later" {
  on_the_farm(three_crops(), () => {
    first = start_watering()
    first.signal(:term)
    expect first.wait_for_exit(2s) == 0
    move_clock(day * 30)
    expect_all_watered(start_command(arguments))
  })
}

test "water that flows while the worker is down is counted" {
  on_the_farm(three_crops(), () => {
    _ = start_watering()
    power_loss()
    wait(30s)  // The vines get all of theirs in this time, and the beans some.
    process = start_command(arguments)
    expect process.wait_for_exit(2m) == 0
    land = Land.look()
    expect land.openings.count(name => name == "vines") == 1
    expect usual_volume <= land.delivered("beans") <= usual_volume + 2
  })
}

test "a finished round isn't watered again, but a new one is" {
  on_the_farm(three_crops(), () => {
    expect_all_watered(start_command(arguments))
    expect_all_watered(start_command(arguments))
    expect Land.look().openings.size == 3

    write_farm(FarmFile { ..three_crops(), round: "tuesday" })
    expect run_command(arguments).exit_code == 0
    expect Land.look().openings.size == 6 and Land.look().delivered("hay") >= 2 * usual_volume
  })
}

test "valves are brought under control even if the progress file was deleted" {
  on_the_farm(three_crops(), () => {
    start_watering().signal(:kill)
    remove_file("state/progress.json")
    Land.set_leak("main", true)
    _ = start_command(arguments)
    expect opens("", 2s)
    Land.set_leak("main", false)
    expect opens("beans vines", 2s)
  })
}

test "whatever fails, the budget holds and a later run finishes the watering" {
  on_the_farm(three_crops(), () => {
    simulate(() => {
      process = start_command(arguments)
      wait(3s)
      Land.set_leak("east", true)
      wait(3s)
      process.signal(:term)
      if process.wait_for_exit(15m) == 0 { expect Land.look().open_zones() == "" }
    })

    // Whatever flowed in the meantime, just the rest is still delivered.
    Land.set_leak("east", false)
    before = Land.look()
    expect run_command(arguments).exit_code == 0
    land = Land.look()
    expect land.open_zones() == ""
    for name, patch in land.patches {
      most = max(usual_volume, before.delivered(name)) + 2 * patch.flow / 60
      expect usual_volume <= land.delivered(name) <= most
    }
  })
}
