// That a worker has its state folder to itself, and stops if it loses it.
import io
import sim
import server/scenarios { main_host, read_file, run_command, start_command, wait, write_file }
import ../farms { Crop, FarmFile, one_zone_nightly, three_crops }
import ../gateway { Ground, Land }
import ../main {
  arguments, expect_all_watered, lines_with, on_the_farm, on_the_host, opens, start_and_finish_a,
  start_watering, stays_open,
}

with scenarios, Land = Ground {}

test "a second worker refuses to start" {
  on_the_farm(three_crops(), () => {
    process = start_watering()
    result = run_command(arguments)
    expect result.exit_code == 2 and result.stderr.contains("another worker")
    expect_all_watered(process)
  })
}

fn swap_state_folder() {
  saved = read_file("state/progress.json") else panic("nothing was saved")
  on_the_host(() => io.rename("state", "old", durable: false))
  write_file("state/progress.json", saved)
}

fn count_orders_to_open() -> Int { Land.look().orders.count(order => order.starts_with("open")) }

test "a worker whose state folder is swapped for a copy leaves the farm to the next" {
  farm_file = FarmFile {
    zones: [
      Crop { name: "a", volume: 600, flow: 120, priority: 2 },
      Crop { name: "b", volume: 600, flow: 120, priority: 1 },
    ],
  }

  on_the_farm(farm_file, () => {
    first = start_command(arguments)
    expect opens("a") and stays_open("a", 10s)
    swap_state_folder()
    second = start_command(arguments)
    expect first.wait_for_exit(32s) == 1 and first.stderr().contains("state folder")
    expect second.wait_for_exit(15m) == 0
    expect count_orders_to_open() == 1 + lines_with("opening (", second).size
    for zone in ["a", "b"] { expect 600 <= Land.look().delivered(zone) <= 604 }
  })
}

test "a worker notices that its state folder was swapped even if nothing changes" {
  on_the_farm(one_zone_nightly(40), () => {
    process = start_and_finish_a()
    wait(30s)
    swap_state_folder()
    expect process.wait_for_exit(32s) == 1 and process.stderr().contains("state folder")
  })
}

type Loss = removed | made_anew | swapped | moved

fn lose_state_folder(loss: Loss) {
  match loss {
    :removed | :made_anew => on_the_host(() => io.remove_tree("state", durable: false))
    :swapped => swap_state_folder()
    :moved => on_the_host(() => io.rename("state", "old", durable: false))
  }

  if loss is :made_anew { on_the_host(() => io.make_folders("state", durable: false)) }
}

fn state_folder_entries() -> List<(Text, io.Stat)>? {
  main_host().run_function(() => {
    entries = io.list("state") catch e {
      expect e.reason is :missing
      return none
    }

    entries.map(entry => (copy entry.name, entry.stat))
  })
}

// Why the worker is about to save.
type Occasion = opening | nothing_new | shutdown

const most_operations = 30

test "a worker that loses its state folder, at any step of a save, opens and writes no more" {
  (loss, occasion, operation) = (each(Loss.all), each(Occasion.all), each(1..=most_operations))
  farm_file = if occasion is :nothing_new { one_zone_nightly(40) } else { three_crops() }
  on_the_farm(farm_file, () => {
    process = if occasion is :nothing_new { start_and_finish_a() } else { start_watering() }
    if occasion is :nothing_new { wait(30s) }
    (_, at_the_loss) = sim.pause_at_file_operation(
      operation,
      1m,
      () => {
        if occasion is :opening { Land.set_leak("east", true) }
        if occasion is :shutdown { process.signal(:term) }
        wait(if occasion is :nothing_new { 30s } else { 2s })
      },
      _ => {
        lose_state_folder(loss)
        (count_orders_to_open(), state_folder_entries())
      },
    )

    if operation == most_operations { expect at_the_loss is none }  // So no step was left out.
    (orders, entries) = at_the_loss else return
    expect process.wait_for_exit(32s) == 1 and process.stderr().contains("state folder")
    expect count_orders_to_open() == orders and Land.look().open_zones() == ""
    expect state_folder_entries() == entries
  })
}
