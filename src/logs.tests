// What's kept of a command's output.
import io
import system
import server/scenarios {
  main_host, move_clock, read_file_bytes, run_command, set_disk_fault, start_command, wait,
}
import ./entries { hourly }
import ./layout { log_file }
import ./station { Observer, Work, on_station, output, reboot }

with scenarios, Work = Observer {}

const limit = 1_048_576

type OutputSize = Int where 0 <= it <= 3 * limit
type Ending = success | failure | time_limit | signal

fn has_end_of_output(size: Size) -> Bool {
  read_file_bytes(log_file("noisy")) is some(kept) and kept == output(size).last_items(limit)
}

fn check_log(size: OutputSize, ending: Ending, fills_disk: Bool) {
  time_limit = if ending is :time_limit { "8s" } else { "15s" }
  noisy = hourly("noisy", "run_once", time_limit: time_limit)
  on_station([noisy, hourly("sync", "run_once")], () => {
    Work.output_sizes["noisy"] = size
    if ending is :failure { Work.broken = Set.of(["noisy"]) }
    caller = start_command("run --for 5m")
    wait(5s)
    if fills_disk {
      main_host().edit_disk(disk => { disk.free_bytes = 0 })
    }

    if ending is :signal { caller.signal(:term) }

    (exit_code, status) = match ending {
      :success => (0, "next due 2027-03-01T10:00:00Z")
      :failure => (1, "exited with 1")
      :time_limit => (1, "was stopped at its time limit")
      :signal => (143, "was stopped with its caller")
    }

    expect caller.wait_for_exit(1m) == exit_code
    expect has_end_of_output(size)
    expect run_command("report").stdout.lines().last_items(2)[0].ends_with(status)
    expect caller.stdout().contains("sync: done") == (ending is not :signal)
  })
}

test "a log keeps just its end, and the result is saved" (size: OutputSize, ending: Ending) {
  set_time_limit(120s)
  check_log(size, ending, fills_disk: false)
}

test "a log is cut only once it's over the limit" {
  check_log(limit + each(-1, 0, 1), :success, fills_disk: false)
}

test "a log that has filled the disk is cut, and other jobs go on" {
  check_log(each(limit + 100_000, 3 * limit), each(Ending.all), fills_disk: true)
}

test "a log is cut on a disk that's too full to overwrite it" {
  on_station([hourly("noisy", "run_once")], () => {
    caller = start_command("run --for 5m")
    wait(5s)

    // This leaves a hole at the log's start.
    log = system.any_path(log_file("noisy"))
    main_host().run_function(() => io.open_to_write(log).write_at(limit, output(2 * limit)))
    main_host().edit_disk(disk => { disk.free_bytes = 0 })
    expect caller.wait_for_exit(1m) == 0 and caller.stderr() == ""
    expect has_end_of_output(2 * limit)
  })
}

test "a log that can't be cut is mentioned, and doesn't lose a success" {
  on_station([hourly("noisy", "run_once")], () => {
    Work.output_sizes["noisy"] = 2 * limit
    caller = start_command("run --for 5m")
    wait(5s)
    main_host().edit_disk(disk => { disk.denied = [log_file("noisy")] })
    expect caller.wait_for_exit(1m) == 0
    expect caller.stdout().starts_with("noisy: done")
    expect caller.stderr().starts_with("chores: noisy: its log couldn't be cut")
    expect run_command("run --for 5m").exit_code == 0 and Work.runs.size == 1
  })
}

test "a caller that's killed in a slow cut doesn't lose a success" {
  on_station([hourly("noisy", "run_once")], () => {
    Work.output_sizes["noisy"] = 2 * limit
    caller = start_command("run --for 5m")
    wait(5s)
    set_disk_fault(:stalled(log_file("noisy")))
    expect caller.wait_for_exit(20s) is none
    caller.signal(:kill)
    expect caller.wait_for_exit(1s) == 137
    set_disk_fault(:ok)
    expect run_command("run --for 5m").exit_code == 0 and Work.runs.size == 1
  })
}

test "a caller that a signal stops finishes a slow cut, and still remembers a jump" {
  on_station([hourly("noisy", "catch_up")], () => {
    Work.output_sizes["noisy"] = 2 * limit
    caller = start_command("run --for 5m")
    wait(5s)
    move_clock(48h)
    set_disk_fault(:stalled(log_file("noisy")))
    caller.signal(:term)
    wait(7s)
    set_disk_fault(:ok)
    expect caller.wait_for_exit(1s) == 143

    reboot(1m)
    expect has_end_of_output(2 * limit)
    expect run_command("run --for 5m").exit_code == 3 and Work.runs.size == 1
  })
}
