// Which job goes first, when callers overlap.
import server/scenarios { run_command, start_command, wait, write_file }
import ./decades { long_catch_up }
import ./entries { Entry, hourly }
import ./layout { progress_file, turn_file }
import ./station { Observer, Work, on_station }

with scenarios, Work = Observer {}

// It owes more periods than any test here can run.
fn backlog(name: Str, time_limit: Str = "15s") -> Entry {
  Entry { ..hourly(name, "catch_up"), from: "2027-02-01T06:00:00Z", time_limit }
}

fn started() -> List<Text> { Work.runs.map(line => copy line.cut(' ').0) }

test "after two callers overlap, the job that was started longer ago goes first" {
  on_station([hourly("slow", "run_once", time_limit: "70s"), backlog("b"), backlog("c")], () => {
    first = start_command("run --for 82s")
    wait(5s)
    expect run_command("run --for 46s").exit_code == 0
    expect first.wait_for_exit(1m) == 0
    expect run_command("run --for 15s").exit_code == 0
    expect started().join(" ") == "slow b c b c b c"
  })
}

test "a job that another caller starts during a round goes behind the rest of that round" {
  on_station([hourly("slow", "run_once", time_limit: "70s"), backlog("b"), backlog("c")], () => {
    first = start_command("run --for 92s")
    wait(5s)
    expect run_command(each("run --for 15s", "run --for 15s --only b")).exit_code == 0
    expect first.wait_for_exit(2m) == 0
    expect started().join(" ") == "slow b c b"
  })
}

test "turns go on from the jobs' progress, whatever a power cut has left of the latest" {
  on_station([backlog("a"), backlog("b"), backlog("c")], () => {
    expect run_command("run --for 46s").exit_code == 0
    write_file(turn_file, each("", "1", "\0"))
    for _ in 0..4 { expect run_command("run --for 15s").exit_code == 0 }
    expect started().join("") == "abcabcab"
  })
}

test "saved turns order every round, past a job that doesn't fit and a count that's behind" {
  big = Entry { ..long_catch_up("big"), time_limit: "1h" }
  on_station([big, long_catch_up("a"), long_catch_up("b"), long_catch_up("c")], () => {
    write_file(progress_file("a"), `{"status": "idle", "attempts": 0, "turn": 9}`)
    write_file(progress_file("b"), `{"status": "idle", "attempts": 0, "turn": 3}`)
    write_file(turn_file, "1")
    expect run_command("run --for 5m").exit_code == 0
    expect started().join("") == "cbacba"
  })
}

type Steps = Int where 0 <= it <= 16

// A caller comes this long after the one before, in steps of 5 s, and offers this much over 16 s.
data Caller { delay: Steps, offer: Steps }
type Callers = List<Caller> where it.size <= 3

fn check_turns(callers: [Caller]) {
  names: List<Text> = ["a", "b", "c"]
  on_station([backlog("slow", "70s")] + names.map(name => backlog(name)), () => {
    var processes = List.filled_by(1, _ => start_command("run --for 112s"))
    for caller in callers {
      // The odd second keeps any two from starting a job at the same instant.
      wait(5s * caller.delay + 1s)
      processes.push(start_command("run --for {16s + 5s * caller.offer}"))
    }

    for process in processes { expect process.wait_for_exit(5m) == 0 }
    expect run_command("run --for 36s").exit_code == 0

    // Of the jobs that fit every offer, it's always the free one that was started longest ago.
    var queue = copy names
    for at, name in started() {
      if name == "slow" { continue }
      expect queue.first_where(other => not Work.runs_beside[at].has(other)) == name
      queue.retain(other => other != name)
      queue.push(name)
    }
  })
}

test "however callers overlap, each starts the job that has waited longest" (callers: Callers) {
  set_time_limit(120s)
  check_turns(callers)
}
