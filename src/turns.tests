// Which job goes first, when callers overlap.
import server/scenarios { run_command, start_command, wait }
import ./station { Observer, Work, hourly, on_station }

with scenarios, Work = Observer {}

// It owes more periods than any test here can run.
fn backlog(name: Str, time_limit: Str = "15s") -> Text {
  hourly(name, "catch_up", time_limit: time_limit).replace("2027-03", "2027-02")
}

fn started() -> List<Text> { Work.runs.map(line => copy line.cut(' ').0) }

test "after two callers overlap, the job that was started longer ago goes first" {
  on_station([hourly("slow", "run_once", time_limit: "70s"), backlog("b"), backlog("c")], () => {
    first = start_command("run --for 82s")
    wait(5s)
    expect run_command("run --for 46s").exit_code == 0
    expect first.wait_for_exit(1m) == 0
    expect run_command("run --for 15s").exit_code == 0
    expect started().join(" ") == "slow b c b c b c"
  })
}
