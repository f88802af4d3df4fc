// These tests run the real main on a simulated machine, whose clock starts at 2027-03-01 09:00.
import server/scenarios { CommandResult, read_file, run_command }

const boot_id_file = "/proc/sys/kernel/random/boot_id"
const anchor_file = "/var/lib/chores/clock/anchor.json"

with scenarios

fn on_new_station(scene: fn()) {
  scenarios.run(main, autostart: false, files: [(boot_id_file, "boot\n")], scene)
}

test "a confirmation has to agree with the clock" {
  on_new_station(() => {
    expect run_command("confirm 2027-03-01T10:00:00Z") == CommandResult {
      exit_code: 1,
      stderr: "chores: not confirmed, since the clock says 2027-03-01T09:00:00Z. Set it first.\n",
    }

    expect read_file(anchor_file) is none

    expect run_command("confirm 2027-03-01T22:01:00+13:00")
      == CommandResult { stdout: "The clock is confirmed.\n" }
    expect read_file(anchor_file) is not none
  })
}
