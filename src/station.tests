// A simulated station for tests that run the real main. Its clock starts at 2027-03-01 09:00.
import io
import sockets
import system
import tasks
import unix
import server/scenarios { main_host, move_clock, power_loss, read_file, run_command, write_file }
import ./entries { Entry, jobs_file }
import ./layout { jobs_path }
import ./main

const boot_id_file = "/proc/sys/kernel/random/boot_id"

pub port Work {
  begin(job: Str, period: Str) -> Bool
  output_size(job: Str) -> Size
  end(job: Str)
  boot(nanoseconds: Int)
  booted_at() -> Int
  sleep(length: Duration)
  time_asleep() -> Duration
}

// Watches the commands from outside the machine, so it forgets nothing in a power cut.
pub shared type Observer {
  pub runs: List<Text> = [],
  pub running: Set<Text> = Set(),
  // For each run, the jobs that were running when it began.
  pub runs_beside: List<Set<Text>> = [],
  pub has_overlap: Bool = false,
  pub broken: Set<Text> = Set(),
  // How many bytes each job prints.
  pub output_sizes: Map<Text, Size> = Map(),
  pub latest_boot: Int = 0,
  // How long the machine has slept since then.
  pub slept: Duration = 0s,
}

pub Observer is Work {
  fn begin(edit self, job: Str, period: Str) -> Bool {
    @runs.push("{job} {period}")
    @runs_beside.push(@running)
    if not @running.add(job) { @has_overlap = true }
    not @broken.has(job)
  }

  fn output_size(self, job: Str) -> Size { @output_sizes.get(job) else 0 }

  fn end(edit self, job: Str) { @running.swap_remove(job) }

  fn boot(edit self, nanoseconds: Int) {
    @latest_boot = nanoseconds
    @slept = 0s
    @running = Set()
  }

  fn booted_at(self) -> Int { @latest_boot }
  fn sleep(edit self, length: Duration) { @slept += length }
  fn time_asleep(self) -> Duration { @slept }
}

// A simulated power loss doesn't reset the machine's uptime, as a real one does. So the station
// notes when it booted, and this takes that off. It also adds any sleep, as Linux does.
type Kernel {}

Kernel is Process {
  forward pid, user, group, identity, groups, is_alive, resource_limit, priority, host_name
  forward program_name, system, uname, cpu_count, cpus, resource_usage

  // So chores doesn't start itself again. The scripts in test/ try that.
  fn program_path(self) -> Process.program_path { :failed(:missing) }

  fn read_clock(self, which: unix.SystemClock) -> Int {
    if which is not :since_boot { return Process.read_clock(which) }
    Process.read_clock(which) - Work.booted_at() + Work.time_asleep().micros() * 1000
  }
}

Kernel is Clock {
  forward now, monotonic

  fn monotonic_micros(self) -> Int { Clock.monotonic_micros() - Work.booted_at() / 1000 }
}

fn chores() -> u8 {
  with Process, Clock = Kernel {} { main.main() }
}

// Turns 2027-03-01T06:00:00Z into 03-01T06.
fn day_and_hour(timestamp: Str) -> Str { timestamp[5..13] }

// What a command prints. Its period is a prime, so that a cut in the wrong place shows.
pub fn output(size: Size) -> List<u8> { List.filled_by(size, at => u8(at % 251)) }

// Stands in for the shell. A command takes 10 s, or 65 s for a job named "slow". That of a job
// named "stubborn" ignores SIGTERM.
fn shell() -> u8 {
  name = Env.get("CHORE_NAME") else panic("no name")
  start = Env.get("CHORE_START") else panic("no start")
  end = Env.get("CHORE_END") else panic("no end")
  works = Work.begin(name, "{day_and_hour(start)} {day_and_hour(end)}")
  size = Work.output_size(name)

  // It goes on if the disk is full.
  if size > 0 {
    io.write_stdout(output(size)) catch _ {}
  }

  slept = if name == "stubborn" {
    sockets.receive_signals([:term], _ => tasks.sleep(10s))
  } else {
    tasks.sleep(if name == "slow" { 65s } else { 10s })
  }

  Work.end(name)
  if works and slept is :woke { 0 } else { 1 }
}

pub fn on_new_station(jobs: [Entry], scene: fn()) {
  scenarios.run(
    chores,
    autostart: false,
    files: [(boot_id_file, "boot"), (jobs_path, jobs_file(jobs))],
    other_programs: _ => shell(),
    scene,
  )
}

// The same, with the clock confirmed.
pub fn on_station(jobs: [Entry], scene: fn()) {
  on_new_station(jobs, () => {
    expect run_command("confirm 2027-03-01T09:00:00Z").exit_code == 0
    scene()
  })
}

pub fn reboot(clock_change: Duration) {
  power_loss()
  Work.boot(main_host().run_function(() => Process.read_clock(:since_boot)))
  move_clock(clock_change)
  write_file(boot_id_file, "re{read_file(boot_id_file) else panic("no boot id")}")
}

// Suspends the machine, for as long as its hardware clock says on waking.
pub fn suspend(length: Duration) {
  Work.sleep(length)
  move_clock(length)
}
