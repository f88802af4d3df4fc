// Where chores keeps its files on the simulated station. These don't come from store.stet, so that
// tests fail if it moves one.

pub const jobs_path = "/etc/chores.json"

pub const clock_lock = "/var/lib/chores/clock/"
pub const anchor_file = "/var/lib/chores/clock/anchor.json"
pub const refusal_file = "/var/lib/chores/clock/refused"
pub const turn_file = "/var/lib/chores/clock/turn"

pub fn progress_file(job: Str) -> Text { "{job_folder(job)}/progress.json" }
pub fn log_file(job: Str) -> Text { "{job_folder(job)}/output.log" }
pub fn work_folder(job: Str) -> Text { "{job_folder(job)}/work" }

fn job_folder(job: Str) -> Text { "/var/lib/chores/jobs/{job}" }
