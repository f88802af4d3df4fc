// The state folder, which all callers share.
//
//     clock/anchor.json          the last trusted time
//     clock/refused              there from a refused confirmation until one succeeds
//     clock/turn                 the latest turn that any caller has taken (see turns.stet)
//     jobs/NAME/progress.json    how far the job has got
//     jobs/NAME/output.log       the end of what its latest command printed
//     jobs/NAME/work/            where its commands start
//
// clock/ and jobs/NAME/ are also the locks on what's in them. The kernel releases a lock however
// its holder ends, so none is ever stale, and none depends on the date.
import io
import json { Json }
import ./jobs { Name, Records }
import ./machine
import ./progress { Progress }
import ./trust { Allowance, Anchor, Finding }

// The clock's lock is only held for one save. A caller that's suspended with it mustn't hang every
// login.
const clock_lock_wait = 10s

const max_log_bytes = 1_048_576

pub data Store { folder: Path }

pub data Damaged { file: Text, reason: json.Error }

pub Damaged is Shown {
  fn text(self) -> LogLine { "{@file} is damaged: {@reason}" }
}

// The verdict is saved before anyone acts on it, so that a reboot can't hide a jump.
pub fn Store.check_clock(self, allowance: Allowance) -> Finding {
  // The record and the machine are read under the same lock that the record is saved under.
  claim Store.lock_clock.calls.size <= 1
  claim before machine.read() { Store.lock_clock returned _ }

  // It judges the saved record by what the machine says, and saves the record that results.
  claim if succeeds and result.judgment is some(given) {
    last ClockLock.load returned some(found)
      and last machine.read returned reading
      and last ClockLock.save(_, saved) returned _
      and (saved, given) == trust.judged(found, reading, allowance)
  }

  claim if succeeds and result.judgment is none { last ClockLock.load returned none }

  // Every check looks for a refusal afresh, and one that can't look doesn't answer.
  claim if succeeds { last io.exists returned result.is_disputed }

  held = @lock_clock()
  var anchor = held.load() else return Finding { judgment: none, is_disputed: held.has_refusal() }
  judgment = anchor.judge(machine.read(), allowance)
  held.save(anchor)
  Finding { judgment, is_disputed: held.has_refusal() }
}

// The sole right to read and change what's in clock/, until it's dropped.
pub type ClockLock { anchor_file: Path, refusal_file: Path, turn_file: Path, lock: io.Lock }

pub fn Store.lock_clock(self) -> ClockLock {
  claim before io.lock(shared: is_shared) { not is_shared }

  folder: Path = "{@folder}/clock"
  io.make_folders(folder)
  lock = io.lock("{folder}/", clock_lock_wait)
  ClockLock {
    anchor_file: "{folder}/anchor.json",
    refusal_file: "{folder}/refused",
    turn_file: "{folder}/turn",
    lock,
  }
}

// A refusal is an empty file, so that it can be saved on a full disk, and whether or not there's an
// anchor that can be read.
pub fn ClockLock.save_refusal(self) { _ = io.open_to_write(@refusal_file) }
fn ClockLock.has_refusal(self) -> Bool { io.exists(@refusal_file) }
pub fn ClockLock.remove_refusal(self) { io.remove(@refusal_file) }

fn ClockLock.load(self) -> Anchor? { load<Anchor>(@anchor_file) }

pub fn ClockLock.save(self, anchor: Anchor) {
  claim if succeeds { is_saved(anchor) }

  io.save(@anchor_file, json.encode(anchor))
}

// A power cut may damage the file, which loses nothing that the jobs' progress doesn't have.
pub fn ClockLock.load_turn(self) -> Size {
  (load<Size>(@turn_file) catch Damaged(_) { none }) else 0
}

pub fn ClockLock.save_turn(self, turn: Size) {
  io.save(@turn_file, json.encode(turn), durable: false)
}

// Another caller may change this at any time, unless you hold the job's Claim.
pub fn Store.progress_of(self, job: Str) -> Progress {
  // A job starts afresh only if its file is missing, and not if it's damaged or can't be read.
  claim if succeeds {
    (last io.read returned contents and json.decode_strict<Progress>(contents) == result)
      or (any io.read(_, _) failed problem { problem.reason is :missing }
        and result.done_until is none)
  }

  load<Progress>("{@job_folder(job)}/progress.json") else Progress.new()
}

// Leaves out a job whose progress is damaged or can't be read. That's its own failure, and not one
// of the jobs that wait for it.
pub fn Store.readable_progress(self, names: [Name]) -> Records {
  claim every job, record in result {
    any Store.progress_of(_, name) returned saved { name == job and saved == record }
  }

  var records = Records()
  for name in names {
    record = @progress_of(name) catch _ { continue }
    records[name] = record
  }

  records
}

// Another caller's save can be read a moment before it's safe from a power cut. This makes safe
// whatever has been read so far.
pub fn Store.sync_progress(self, job: Str) { io.sync(@job_folder(job)) }

// The sole right to work on a job, until it's dropped.
pub type Claim { folder: Path, pub readonly lock: io.Lock }

// Returns none if another caller is working on the job.
pub fn Store.try_claim(self, job: Str) -> Claim? {
  claim before io.lock(shared: is_shared) { not is_shared }

  folder = @job_folder(job)
  io.make_folders("{folder}/work")
  lock = io.lock("{folder}/", 0s) catch io.Error { reason: :busy, .. } { return none }
  Claim { folder, lock }
}

pub fn Claim.save(self, record: Progress) {
  claim if succeeds { is_saved(record) }

  io.save("{@folder}/progress.json", json.encode(record))
}

// Keeps only the end of the log. It works in place, since the log may have filled the disk.
pub fn Claim.cut_log(self) {
  found = io.stat(@log_file()) else return
  if found.size <= max_log_bytes { return }

  log = io.open_to_write(@log_file(), create: false)
  end = log.read_exact(found.size - max_log_bytes, max_log_bytes) else fail log.error(:changed)
  log.write_at(0, end) catch io.Error { reason: :full, .. } {
    // Even overwriting takes room, if the file has holes or the disk copies on write.
    log.resize(0)
    log.write_at(0, end)
  }

  log.resize(max_log_bytes)
  log.sync()
}

pub fn Claim.log_file(self) -> Path { "{@folder}/output.log" }
pub fn Claim.work_folder(self) -> Path { "{@folder}/work" }

fn Store.job_folder(self, job: Str) -> Path { "{@folder}/jobs/{job}" }

// The latest save wrote this value, and will outlast a power cut.
spec fn is_saved<T: Json>(value: T) -> Bool {
  last io.save(_, contents, is_durable) returned _ and is_durable and json.spells(contents, value)
}

// A damaged file mustn't pass for a missing one, or its job would start over. `decode_saved`
// wouldn't do, since it takes a number for a time.
fn load<T: Json + Owned>(file: Path) -> T? {
  contents = io.read(file) catch io.Error { reason: :missing, .. } { return none }
  json.decode_strict<T>(contents) catch reason { fail Damaged { file: file.display(), reason } }
}
