// The state folder, which all callers share.
//
//     clock/anchor.json          the last trusted time
//
// Each subfolder is also the lock on what's in it. The kernel releases a lock however its holder
// ends, so none is ever stale, and none depends on the date.
import io
import json
import ./machine
import ./trust

// The clock's lock is only held for one save. A caller that's suspended with it mustn't hang every
// login.
const clock_lock_wait = 10s

pub data Store { folder: Path }

pub data WrongTime { clock: Moment }

pub fn Store.confirm_clock(self, stated: Moment) {
  _lock = @lock_clock()
  reading = machine.read()
  anchor = trust.confirm(reading, stated) else fail WrongTime { clock: reading.clock }
  io.save(@anchor_file(), json.encode(anchor))
}

fn Store.lock_clock(self) -> io.Lock {
  io.make_folders("{@folder}/clock")
  io.lock("{@folder}/clock/", clock_lock_wait)
}

fn Store.anchor_file(self) -> Path { "{@folder}/clock/anchor.json" }
