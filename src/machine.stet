// Asks Linux about this boot and its clocks.
import io
import unix
import ./trust { Reading }

pub fn read() -> Reading {
  claim before Process.read_clock(which) { which is :since_boot }
  claim if succeeds {
    last Process.read_clock returned nanoseconds
      and result.uptime.micros() == nanoseconds / 1000
      and last Clock.now returned result.clock
  }

  boot_id = io.read_text("/proc/sys/kernel/random/boot_id")

  // Unlike the monotonic clock, this one runs during a suspend, so waking isn't taken for a jump.
  uptime = 1us * (Process.read_clock(:since_boot) / 1000)
  Reading { boot_id: boot_id.trim(), uptime, clock: Clock.now() }
}
