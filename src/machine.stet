// Asks Linux about this boot and its clocks.
import io
import unix
import ./trust { Reading }

pub fn read() -> Reading {
  claim before Process.read_clock(which) { which is :since_boot }
  claim if succeeds {
    last Process.read_clock returned nanoseconds
      and result.uptime.micros() == nanoseconds / 1000
      and last Clock.monotonic_micros returned microseconds
      and result.awake.micros() == microseconds
      and last Clock.now returned result.clock
  }

  boot_id = io.read_text("/proc/sys/kernel/random/boot_id")

  // Both count from the boot, but the monotonic clock stops while the machine sleeps.
  awake = 1us * Clock.monotonic_micros()
  uptime = 1us * (Process.read_clock(:since_boot) / 1000)
  Reading { boot_id: boot_id.trim(), uptime, awake, clock: Clock.now() }
}
