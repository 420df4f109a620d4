// Tells the time, on a machine whose date may be wrong or may be set while we run.
import io
import json { Json }
import time
import unix { Process }
import ./penalty { Uptime }

// One instant by each of the machine's clocks, so that a later run can tell how long ago it was.
pub data Stamp is Json { boot_id: Text, uptime: time.Milliseconds, date: Moment }

pub fn uptime() -> Uptime { 1us * (Process.read_clock(:since_boot) / 1000) }

pub fn boot_id() -> Text { io.read_text("/proc/sys/kernel/random/boot_id").trim() }

pub fn Stamp.now(boot: Str) -> Stamp {
  Stamp { boot_id: boot, uptime: uptime(), date: Clock.now() }
}

pub fn Stamp.since(self, earlier: Stamp) -> Duration {
  claim if @uptime >= 0s { result >= 0s }

  // Within one boot it's exact, whatever the date says.
  claim if @boot_id == earlier.boot_id and 0s <= earlier.uptime <= @uptime {
    earlier.uptime + result == @uptime
  }

  // Across a reboot it's the least that both the date and the time since the boot allow.
  claim if @boot_id != earlier.boot_id {
    by_date = @date - earlier.date
    result >= by_date and result >= @uptime and (result == by_date or result == @uptime)
  }

  if @boot_id == earlier.boot_id and @uptime >= earlier.uptime { return @uptime - earlier.uptime }

  // Only the date spans a reboot, but a router with no battery wakes up in the past. At least the
  // whole of this boot has gone by.
  max(@date - earlier.date, @uptime)
}
