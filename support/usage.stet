// What this process has used so far.
import unix { Process }

// The time is the processor's, which is steadier than the clock's while other scripts run beside
// this one. The memory is in bytes.
pub data Usage { time: Duration, peak_memory: Int }

pub fn Usage.now() -> Usage {
  :ok(user, system, peak_memory) = Process.resource_usage() else panic("the usage can't be read")
  Usage { time: (user + system) * 1us, peak_memory }
}
