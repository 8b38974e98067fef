// The log that the benchmark times, and that the server's test starts from.
import absence { Entry, Window }
import absence/audit_log { AuditLog }

// The entries are two seconds apart. Each stamp has microseconds, which is the longest in JSON.
pub fn long_log(size: Size) -> AuditLog {
  var log = AuditLog.new()
  for i in 0..size {
    log.append(Entry { time: Moment.from_seconds(2 * i) + 1us, payload: "event {i}".into_bytes() })
  }

  log
}

// An empty window, just before the entry at this index.
pub fn gap_before(index: Size) -> Window {
  moment = Moment.from_seconds(2 * index)
  Window.new(moment, moment) catch _ { panic("a single moment isn't reversed") }
}
