// Sample logs, for the other tests to share.
import ./absence { Entry, Window }
import ./audit_log { AuditLog }

pub fn at(seconds: Int) -> Moment { Moment.from_seconds(seconds) }

pub fn first_moment() -> Moment {
  Moment.checked_from_micros(-(1 << 59)) else panic("in range")
}

pub fn last_moment() -> Moment { Moment.checked_from_micros(1 << 59) else panic("in range") }

pub fn entry_at(seconds: Int) -> Entry {
  Entry { time: at(seconds), payload: "at {seconds}".into_bytes() }
}

pub fn log_of(stamps: [Int]) -> AuditLog {
  var log = AuditLog.new()
  for stamp in stamps { log.append(entry_at(stamp)) }
  log
}

pub fn window(opens: Int, closes: Int) -> Window { Window.new(at(opens), at(closes)) }
