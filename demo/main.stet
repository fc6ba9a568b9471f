// Looks through two months of a made-up error log for the faults that never go away. It runs twice:
// with room for every sample, and with room for about a tenth of them.
import quiet { Report, Settings, Tracker }
import xxh

fn hash_error(error: Str) -> u64 { xxh.xxh64(error) }

fn log_day(edit tracker: Tracker<Text>, day: Int) {
  tracker.observe("backup: disk is nearly full", day)
  if day % 7 < 5 { tracker.observe("payroll: certificate expires soon", day) }
  if day % 3 == 0 { tracker.observe("search: index is stale", day) }

  // This is by far the most frequent error, but it's gone in two days.
  if day is 45..=46 {
    for _ in 0..20_000 { tracker.observe("database: connection refused", day) }
  }

  for request in 0..500 { tracker.observe("request {day}-{request} timed out", day) }
}

fn print_report(report: Report<Text>) {
  Console.print("  at least  estimate  longest absence  error")
  for finding in report.findings {
    guaranteed = "{finding.guaranteed}".pad_start(8)
    estimate = finding.estimated_total().to_fixed(0).pad_start(8)
    absence = "{finding.longest_absence}".pad_start(15)
    Console.print("  {guaranteed}  {estimate}  {absence}  {finding.key}")
  }

  if report.is_rate_lowered {
    Console.print("  Memory forced the sampling rate down. The chance of detecting an error on")
    for days in [30, 10, 2] {
      Console.print("    {days} days is {(100.0 * report.chance_of_detection(days)).to_fixed(0)}%")
    }
  }
}

fn main() {
  for capacity in [25_000, 2_000] {
    var tracker = Tracker<Text>.new(hash_error, Settings { window: 30, capacity })
    for day in 1..=60 { log_day(edit tracker, day) }
    Console.print("The last 30 days, with room for {capacity.with_commas()} samples:")
    print_report(tracker.report(4))
  }
}
