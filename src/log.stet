// What the broker logs, none of which may depend on a shop's figure. package.stet lets no other
// module write to the log, and main.stet says who may call these.
import error
import system
import ./values { Name }

pub fn subscriptions_ended(name: Name, count: Int) {
  noun = if count == 1 { "subscription" } else { "subscriptions" }
  Log.line("ended {count} {noun} of {name}, who isn't listed as an analyst")
}

pub fn store_failed(failure: error.Error) { Log.line("the store failed: {failure}") }

// Passes each line on without any count of bytes. The store gives its journal's size when it
// recovers from a crash, and a larger figure is saved in more bytes.
pub data WithoutSizes {}

pub WithoutSizes is Log {
  forward is_enabled

  fn line(self, line: LogLine) {
    if not line.contains(" byte") { return Log.line(line) }
    words = line.words().map(word => if word.to_int() is none { word } else { "N" })
    Log.line("{words.join(" ")}")
  }

  fn record(self, record: system.LogRecord) { @line("{record}") }
}
