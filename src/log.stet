// What the broker logs, none of which may depend on a shop's figure.
import system

// Passes each line on without any count of bytes. The store gives its journal's size when it
// recovers from a crash, and a larger figure is saved in more bytes.
pub data WithoutSizes {}

pub WithoutSizes is Log {
  forward is_enabled

  fn line(self, line: LogLine) {
    if not line.contains(" byte") { return Log.line(line) }
    words = line.words().map(word => if word.to_int() is none { word } else { "N" })
    Log.line("{words.join(" ")}")
  }

  fn record(self, record: system.LogRecord) { @line("{record}") }
}
