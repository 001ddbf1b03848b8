// What the broker logs, none of which may depend on a shop's figure. package.stet lets no other
// module write to the log, and claims in main.stet and talk.stet say who may call these.
import error
import system
import ./values { Name, Round }

pub fn subscriptions_ended(name: Name, count: Int) {
  noun = if count == 1 { "subscription" } else { "subscriptions" }
  Log.line("ended {count} {noun} of {name}, who isn't listed as an analyst")
}

pub fn resumed(round: Round) { Log.line("resumed in round {round}") }

pub fn store_failed(failure: error.Error) { Log.line("the store failed: {failure}") }

// Passes each line on with N in place of any size. The store logs its journal's size, as when it
// recovers from a crash, and a larger figure is saved in more bytes.
pub data WithoutSizes {}

pub WithoutSizes is Log {
  forward is_enabled

  fn line(self, line: LogLine) {
    // Whether the store says these at all depends on the size.
    if line.starts_with("journal: the log is ") or line.starts_with("store: it's large") { return }

    words = line.words().list()
    hidden =
      List.filled_by(words.size, i => if starts_with_size(words[i..]) { "N" } else { words[i] })
    if hidden == words { Log.line(line) } else { Log.line("{hidden.join(" ")}") }
  }

  fn record(self, record: system.LogRecord) { @line("{record}") }
}

// Whether the first word is a number with a unit after it, as in "12 MB" or "12 valid bytes".
fn starts_with_size(words: [Str]) -> Bool {
  words[0].to_float() is not none and words.first_items(3).any(word => {
    word.starts_with("byte") or word.trim_chars(ascii_set(",.")).ends_with("B")
  })
}
