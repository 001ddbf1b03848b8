fn passed_on(line: LogLine) -> List<Text> {
  earlier = Log.line.calls.size
  with Log = WithoutSizes {} { Log.line(line) }
  Log.line.calls[earlier..].map(call => call.args.s.unquoted())
}

test "a size is left out of a line, whatever its unit" {
  unit = each("byte", "bytes", "valid bytes", "KB", "MB,", "GB.", "MiB")
  var line: LogLine = "state.1 has 12"
  for word in unit.words() { line.add(" {word}") }
  expect passed_on(line).map(it => it.replace(`"`, "")) == ["state.1 has N {unit}"]
}

// The store only says this once its journal is large, so even an N would tell something.
test "the line that only gives the journal's size is dropped" {
  expect passed_on("journal: the log is 1 MB, and was 1 MB after its last rewrite") == []
}

test "other lines are passed on as they are" {
  expect passed_on("ended 2 subscriptions of byte-lab") == ["ended 2 subscriptions of byte-lab"]
}
