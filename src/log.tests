fn passed_on(line: LogLine) -> List<Text> {
  earlier = Log.line.calls.size
  with Log = WithoutSizes {} { Log.line(line) }
  Log.line.calls[earlier..].map(call => call.args.s.unquoted())
}

test "a size is left out of a line, whatever its unit" {
  expect passed_on("state.1 has 1 byte, 12 bytes or 12 valid bytes")
    == ["state.1 has N byte, N bytes or N valid bytes"]
  expect passed_on("state.1 has 12 KB or 1.5 MB, 12 MiB or 12 GB.")
    == ["state.1 has N KB or N MB, N MiB or N GB."]
}

// The store only says these once it's large, so even an N would tell something.
test "the lines that only say that the store is large are dropped" {
  expect passed_on("store: it's large, so it will be compacted later instead of at startup") == []
  expect passed_on("journal: the log is 1 MB, and was 1 MB after its last rewrite") == []
}

test "other lines are passed on as they are" {
  expect passed_on("ended 2 subscriptions of byte-lab") == ["ended 2 subscriptions of byte-lab"]
}
