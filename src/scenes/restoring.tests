// Restoring a backup, and --resume-at.
import server/scenarios { checkpoint }
import ./steps {
  arguments, ask_afresh, copy_data, crash_while_publishing, journal_before_latest, log_in, publish,
  put_back, report_all, report_from, run_round, send, start_broker, with_broker,
}

with scenarios

test "a restored round that was published since isn't published again, and later ones go on" {
  with_broker(() => {
    log_in("ann")
    expect send("ann", "SUBSCRIBE t a b c") == "OK 1"
    expect send("ann", "MATCH m a b c") == "OK 1"
    report_from(1, "a b")
    backup = copy_data()
    report_from(1, "c d e f")
    expect publish(1) == "MATCHED 1 m 0 0 0\nTOTAL 1 t 321 3\nEND 1\n"

    put_back(backup)
    start_broker("--resume-at 2")
    log_in("ann")
    expect ask_afresh("tess", "PUBLISH 1") == "ERR published"
    expect ask_afresh("tess", "ROUND") == "OK 2 open"
    expect ask_afresh("c", "REPORT 1 300") == "ERR closed"
    expect send("ann", "LIST") == "OK m t"
    expect send("ann", "REPLAY 1") == "OK"
    expect send("ann", "LATEST t") == "ERR no-figures"
    expect run_round(2) == "MATCHED 2 m 0 0 0\nTOTAL 2 t 642 3\nEND 2\n"

    // Leaving the option on is harmless.
    report_from(3, "a")
    start_broker("--resume-at 2")
    log_in("ann")
    expect send("ann", "LATEST t") == "TOTAL 2 t 642 3\nOK"
    report_from(3, "b c d e f")
    expect publish(3) == "MATCHED 3 m 963 642 3\nTOTAL 3 t 963 3\nEND 3\n"
  })
}

test "a restored broker gives no more sums of the round that it had kept" {
  with_broker(() => {
    log_in("ann")
    _ = run_round(1)
    report_from(2, "a")
    backup = copy_data()
    expect send("ann", "SUBSCRIBE t a b c") == "OK 2"
    expect send("ann", "LATEST t") == "TOTAL 1 t 321 3\nOK"

    put_back(backup)
    start_broker("--resume-at 2")
    log_in("ann")
    expect send("ann", "SUBSCRIBE u a b") == "OK 2"
    expect send("ann", "LATEST u") == "ERR no-figures"
    scenarios.kill()
    start_broker()
    log_in("ann")
    expect send("ann", "LATEST u") == "ERR no-figures"
    report_from(2, "b")
    expect publish(2) == "TOTAL 2 u 42 2\nEND 2\n"
  })
}

test "resuming skips a round that was left closed, and keeps the grants and the released totals" {
  with_broker(() => {
    log_in("ann")
    expect send("ann", "SUBSCRIBE t a b c") == "OK 1"
    _ = run_round(1)
    report_all(2)
    crash_while_publishing(2)
    for value in ["0", "x", "-1", "+1", "2.5", "''", "99999999999999999999"] {
      expect scenarios.run_command("{arguments} --resume-at {value}").exit_code == 2
    }

    since = checkpoint()
    start_broker("--resume-at 5")
    log_in("ann")
    expect since.was_logged("resumed in round 5")
    expect ask_afresh("tess", "ROUND") == "OK 5 open"
    expect ask_afresh("tess", "PUBLISH 2") == "ERR published"
    expect ask_afresh("tess", "PUBLISH 5") == "ERR no-reports"
    expect send("ann", "REPLAY 1") == "TOTAL 1 t 321 3\nEND 1\nOK"
    expect send("ann", "SUBSCRIBE u a b") == "ERR exposes c"
  })
}

test "data from before --resume-at can be resumed" {
  with_broker(journal: journal_before_latest, () => {
    start_broker("--resume-at 2")
    log_in("bob")
    expect send("bob", "LATEST all") == "ERR no-figures"
    expect send("bob", "REPLAY 1") == "TOTAL 1 all 654321 6\nEND 1\nOK"
  })
}

test "a figure that resuming drops is erased from the disk within a day" {
  with_broker(() => {
    expect ask_afresh("a", "REPORT 1 {0x4B_43_49_55_51}") == "OK"  // the bytes of "QUICK"
    if each(false, true) { expect ask_afresh("tess", "PUBLISH 1") == "OK" }
    expect scenarios.count_files_containing("QUICK") > 0

    start_broker("--resume-at 2")
    scenarios.wait(24h, jumps: 10)
    expect scenarios.count_files_containing("QUICK") == 0
  })
}
