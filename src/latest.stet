// Answers LATEST. A sum that hasn't been released before is audited first. That can be long work,
// so it's done on a helper thread, and it doesn't keep a round from being published.
import cores
import semaphore
import server/rules
import ./audit { Ruling }
import ./audit_cache { AuditCache }
import ./publishing
import ./refusal { Refusal }
import ./state { database, Latest }
import ./turns
import ./values { Name }

// Audits take turns, since each sum that goes on record makes the others in progress useless.
pub shared port Turn = semaphore.Semaphore

// An audit of the record as it last was. It may be behind, or of a round that's no longer kept.
pub shared port Cache = AuditCache

// Returns the subscription's line for the last published round, once its sum is on record.
pub fn look_up(analyst: Name, name: Name) -> Latest {
  if release(analyst, name, none) is some(line) { return line }

  turns.run_in(Turn, () => {
    // This only repeats if a round is published during the audit.
    loop {
      return release(analyst, name, ruling_on(analyst, name)) else continue
    }
  })
}

fn release(analyst: Name, name: Name, ruling: Ruling?) -> Latest? {
  publishing.in_turn(() => {
    database.change(rules.no_caller(), (state, _) => state.release_latest(analyst, name, ruling))
  })
}

fn ruling_on(analyst: Name, name: Name) -> Ruling {
  shops = database.state().latest_shops(analyst, name)
  record = database.state().recorded_sums()
  Cache.clear_unless_start_of(record)
  audit = audit_cache.catch_up(Cache, record[Cache.group_count()..])
  cores.compute(() => audit.rule_on(shops)) else fail Refusal.try_later
}
