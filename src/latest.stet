// Answers LATEST. A sum that hasn't been released before is audited first. That can be long work,
// so it's done on a helper thread, and it doesn't keep a round from being published.
import cores
import semaphore
import tasks
import server/rules
import ./audit { Audit, Ruling }
import ./audit_cache { AuditCache }
import ./publishing
import ./refusal { Refusal }
import ./state { database, Latest }
import ./values { Name }

// Audits take turns, since each sum that goes on record makes the others in progress useless.
pub shared port Turn = semaphore.Semaphore

// An audit of the record as it last was. It may be behind, or of a round that's no longer kept.
pub shared port Cache = AuditCache { get, set }

// Returns the subscription's line for the last published round, once its sum is on record.
pub fn look_up(analyst: Name, name: Name) -> Latest {
  if release(analyst, name, none) is some(line) { return line }

  semaphore.with_permit(Turn, () => {
    // This only repeats if a round is published during the audit.
    loop {
      return release(analyst, name, ruling_on(analyst, name)) else continue
    }
  }) catch tasks.CancelReason(_) {
    fail Refusal.try_later
  }
}

fn release(analyst: Name, name: Name, ruling: Ruling?) -> Latest? {
  publishing.in_turn(() => {
    database.change(rules.no_caller(), (state, _) => state.release_latest(analyst, name, ruling))
  })
}

fn ruling_on(analyst: Name, name: Name) -> Ruling {
  shops = database.state().latest_shops(analyst, name)
  audit = audit_of_record()
  cores.compute(() => audit.rule_on(shops)) else fail Refusal.try_later
}

// Brings the cache up to date, which after a start or a new round means going through every sum.
fn audit_of_record() -> Frozen<Audit> {
  record = database.state().recorded_sums()
  cached = Cache.get()
  audit = cores.compute(() => {
    is_usable = record.first_items(cached.groups.size) == cached.groups
    var extended: Audit = if is_usable { copy cached } else { Audit(cached.shop_count) }
    extended.admit_again(record[extended.groups.size..])
    Frozen.of(extended)
  }) else fail Refusal.try_later

  Cache.set(audit)
  audit
}
