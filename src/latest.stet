// Answers LATEST. A sum that hasn't been released before is audited first. That can be long work,
// so it's done on a helper thread, and it doesn't keep a round from being published.
import cores
import semaphore
import tasks
import server/rules
import ./audit { Audit, Ruling }
import ./publishing
import ./refusal { Refusal }
import ./state { database, Latest }
import ./values { Name }

// Audits take turns, since each sum that goes on record makes the others in progress useless.
pub shared port Turn = semaphore.Semaphore

// Returns the subscription's line for the last published round, once its sum is on record.
pub fn look_up(analyst: Name, name: Name) -> Latest {
  if release(analyst, name, none) is some(line) { return line }

  semaphore.with_permit(Turn, () => {
    // This only repeats if a round is published during the audit.
    loop {
      return release(analyst, name, ruling_on(analyst, name)) else continue
    }
  }) catch tasks.CancelReason(_) {
    fail Refusal.try_later
  }
}

fn release(analyst: Name, name: Name, ruling: Ruling?) -> Latest? {
  publishing.in_turn(() => {
    database.change(rules.no_caller(), (state, _) => state.release_latest(analyst, name, ruling))
  })
}

fn ruling_on(analyst: Name, name: Name) -> Ruling {
  shops = database.state().latest_shops(analyst, name)
  record = database.state().recorded_sums()
  shop_count = database.state().shop_count()
  cores.compute(() => {
    var audit = Audit(shop_count)
    audit.admit_again(record)
    audit.rule_on(shops)
  }) else fail Refusal.try_later
}
