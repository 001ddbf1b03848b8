// Checks a new subscription against all the groups that were ever granted. That can be long work,
// so it's done on a helper thread and outside the store's change, and reports go on meanwhile.
import cores
import semaphore
import server/rules
import ./audit { Audit }
import ./audit_cache { AuditCache }
import ./refusal { Refusal }
import ./state { database, State }
import ./turns
import ./values { Group, Kind, Name, Round }

// Subscribers take turns, since each new grant makes the other audits in progress useless.
pub shared port Turn = semaphore.Semaphore

// An audit of the oldest grants. Grants never change, so it can be behind, but never wrong.
pub shared port Cache = AuditCache

// Returns the first round that the subscription covers.
pub fn subscribe(analyst: Name, name: Name, shops: [Name], kind: Kind) -> Round {
  // What's saved is the subscription that was asked for.
  claim before State.subscribe(_, owner, label, audited, _, saved_kind) {
    owner == analyst
      and label == name
      and saved_kind == kind
      and State.group_of(names: shops) returned audited
  }

  group = database.state().group_of(shops)
  turns.run_in(Turn, () => {
    audit = audit_with(group)
    first_round = database.change(
      rules.no_caller(),
      (state, _) => state.subscribe(analyst, name, group, audit, kind),
    )
    Cache.set(audit)
    first_round
  })
}

fn audit_with(group: Group) -> Frozen<Audit> {
  missing = database.state().granted_groups(skipped: Cache.group_count())
  granted = audit_cache.catch_up(Cache, missing)
  if granted.groups.has(group) { return granted }

  (verdict, audit) = cores.compute(() => {
    var extended: Audit = copy granted
    verdict = extended.admit(group)
    (verdict, Frozen.of(extended))
  }) else fail Refusal.try_later

  match verdict {
    :admitted => audit
    :exposes(shop) => fail Refusal.exposes(database.state().shop_name(shop))
  }
}
