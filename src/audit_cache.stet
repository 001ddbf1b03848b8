// Keeps an audit between requests, so that each one only pays for the groups that are new. A cache
// has to be used in turns, since it mustn't change while it's catching up.
import cores
import ./audit { Audit }
import ./refusal { Refusal }
import ./values { Group }

pub port type AuditCache { audit: Frozen<Audit> }

pub fn AuditCache.new(shop_count: Size) -> AuditCache {
  AuditCache { audit: Frozen.of(Audit(shop_count)) }
}

pub fn AuditCache.get(self) -> Frozen<Audit> { @audit }

pub fn AuditCache.set(edit self, take audit: Frozen<Audit>) { @audit = audit }

pub fn AuditCache.group_count(self) -> Size { @audit.groups.size }

// Starts again from no groups, unless the cached ones are the first of these.
pub fn AuditCache.clear_unless_start_of(edit self, groups: [Group]) {
  if groups.first_items(@group_count()) != @audit.groups { self = AuditCache(@audit.shop_count) }
}

// Adds the groups that have been saved since, and returns the audit. That can be long work, so it's
// done on a helper thread.
pub fn catch_up(cache: port AuditCache, missing: [Group]) -> Frozen<Audit> {
  cached = cache.get()
  if missing.is_empty() { return cached }

  audit = cores.compute(() => {
    var extended: Audit = copy cached
    extended.admit_again(missing)
    Frozen.of(extended)
  }) else fail Refusal.try_later

  cache.set(audit)
  audit
}
