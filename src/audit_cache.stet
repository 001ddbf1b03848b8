// Keeps an audit between requests, so that each one only pays for the groups that are new.
import ./audit { Audit }

pub type AuditCache { audit: Frozen<Audit> }

pub fn AuditCache.new(shop_count: Size) -> AuditCache {
  AuditCache { audit: Frozen.of(Audit(shop_count)) }
}

pub fn AuditCache.get(self) -> Frozen<Audit> { @audit }

pub fn AuditCache.set(edit self, take audit: Frozen<Audit>) { @audit = audit }
