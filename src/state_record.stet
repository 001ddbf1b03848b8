// The record, which lists the shops in each sum that's been released of the kept round's figures.
// Publishing replaces it, LATEST adds to it, and resuming empties it.
part of state

// The shops in a sum that was released. Bulletins don't say, and the subscription may have ended.
data Sum { shops: Group }

spec fn is_on_record(sums: store.Table<Int, Sum>, shops: Group) -> Bool {
  any number: Int { sums.row(number)?.shops == shops }
}

spec fn State.has_on_record(self, pool: [Group]) -> Bool {
  every shops in pool { is_on_record(@earlier_sums, shops) }
}

pub fn State.recorded_sums(self) -> List<Group> {
  claim every shops: Group { result.has(shops) == is_on_record(@earlier_sums, shops) }

  @earlier_sums.all().values().map(sum => sum.shops)
}

fn replace_record(edit saved: store.Table<Int, Sum>, sums: [Group]) {
  claim saved.has_same_origin(old saved)
  claim every shops: Group { is_on_record(saved, shops) == sums.has(shops) }

  saved.clear()
  for done, shops in sums {
    invariant every number: Int { saved.row(number)?.shops == sums[..done].get(number) }

    saved.put(done, Sum { shops })
  }

  prove every number, shops in sums { saved.row(number)?.shops == shops }
}

// Adds a sum that was ruled safe together with all that's on record.
fn State.add_to_record(edit self, ruling: Ruling) {
  proved require ruling.is_safe and every shops: Group {
    ruling.groups.has(shops) == is_on_record(@earlier_sums, shops)
  }

  claim record_only_grows_safely(old self, self)

  @earlier_sums.insert(ruling.groups.size, Sum { shops: ruling.group })
  prove every pool: Pool {
    if @has_on_record(pool.sums) { keeps_secrets(pool.sums) }
  } by {
    secrecy.any_pool_keeps_secrets(ruling.groups + [ruling.group], pool.sums)
  }
}

// A sum that was withheld can't have gone on record since.
proof fn an_added_sum_was_safe(first: State, later: State, shops: Group) {
  require record_only_grows_safely(first, later)
  claim if is_on_record(later.earlier_sums, shops) and not is_on_record(first.earlier_sums, shops) {
    every pool: List<Group> {
      if first.has_on_record(pool) { keeps_secrets(pool + [shops]) }
    }
  }

  if is_on_record(first.earlier_sums, shops) or not is_on_record(later.earlier_sums, shops) {
    return
  }

  prove every pool: List<Group> {
    if first.has_on_record(pool) { keeps_secrets(pool + [shops]) }
  } by {
    grown = Pool { sums: pool + [shops] }
    prove later.has_on_record(grown.sums)
    prove keeps_secrets(grown.sums)
  }
}
