// The saved data, and the changes that can be made to it. A change runs on a draft, which is
// discarded if the change is refused.
import server/saved_state
import server/store
import ./refusal { Refusal }
import ./values { Cents, Name, Round }

data Report { cents: Cents }

pub type State {
  pub readonly round: Round = 1,  // The first round that hasn't been published.
  reports: store.Table<Name, Report> = store.Table(),  // Each shop's figure for that round.
}

pub State is store.Tables

pub const database = saved_state.Database<State>.new()

pub State is saved_state.Stored {
  fn rules(_before: State, _after: State, edit _tx: saved_state.Tx) {}
}

// A second report for the same round replaces the first.
pub fn State.report(edit self, shop: Name, round: Round, cents: Cents) {
  if round > @round { fail Refusal.not_open }
  if round < @round { fail Refusal.closed }
  @reports.put(shop, Report { cents })
}
