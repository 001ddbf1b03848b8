// Publishes a round in two changes. The first closes it to reports, so that the tally, which can be
// long work, sees the final figures. The second saves every total at once, and opens the next
// round. Nothing is sent to an analyst before that, so after a crash it's safe to start again.
import cores
import error
import semaphore
import server/rules
import ./refusal { Refusal }
import ./state { database, State }
import ./turns
import ./values { Round }

// Held from a round's closing until its totals are saved.
pub shared port Turn = semaphore.Semaphore

// A PUBLISH that's sent again waits for the first, and then has nothing left to tally.
pub fn publish(round: Round, allows_empty: Bool) {
  claim before State.close(_, closed, may_be_empty) {
    closed == round and may_be_empty == allows_empty
  }

  in_turn(() => {
    sheet = database.change(rules.no_caller(), (state, _) => state.close(round, allows_empty))
    tallied = cores.compute(() => sheet.tally()) else fail Refusal.try_later
    database.change(rules.no_caller(), (state, _) => state.publish(tallied))
  })
}

// Runs `work` once no round is being published, and lets none be until it's done.
pub fn in_turn<T: Owned>(work: fn() -> T fails Refusal | error.Error) -> T {
  turns.run_in(Turn, work)
}
