// Publishes a round in two changes. The first closes it to reports, so that the tally, which can be
// long work, sees the final figures. The second saves every total at once, and opens the next
// round. Nothing is sent to an analyst before that, so after a crash it's safe to start again.
import cores
import semaphore
import tasks
import server/rules
import ./refusal { Refusal }
import ./state { database }
import ./values { Round }

// A PUBLISH that's sent again waits for the first, and then has nothing left to tally.
pub shared port Turn = semaphore.Semaphore

pub fn publish(round: Round) {
  semaphore.with_permit(Turn, () => {
    sheet = database.change(rules.no_caller(), (state, _) => state.close(round))
    tallied = cores.compute(() => sheet.tally()) else fail Refusal.try_later
    database.change(rules.no_caller(), (state, _) => state.publish(tallied))
  }) catch tasks.CancelReason(_) {
    fail Refusal.try_later
  }
}
