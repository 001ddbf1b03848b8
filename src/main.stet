// totals --listen HOST:PORT --tokens FILE --data DIR [--resume-at ROUND]
//
// A broker that streams price totals over groups of shops, and keeps each shop's figure secret.
// README.md describes the protocol.
import cli
import net
import semaphore
import system
import tasks
import server/config
import server/listener
import server/rules
import server/saved_state
import server/saved_state_disk
import ./audit
import ./audit_cache { AuditCache }
import ./latest
import ./log
import ./protocol
import ./publishing
import ./reports
import ./roster { Roster }
import ./state { CannotEnroll, database }
import ./subscribing
import ./talk
import ./values { max_shops, Name, Round }

data Options {
  listen: net.Address,  // where clients connect
  tokens: cli.File,     // lines of NAME ROLE TOKEN, where 1 is a shop, 2 an analyst and 3 the team
  data: cli.File,       // the folder for the broker's data
  resume_at: Text?,     // after restoring a backup, the first round that was never published
}

Options is cli.Cli { resume_at as "--resume-at ROUND" }

// It's read as a request's round is, so that "+1" can't pass for round 1 and skip nothing.
fn Options.resumed_round(self) -> Round? {
  word = try @resume_at
  round =
    protocol.parse_round(word) else fail cli.invalid("totals", "--resume-at has to be a round")
  round
}

// Brings the saved data into line with --resume-at and the tokens file. It's one change, so a start
// that's refused changes nothing.
fn prepare_data(members: Roster, resume_at: Round?) {
  claim if succeeds and resume_at is not none { state.State.resume_at returned _ }
  claim before state.State.resume_at(_, round) { resume_at == round }
  claim before state.State.enroll(_, listed) {
    any Roster.names_with(_, role) returned names { role is :shop and listed == names }
  }

  claim if succeeds { state.State.end_subscriptions_except returned _ }
  claim before state.State.end_subscriptions_except(_, kept) {
    any Roster.names_with(_, role) returned names {
      role is :analyst and every name: Name { kept.has(name) == names.has(name) }
    }
  }

  shops = members.names_with(:shop)
  analysts = Set.of(members.names_with(:analyst))
  ended = database.change(rules.no_caller(), (state, _) => {
    if resume_at is some(round) { state.resume_at(round) }
    state.enroll(shops)
    state.end_subscriptions_except(analysts)
  }) catch CannotEnroll(reason) {
    fail config.exit_error(2, match reason {
      :too_many_shops => "there's only room for {max_shops} shops, including former ones"
      :possible_renaming(former, new) =>
        "can't enroll {new} while former shop {former} has a figure in the open round"
    })
  }

  if resume_at is not none { log.resumed(database.state().round) }
  for name, count in ended { log.subscriptions_ended(name, count) }
}

fn run_broker(address: net.Address, members: Roster, resume_at: Round?) {
  // Nobody is served until the broker has resumed, and former analysts' subscriptions have ended.
  claim before run_listener(_, _) { prepare_data(_, resume_at) returned _ }

  prepare_data(members, resume_at)
  shop_count = database.state().shop_count()
  with subscribing.Turn = semaphore.Semaphore.new(1), subscribing.Cache = AuditCache(shop_count) {
    with latest.Turn = semaphore.Semaphore.new(1), latest.Cache = AuditCache(shop_count) {
      with publishing.Turn = semaphore.Semaphore.new(1) { run_listener(address, members) }
    }
  }
}

fn run_listener(address: net.Address, members: Roster) {
  has_listened = listener.serve(
    address.host,
    address.port,
    talk.options,
    port => Console.line("listening on {address.line_with_port(port)}"),
    connection => talk.handle_connection(edit connection, members),
    talk.send_goodbye,
  )
  if not has_listened { tasks.quit(1) }
}

// The exit code is 2 for a bad option, 3 if the data is in use, 4 if it's damaged, and 1 for any
// other failure.
fn main() {
  system.private_file_modes()  // so that this machine's other users can't read the shops' figures
  options = cli.read<Options>("totals")
  resume_at = options.resumed_round()
  members = roster.load(options.tokens.path())

  // All of a round's totals are saved in one change, however many analysts there are.
  settings = saved_state.Options { max_change_bytes: system.no_limit }
  with Log = log.WithoutSizes {} {
    with saved_state.Store = saved_state_disk.open_in(database, options.data.path(), settings) {
      database.upkeep().run(() => run_broker(options.listen, members, resume_at))
    }
  }
}

// ## Who may read a figure
//
// The claims from here on cover the whole program, which they can only do from this file.

// Figures are only ever read to tally a round that has closed, or for a sum that's on record.
claim never uses reports.tally_reports except [state.Sheet.tally]
claim never uses reports.match_reports except [state.Sheet.tally]
claim never uses state.Sheet.tally except [publishing.publish]
claim never uses reports.add_up_reports except [state.State.release_latest]

// They're only compared to check that a closed round's figures have held still.
claim never uses reports.have_same_figures except [state.State.is_current]
claim never uses state.State.is_current except [state.State.publish]
claim never uses reports.Reports.have_stayed except [state.State.rules]

// Nor can code make up a report, to have it tallied with a shop's and so find the figure.
claim never uses reports.Reports.put except [state.State.report]
claim never uses reports.Reports.replace_with except [state.State.publish]

// ## What only a request may do

// These have no other callers, so the claims in talk.stet about who may do what cover them all.
claim never uses state.State.report except [talk.respond]
claim never uses state.State.subscribe except [talk.respond]
claim never uses state.State.unsubscribe except [talk.respond]
claim never uses state.State.subscription_names except [talk.respond]
claim never uses latest.release except [talk.respond]
claim never uses publishing.publish except [talk.respond]
claim never uses state.State.close except [publishing.publish]
claim never uses state.State.publish except [publishing.publish]
claim never uses state.State.first_bulletin_from except [talk.serve]

// `latest.release` calls this in a change. On a copy of the state, its sum wouldn't stay on record.
claim never uses state.State.release_latest except [latest.release]

// ## What has to wait for its turn

// Long work takes turns, so repeating a request can't multiply the memory or threads in use.
claim before audit.Audit.admit(_, _) inside semaphore.with_permit { true }

// Nobody leaves during a tally, which may be withholding another total for the sake of theirs.
claim before state.State.unsubscribe(_, _, _) inside publishing.in_turn { true }

// Nor does the record grow during one, since its matched lines wouldn't be audited against that.
claim before state.State.release_latest(_, _, _, _) inside publishing.in_turn { true }

// ## What only a start may do

// Only a start ends subscriptions that their analyst didn't ask to end.
claim never uses state.State.end_subscriptions_except except [prepare_data]

// Only a start enrolls shops, and it gives the whole list of them.
claim never uses state.State.enroll except [prepare_data]

// Only a start skips rounds, or drops figures before their time.
claim never uses state.State.resume_at except [prepare_data]

// ## Who may log

// Each of the broker's own lines is logged from one place.
claim never uses log.subscriptions_ended except [prepare_data]
claim never uses log.resumed except [prepare_data]
claim never uses log.store_failed except [talk.handle_connection]
