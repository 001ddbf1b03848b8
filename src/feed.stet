// Streams an analyst's totals to one connection. They're read from the store, so a slow client
// holds nobody up, needs no outbox and misses nothing.
import server/listener
import server/store
import ./protocol
import ./refusal { Refusal }
import ./state { database }
import ./values { Name, Round }

// `next_round` is the first round that hasn't been sent.
pub type Feed { analyst: Name, next_round: Round }

// Starts from the round that hasn't been published yet.
pub fn Feed.new(analyst: Name) -> Feed { Feed { analyst, next_round: database.state().round } }

// Sends each round as it's published, until the client sends a line, and returns that.
pub fn Feed.stream_until_line(
  edit self,
  edit connection: listener.Connection,
  max_size: Size,
) -> List<u8> {
  loop {
    @catch_up(edit connection)
    next_round = @next_round
    news = database.watch(state => state.round > next_round)
    connection.mark_idle()
    return connection.read_line_or(max_size, news.key, () => news.is_due()) else continue
  }
}

// Sends what the analyst was given from this round on. Nothing is tallied again, so a replay can't
// release anything new.
pub fn Feed.replay(edit self, edit connection: listener.Connection, from: Round) {
  if from > database.state().round { fail Refusal.not_open }
  @next_round = min(@next_round, from)
  @catch_up(edit connection)
}

// Sends the rounds that have been published since the last one that was sent.
pub fn Feed.catch_up(edit self, edit connection: listener.Connection) {
  while @next_round < database.state().round {
    (open_round, found) = store.read_state(
      database.state(),
      state => (state.round, state.first_bulletin_from(@analyst, @next_round)),
    )
    if found is some((round, bulletin)) {
      connection.send(protocol.format_bulletin(round, bulletin))
      @next_round = round + 1
    } else {
      @next_round = open_round
    }
  }
}
