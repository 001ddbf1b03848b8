// Handles one connection. A write gets its reply only once it's on disk.
import error
import net
import server/listener
import server/rules
import server/slots
import ./feed { Feed }
import ./latest
import ./log
import ./protocol { Request }
import ./publishing
import ./refusal { Refusal }
import ./roster { Caller, Roster }
import ./state { database, State }
import ./subscribing
import ./values { max_name_size, max_shops }

const max_line_size = 256
const max_analyst_line_size = max_line_size + max_shops * (max_name_size + 1)  // to name every shop

// All members share the listener's room, so no one of them may take it all.
const connections_per_member = slots.Limit { name: "connections", max_per_key: 20 }

pub const options: listener.Options = listener.Options {
  request_read_timeout: 30s,
  shutdown_timeout: 4s,
}

pub fn handle_connection(edit connection: listener.Connection, roster: Roster) {
  connection.mark_idle()
  login = connection.read_line(max_line_size)
  token = protocol.parse_login(login) else return connection.send("ERR bad-request\n")
  match roster.sign_in(connection.socket, token) {
    :valid(caller) => serve_if_room(edit connection, caller) catch error.Error(failure) {
      log.store_failed(failure)
      connection.send("ERR down\n")
    }
    :invalid => connection.send("ERR bad-token\n")
    :try_later => connection.send("ERR try-later\n")
  }
}

fn serve_if_room(edit connection: listener.Connection, caller: Caller) {
  served = slots.try_run(connections_per_member, caller.name, () => serve(edit connection, caller))
  if served is none { connection.send("ERR try-later\n") }
}

fn serve(edit connection: listener.Connection, caller: Caller) {
  // A request's code sees its figure, or a tally's totals, so it logs nothing.
  claim never uses log.store_failed

  // Only an analyst is sent totals, and only their own.
  claim before State.first_bulletin_from(_, analyst, _) {
    caller.role is :analyst and analyst == caller.name
  }

  // The feed starts before the reply, so it has every round that's published after that.
  var feed = Feed(caller.name)
  connection.send("OK {caller.role.name} {caller.name}\n")

  // An analyst may only listen. TCP keepalive drops a dead one.
  if caller.role is :analyst { connection.idle_timeout = forever }

  loop {
    line = next_line(edit connection, caller, edit feed)

    // The client may be speaking another protocol, so its later lines mustn't run as requests.
    request = protocol.parse(line) else return connection.send("ERR bad-request\n")
    reply = respond(edit connection, caller, edit feed, request) catch Refusal(refusal) {
      refusal.reply()
    }

    connection.send("{reply}\n")
  }
}

fn next_line(edit connection: listener.Connection, caller: Caller, edit feed: Feed) -> List<u8> {
  if caller.role is :analyst {
    return feed.stream_until_line(edit connection, max_analyst_line_size)
  }

  connection.mark_idle()  // A shutdown doesn't wait for a connection that is between requests.
  connection.read_line(max_line_size)
}

fn respond(
  edit connection: listener.Connection,
  caller: Caller,
  edit feed: Feed,
  request: Request,
) -> Text {
  // A figure is only stored for the shop that sent it, and just as it was sent.
  claim before State.report(_, shop, round, cents) {
    caller.role is :shop and shop == caller.name and request == :report(round, cents)
  }

  claim before publishing.publish(round, allows_empty) {
    caller.role is :team and request == :publish(round, allows_empty)
  }

  claim before subscribing.subscribe(_, name, shops, kind) {
    request == :subscribe(kind, name, shops)
  }

  // An analyst only acts on, and is only sent, what's under their own name.
  claim before State.subscribe(_, analyst, _, _, _, _) {
    caller.role is :analyst and analyst == caller.name
  }

  claim before State.unsubscribe(_, analyst, name) {
    caller.role is :analyst and analyst == caller.name and request == :unsubscribe(name)
  }

  claim before State.subscription_names(_, analyst) {
    caller.role is :analyst and analyst == caller.name
  }

  claim before State.release_latest(_, analyst, name, _) {
    caller.role is :analyst and analyst == caller.name and request == :latest(name)
  }

  if not protocol.may_send(caller.role, request) { fail Refusal.forbidden }

  // These can take long, so earlier replies mustn't be held back for them.
  if request is :subscribe(_, _, _) | :unsubscribe(_) | :latest(_) | :publish(_, _) {
    connection.flush()
  }

  match request {
    :round => {
      state = database.state()
      "OK {state.round} {if state.is_closed { "closed" } else { "open" }}"
    }
    :report(round, cents) => {
      // allow(slow-guard): it looks up one shop's name in a table in memory, and doesn't scan it.
      database.change(rules.no_caller(), (state, _) => state.report(caller.name, round, cents))
      "OK"
    }
    :subscribe(kind, name, shops) => {
      first_round =
        one_at_a_time(caller, () => subscribing.subscribe(caller.name, name, shops, kind))
      "OK {first_round}"
    }
    :unsubscribe(name) => {
      one_at_a_time(caller, () => publishing.in_turn(() => {
        database.change(rules.no_caller(), (state, _) => state.unsubscribe(caller.name, name))
      }))

      feed.catch_up(edit connection)  // The subscription's last total comes before the reply.
      "OK"
    }
    :list => "OK {database.state().subscription_names(caller.name).join(" ")}".trim_end()
    :replay(from) => {
      feed.replay(edit connection, from)
      "OK"
    }
    :latest(name) => {
      found = one_at_a_time(caller, () => latest.look_up(caller.name, name))
      feed.catch_up(edit connection)  // A round that it waited for comes before the reply.
      protocol.format_line(found.round, name, found.outcome) + "OK"
    }
    :publish(round, allows_empty) => {
      publishing.publish(round, allows_empty)
      "OK"
    }
  }
}

// Lets an analyst stand in line for one turn at a time, however many connections they have.
fn one_at_a_time<T: Owned>(caller: Caller, work: fn() -> T fails Refusal | error.Error) -> T {
  slots.run_when_free(caller.name, () => 1, forever, () => work()) else fail Refusal.try_later
}

pub fn send_goodbye(socket: net.Conn, reason: listener.EndReason) {
  match reason {
    :full => _ = Net.write(socket, "ERR try-later\n")
    :too_long => _ = Net.write(socket, "ERR too-long\n")
    :draining | :idle | :stopped(_) | :closed | :aborted => {}
  }
}
