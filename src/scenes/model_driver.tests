// Takes the same steps with the real broker and with its slow model, and compares them as it goes.
import server/scenarios { checkpoint }
import ../broker_model { Broker, Members, Request }
import ../model
import ./steps {
  ask_afresh, crash_while_publishing, first_shops, log_in, members_with, publish, receive,
  refusal_of, report, restart_after_a_power_cut, send, start_broker, subscriptions_logged_by,
  token_of, tokens_of, with_broker, write_tokens,
}

// g and h aren't in the tokens file at first.
const shop_names: List<Text> = ["a", "b", "c", "d", "e", "f", "g", "h"]

pub type Analyst = ann | bob
pub type Member = a | g | ann | bob | tess
pub type Listing = analyst | shop | team | removed
pub type Label = x | y | z
pub type Mask = Int where 1 <= it < 256
pub type ShopNumber = Int where 0 <= it < 8
pub type RoundsAhead = Int where -2 <= it <= 2

pub type Verb =
  | round
  | report
  | subscribe
  | subscribe_matched
  | unsubscribe
  | list
  | replay
  | latest
  | publish
  | publish_empty

pub type Step =
  | subscribe(Analyst, Label, Mask)  // Shops that have never joined are left out.
  | subscribe_matched(Analyst, Label, Mask)
  | try_shops([ShopNumber; 3])  // They may be unknown, or repeated.
  | unsubscribe(Analyst, Label)
  | latest(Analyst, Label)
  | report(ShopNumber, u32)
  | publish([u32?; 8])                      // These figures are reported first.
  | try_request(Member, Verb, RoundsAhead)  // It may be for the wrong role or the wrong round.
  | restart(shops: Mask)
  | restart_with(Analyst, Listing)
  | resume_at(RoundsAhead)  // The option stays on for later starts.
  | crash_while_publishing

pub fn names_in(mask: Mask) -> List<Text> { model.shops_in(mask).map(shop => shop_names[shop]) }

// Sends one request to both brokers, and compares its reply and the totals that it sets off.
fn compare(edit expected: Broker, caller: Text, request: Request) {
  if not expected.members.has(caller) {
    expect send("afresh", "LOGIN {token_of(caller)}") == "ERR bad-token"
    return scenarios.close("afresh")
  }

  round = expected.round
  reply = if expected.members.analysts.has(caller) {
    send(caller, request.line())
  } else {
    ask_afresh(caller, request.line())
  }

  expect reply == expected.reply(caller, request)
  if not (request is :publish(_) | :publish_empty(_)) { return }
  for analyst in expected.members.analysts {
    expect receive(analyst) == expected.sent_from(analyst, round)
  }
}

// Restarts both brokers, and compares what they log about subscriptions. If the start is refused,
// it's tried again without the new shops, and `options` is dropped.
fn compare_restart(edit expected: Broker, wanted: Members, edit options: Text) {
  var members = copy wanted
  if expected.refuses_to_start_with(members) {
    _ = refusal_of(tokens_of(members))
    options.clear()
    write_tokens(tokens_of(expected.members))
    start_broker()
    members.shops.retain(shop => expected.enrolled.has(shop))
  }

  write_tokens(tokens_of(members))
  logged = subscriptions_logged_by(() => restart_after_a_power_cut(options))
  log_in(members.analysts.join(" "))
  expect logged == expected.start_with(members)
}

fn relisted(members: Members, name: Text, listing: Listing) -> Members {
  var changed = Members {
    shops: members.shops.filter(it => it != name),
    analysts: members.analysts.filter(it => it != name),
    team: members.team.filter(it => it != name),
  }

  match listing {
    :analyst => changed.analysts.push(name)
    :shop => changed.shops.push(name)
    :team => changed.team.push(name)
    :removed => {}
  }

  changed
}

pub fn compare_with_model(steps: [Step]) {
  with_broker(() => {
    var expected = Broker(), options = ""
    _ = expected.start_with(members_with(first_shops))
    log_in("ann bob")
    for step in steps {
      round = expected.round
      members = expected.members
      match step {
        :subscribe(analyst, label, mask) | :subscribe_matched(analyst, label, mask) => {
          group = names_in(mask).filter(shop => expected.enrolled.has(shop))
          if group.is_empty() { continue }
          request: Request = if step is :subscribe(_, _, _) {
            :subscribe(label.name, group)
          } else {
            :subscribe_matched(label.name, group)
          }

          compare(edit expected, analyst.name, request)
        }
        :try_shops(numbers) =>
          compare(edit expected, "bob", :subscribe("z", numbers.map(shop => shop_names[shop])))
        :unsubscribe(analyst, label) =>
          compare(edit expected, analyst.name, :unsubscribe(label.name))
        :latest(analyst, label) => compare(edit expected, analyst.name, :latest(label.name))
        :report(shop, cents) => compare(edit expected, shop_names[shop], :report(round, cents))
        :publish(figures) => {
          for i, shop in shop_names {
            cents = figures[i] else continue
            if members.has(shop) { compare(edit expected, shop, :report(round, cents)) }
          }

          compare(edit expected, "tess", :publish(round))
          if expected.round == round {
            compare(edit expected, "tess", :round)
            compare(edit expected, "tess", :publish_empty(round))
          }
        }
        :try_request(member, verb, ahead) =>
          compare(edit expected, member.name, sample_request(verb, max(round + ahead, 1)))
        :restart(mask) => {
          former_analysts = members.shops.filter(shop => not shop_names.has(shop))
          wanted = Members { ..members, shops: names_in(mask) + former_analysts }
          compare_restart(edit expected, wanted, edit options)
        }
        :restart_with(analyst, listing) =>
          compare_restart(edit expected, relisted(members, analyst.name, listing), edit options)
        :resume_at(ahead) => {
          resume_at = max(round + ahead, 1)
          since = checkpoint()
          options = "--resume-at {resume_at}"
          start_broker(options)
          log_in(members.analysts.join(" "))
          expected.resume_at(resume_at)
          expect since.was_logged("resumed in round {expected.round}")
        }
        :crash_while_publishing => {
          crash_while_publishing(round)
          expected.crash_while_publishing()
          compare_restart(edit expected, members, edit options)
        }
      }
    }

    // Whoever has left comes back, to show what was kept for them.
    if expected.members.analysts.size < 2 {
      compare_restart(edit expected, members_with(first_shops), edit options)
    }

    compare(edit expected, "tess", :round)
    for analyst in Analyst.all {
      compare(edit expected, analyst.name, :list)
      compare(edit expected, analyst.name, :replay(1))
    }
  })
}

pub fn sample_request(verb: Verb, round: Int) -> Request {
  match verb {
    :round => :round
    :report => :report(round, 77)
    :subscribe => :subscribe("x", ["b", "a"])
    :subscribe_matched => :subscribe_matched("y", ["d", "c"])
    :unsubscribe => :unsubscribe("x")
    :list => :list
    :replay => :replay(round)
    :latest => :latest("x")
    :publish => :publish(round)
    :publish_empty => :publish_empty(round)
  }
}
