// A slow, plain broker, written from README.md and NOTES.md. It shares no code with the real one.
import ./model

pub type Request =
  | round
  | report(round: Int, cents: Int)
  | subscribe(label: Text, shops: List<Text>)
  | subscribe_matched(label: Text, shops: List<Text>)
  | unsubscribe(label: Text)
  | list
  | replay(from: Int)
  | latest(label: Text)
  | publish(round: Int)
  | publish_empty(round: Int)

pub fn Request.line(self) -> Text {
  match self {
    :round => "ROUND"
    :report(round, cents) => "REPORT {round} {cents}"
    :subscribe(label, shops) => "SUBSCRIBE {label} {shops.join(" ")}"
    :subscribe_matched(label, shops) => "MATCH {label} {shops.join(" ")}"
    :unsubscribe(label) => "UNSUBSCRIBE {label}"
    :list => "LIST"
    :replay(from) => "REPLAY {from}"
    :latest(label) => "LATEST {label}"
    :publish(round) => "PUBLISH {round}"
    :publish_empty(round) => "PUBLISH {round} EMPTY"
  }
}

// Who the tokens file lists.
pub data Members { shops: List<Text>, analysts: List<Text>, team: List<Text> }

pub fn Members.has(self, name: Text) -> Bool { (@shops + @analysts + @team).has(name) }

data Subscription {
  analyst: Text,
  label: Text,
  group: List<Size>,
  first_round: Int,
  is_matched: Bool,
}

// A group has its shops' positions in `enrolled`. `sent` is by analyst and round.
pub type Broker {
  pub readonly members: Members = Members { shops: [], analysts: [], team: [] },
  pub readonly round: Int = 1,
  is_closed: Bool = false,
  pub readonly enrolled: List<Text> = [],
  figures: Map<Text, Int> = Map(),
  earlier_figures: Map<Text, Int> = Map(),
  earlier_known: List<List<Size>> = [],
  granted: List<List<Size>> = [],
  held: List<Subscription> = [],
  sent: Map<(Text, Int), Text> = Map(),
}

pub fn Broker.new() -> Broker { Broker {} }

pub fn Broker.refuses_to_start_with(self, members: Members) -> Bool {
  not @is_closed
    and members.shops.any(shop => not @enrolled.has(shop))
    and @figures.any((shop, _) => not members.shops.has(shop))
}

// Returns what's logged about subscriptions.
pub fn Broker.start_with(edit self, members: Members) -> List<Text> {
  @members = members
  for shop in members.shops.sorted() { @enrolled.push_unique(shop) }

  var logged = List<Text>()
  for name in ["ann", "bob"] {
    ended = @held_by(name)
    if members.analysts.has(name) or ended.is_empty() { continue }
    for subscription in ended { _ = @unsubscribe(name, subscription.label) }

    noun = if ended.size == 1 { "subscription" } else { "subscriptions" }
    logged.push("ended {ended.size} {noun} of {name}, who isn't listed as an analyst")
  }

  logged
}

pub fn Broker.resume_at(edit self, round: Int) {
  if @round - 1 < round {
    @earlier_figures.clear()
    @earlier_known.clear()
  }

  if @round < round {
    @figures.clear()
    @round = round
    @is_closed = false
  }
}

pub fn Broker.crash_while_publishing(edit self) { @is_closed = true }

// Only ann and bob are ever analysts.
pub fn Broker.reply(edit self, caller: Text, request: Request) -> Text {
  is_analyst = @members.analysts.has(caller)
  is_team = @members.team.has(caller)
  match request {
    :round => if @is_closed { "OK {@round} closed" } else { "OK {@round} open" }
    :report(round, cents) if @members.shops.has(caller) => @report(caller, round, cents)
    :subscribe(label, shops) if is_analyst => @subscribe(caller, label, shops, false)
    :subscribe_matched(label, shops) if is_analyst => @subscribe(caller, label, shops, true)
    :unsubscribe(label) if is_analyst => @unsubscribe(caller, label)
    :list if is_analyst => "OK" + @held_by(caller).map(it => " {it.label}").join("")
    :replay(from) if is_analyst => if from > @round {
      "ERR not-open"
    } else {
      @sent_from(caller, from) + "OK"
    }
    :latest(label) if is_analyst => @latest(caller, label)
    :publish(round) if is_team => if round == @round and not @is_closed and @figures.is_empty() {
      "ERR no-reports"
    } else {
      @publish(round)
    }
    :publish_empty(round) if is_team => @publish(round)
    else => "ERR forbidden"
  }
}

// Returns the lines that the analyst was sent for this round and the later ones.
pub fn Broker.sent_from(self, analyst: Text, from: Int) -> Text {
  var lines = ""
  for round in from..@round { lines.add(@sent.get((analyst, round)) else "") }

  lines
}

fn Broker.held_by(self, analyst: Text) -> List<Subscription> {
  @held.filter(it => it.analyst == analyst).sorted_by(it => it.label[..])
}

fn Broker.report(edit self, shop: Text, round: Int, cents: Int) -> Text {
  if round > @round { return "ERR not-open" }
  if round < @round or @is_closed { return "ERR closed" }
  @figures[shop] = cents
  "OK"
}

fn Broker.subscribe(
  edit self,
  analyst: Text,
  label: Text,
  shops: [Text],
  is_matched: Bool,
) -> Text {
  var group = List<Size>()
  for shop in shops {
    number = @enrolled.find(shop) else return "ERR unknown-shop {shop}"
    if group.has(number) { return "ERR repeated-shop {shop}" }
    group.push(number)
  }

  group.sort()
  var granted = copy @granted
  granted.push_unique(group)
  if model.exposed_shops(granted, @enrolled.size).first() is some(shop) {
    return "ERR exposes {@enrolled[shop]}"
  }

  if @held_by(analyst).any(it => it.label == label) { return "ERR name-taken" }
  first_round = if @is_closed { @round + 1 } else { @round }
  @granted = granted
  @held.push(Subscription { analyst, label, group, first_round, is_matched })
  "OK {first_round}"
}

fn Broker.unsubscribe(edit self, analyst: Text, label: Text) -> Text {
  at = @held.find_where(it => it.analyst == analyst and it.label == label)
  _ = @held.remove(at else return "ERR not-subscribed")
  "OK"
}

fn Broker.latest(edit self, analyst: Text, label: Text) -> Text {
  held = @held_by(analyst)
  subscription = held.first_where(it => it.label == label) else return "ERR not-subscribed"
  if @earlier_figures.is_empty() { return "ERR no-figures" }

  present = subscription.group.filter(shop => @earlier_figures.has(@enrolled[shop]))
  if not model.is_safe(@earlier_known + [present], @enrolled.size) {
    return "WITHHELD {@round - 1} {label}\nOK"
  }

  @earlier_known.push(present)
  cents = present.sum(shop => @earlier_figures[@enrolled[shop]])
  "TOTAL {@round - 1} {label} {cents} {present.size}\nOK"
}

fn Broker.is_wanted(self, group: List<Size>, is_matched: Bool) -> Bool {
  @held.any(it => it.group == group and it.is_matched == is_matched and it.first_round <= @round)
}

fn Broker.publish(edit self, round: Int) -> Text {
  if round > @round { return "ERR not-open" }
  if round < @round { return "ERR published" }

  var known = List<List<Size>>(), totals = Map<List<Size>, Text>()
  for group in @granted {
    if not @is_wanted(group, is_matched: false) { continue }
    present = group.filter(shop => @figures.has(@enrolled[shop]))
    known.push(present)
    if model.exposed_shops(known, @enrolled.size).is_empty() {
      totals[group] = "{present.sum(shop => @figures[@enrolled[shop]])} {present.size}"
    } else {
      _ = known.pop()
    }
  }

  var matched = Map<List<Size>, Text>()
  for group in @granted {
    if not @is_wanted(group, is_matched: true) { continue }
    panel =
      group.filter(shop => @figures.has(@enrolled[shop]) and @earlier_figures.has(@enrolled[shop]))
    used = model.first_safe_try(panel, known, @earlier_known, @enrolled.size) else continue
    cents = used.sum(shop => @figures[@enrolled[shop]])
    earlier_cents = used.sum(shop => @earlier_figures[@enrolled[shop]])
    matched[group] = "{cents} {earlier_cents} {used.size}"
    known.push(used)
    @earlier_known.push(used)
  }

  for analyst in ["ann", "bob"] {
    lines = @held_by(analyst).filter(it => it.first_round <= round).map(it => {
      found = if it.is_matched { matched.get(it.group) } else { totals.get(it.group) }
      numbers = found else return "WITHHELD {round} {it.label}\n"
      "{if it.is_matched { "MATCHED" } else { "TOTAL" }} {round} {it.label} {numbers}\n"
    })

    if not lines.is_empty() { @sent[(analyst, round)] = lines.join("") + "END {round}\n" }
  }

  @earlier_figures = @figures
  @earlier_known = known
  @figures.clear()
  @round += 1
  @is_closed = false
  "OK"
}
