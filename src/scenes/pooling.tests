// An analyst pools all the sums of a random history, and tries to solve for a figure. Each figure
// is a different power of two, so a sum's bits show which shops are really in it. These tests know
// nothing of how lines are decided, or of what a resumed broker drops.
import random
import server/scenarios
import ../model
import ./model_driver { names_in }
import ./steps { ask_afresh, Backup, copy_data, first_shops, put_back, start_broker, with_broker }

with scenarios

fn report_bits(round: Int, shops: Int) {
  for shop in model.shops_in(shops) {
    expect ask_afresh(first_shops[shop], "REPORT {round} {1 << shop}") == "OK"
  }
}

// A line that has sums. Only a matched one has `earlier_cents`.
data Line { round: Int, cents: Int, earlier_cents: Int? }

fn decode(sent: Str) -> List<Line> {
  sent.lines().filter_map(line => match line.words().filter_map(word => word.to_int()) {
    [round, cents, _] => some(Line { round, cents, earlier_cents: none })
    [round, cents, earlier_cents, _] => some(Line { round, cents, earlier_cents })
    else => none
  })
}

fn give_away_no_figure(lines: [Line], shop_count: Size) -> Bool {
  var known = Map<Int, List<List<Size>>>()
  for line in lines {
    known.get_or_insert(line.round, []).push(model.shops_in(line.cents))
    earlier_cents = line.earlier_cents else continue
    known.get_or_insert(line.round - 1, []).push(model.shops_in(earlier_cents))
  }

  known.all((_, sums) => model.is_safe(sums, shop_count))
}

test "whatever is subscribed to and whoever misses, the sums that are sent give away no figure" {
  set_time_limit(120s)
  var rng = random.new(each(0..8))
  asks_for_latest = each(false, true)
  with_broker(() => {
    var reported: List<Int> = [0], sent = ""
    for round in 1..=8 {
      _ = ask_afresh("ann", "UNSUBSCRIBE s{rng.below(6)}")
      for _ in 0..4 {
        verb = if rng.below(3) == 0 { "SUBSCRIBE" } else { "MATCH" }
        shops = names_in((1 + rng.below(63)) | rng.below(64))
        _ = ask_afresh("ann", "{verb} s{rng.below(6)} {shops.join(" ")}")
      }

      if asks_for_latest {
        for i in 0..6 { sent.add(ask_afresh("ann", "LATEST s{i}") + "\n") }
      }

      reported.push(rng.below(64) | rng.below(64) | rng.below(64))
      report_bits(round, reported[round])
      expect ask_afresh("tess", "PUBLISH {round}") == "OK"
    }

    expect sent.contains("TOTAL") == asks_for_latest
    lines = decode(sent + ask_afresh("ann", "REPLAY 1"))

    // A matched line's two sums are of the same shops, which reported in both rounds.
    for line in lines {
      Line { round, cents, .. } = line
      earlier_cents = line.earlier_cents else continue
      expect earlier_cents == cents and (cents & reported[round] & reported[round - 1]) == cents
    }

    expect lines.any(line => line.earlier_cents is not none and line.cents != 0)
    expect give_away_no_figure(lines, shop_count: 6)
  })
}

fn current_round() -> Int {
  ask_afresh("tess", "ROUND").words().get(1)?.to_int() else never
}

// Takes a few steps at random, and returns what Ann is sent.
fn carry_on(edit rng: random.Rng) -> Text {
  var sent = ""
  for _ in 0..1 + rng.below(4) {
    round = current_round()
    match rng.below(3) {
      0 => report_bits(round, rng.below(16) | rng.below(16))
      1 => {
        verb = if rng.below(2) == 0 { "SUBSCRIBE" } else { "MATCH" }
        mask = (1 + rng.below(15)) | rng.below(16)
        _ = ask_afresh("ann", "{verb} s{mask} {names_in(mask).join(" ")}")
        sent.add(ask_afresh("ann", "LATEST s{mask}") + "\n")
      }
      else => {
        _ = ask_afresh("tess", "PUBLISH {round}")
        sent.add(ask_afresh("ann", "REPLAY {round}") + "\n")
      }
    }
  }

  sent
}

test "whichever backups are restored, the sums that are sent before and after give away no figure" {
  set_time_limit(120s)
  var rng = random.new(each(0..12))
  with_broker(() => {
    expect ask_afresh("ann", "SUBSCRIBE all a b c d") == "OK 1"
    var backups = List<Backup>(), sent = ""
    for _ in 0..8 {
      sent.add(carry_on(edit rng))
      backups.push(copy_data())
      sent.add(carry_on(edit rng))

      // It's one of the last two backups, and the team may skip a round more than it has to.
      unpublished = current_round() + if rng.below(4) == 0 { 1 } else { 0 }
      put_back(rng.choice(backups.last_items(2)) else never)
      start_broker("--resume-at {unpublished}")
      if rng.below(2) == 0 { start_broker() }
    }

    lines = decode(sent)
    expect lines.any(line => line.cents != 0)
    expect give_away_no_figure(lines, shop_count: 4)
  })
}
