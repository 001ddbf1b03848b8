// The whole broker has to agree with its slow model, on generated steps and on chosen ones.
import random
import server/scenarios
import ../model
import ./model_driver {
  Analyst, compare_with_model, Label, Listing, Mask, Member, RoundsAhead, Step, Verb,
}

with scenarios

type Steps = List<Step> where it.size <= 16

fn random_subscription(edit rng: random.Rng, max_mask: Mask) -> Step {
  :subscribe(Analyst.all[rng.below(2)], Label.all[rng.below(3)], 1 + rng.below(max_mask))
}

fn random_figures(edit rng: random.Rng) -> [u32?; 8] {
  var figures: [u32?; 8] = [none; 8]
  for edit figure in figures {
    if rng.below(4) != 0 { figure = u32(rng.below(10_000)) }
  }

  figures
}

test "every reply and every total is the model's" (steps: Steps) {
  set_time_limit(120s)
  compare_with_model(steps)
}

// Generated steps seldom pile up enough overlapping groups for a missing shop to matter.
test "agrees with the model on many subscriptions, when a quarter of the shops miss each round" {
  set_time_limit(120s)
  var rng = random.new(each(0..8)), steps = List<Step>()
  for _ in 0..15 { steps.push(random_subscription(edit rng, 63)) }
  for _ in 0..6 { steps.push(:publish(random_figures(edit rng))) }

  compare_with_model(steps)
}

test "agrees with the model when shops come and go, and crashes leave rounds closed" {
  set_time_limit(120s)
  var rng = random.new(each(0..8)), steps = List<Step>()
  for _ in 0..3 {
    for _ in 0..4 { steps.push(random_subscription(edit rng, 255)) }
    for shop, figure in random_figures(edit rng) { steps.push(:report(shop, figure else continue)) }

    // About a quarter of the shops are left out, even if they've reported.
    steps.push(:restart((1 + rng.below(255)) | rng.below(256)))
    if rng.below(3) != 0 { steps.push(:crash_while_publishing) }
    steps.push(:unsubscribe(Analyst.all[rng.below(2)], Label.all[rng.below(3)]))
    steps.push(random_subscription(edit rng, 255))
    steps.push(:publish(random_figures(edit rng)))
  }

  compare_with_model(steps)
}

test "agrees with the model when analysts leave, get other roles and come back" {
  set_time_limit(120s)
  var rng = random.new(each(0..8)), steps = List<Step>()
  for _ in 0..3 {
    for _ in 0..5 { steps.push(random_subscription(edit rng, 63)) }
    for shop, figure in random_figures(edit rng) { steps.push(:report(shop, figure else continue)) }

    if rng.below(2) == 0 { steps.push(:crash_while_publishing) }
    for analyst in Analyst.all {
      steps.push(:restart_with(analyst, Listing.all[rng.below(4)]))
    }

    steps.push(:publish([none; 8]))
    for analyst in Analyst.all { steps.push(:restart_with(analyst, :analyst)) }
  }

  compare_with_model(steps)
}

test "agrees with the model on matched lines, while members and subscriptions come and go" {
  set_time_limit(120s)
  var rng = random.new(each(0..12)), steps: List<Step> = [:restart(0b1011_1111), :restart(255)]
  for _ in 0..7 {
    // Large groups, which still have a panel when some of their shops are missing.
    for _ in 0..2 {
      mask = (1 + rng.below(255)) | rng.below(256)
      steps.push(:subscribe_matched(Analyst.all[rng.below(2)], Label.all[rng.below(3)], mask))
      if rng.below(2) == 0 { steps.push(:subscribe(:bob, Label.all[rng.below(3)], mask)) }
    }

    for shop in 0..8 {
      if rng.below(8) != 0 { steps.push(:report(shop, u32(rng.below(10_000)))) }
    }

    match rng.below(5) {
      0 => steps.push(:crash_while_publishing)
      1 => steps.append([:restart_with(:bob, :removed), :restart_with(:bob, :analyst)])
      2 => steps.push(:restart(255 - (1 << rng.below(8))))
      else => steps.push(:unsubscribe(:ann, Label.all[rng.below(3)]))
    }

    steps.push(:publish([none; 8]))
  }

  compare_with_model(steps)
}

test "agrees with the model on LATEST, and on the matched lines that come after it" {
  set_time_limit(120s)
  var rng = random.new(each(0..8)), steps = List<Step>()
  for _ in 0..5 {
    steps.push(:publish(random_figures(edit rng)))

    // Shops may join after the round, and the next one may be left closed.
    match rng.below(3) {
      0 => steps.push(:crash_while_publishing)
      1 => steps.push(:restart(255 - (1 << rng.below(8))))
      else => {}
    }

    for _ in 0..6 {
      analyst = Analyst.all[rng.below(2)]
      label = Label.all[rng.below(3)]
      mask = (1 + rng.below(255)) | rng.below(256)
      if rng.below(3) == 0 { steps.push(:unsubscribe(analyst, label)) }
      steps.push(
        if label is :x {
          :subscribe(analyst, label, mask)
        } else {
          :subscribe_matched(analyst, label, mask)
        }
      )

      steps.append([:latest(analyst, label), :latest(:ann, Label.all[rng.below(3)])])
    }
  }

  compare_with_model(steps)
}

test "agrees with the model when it resumes behind, at or beyond an open round or a closed one" {
  set_time_limit(120s)
  var steps: List<Step> = [:subscribe_matched(:ann, :x, 0b1111), :subscribe(:bob, :x, 0b11)]
  steps.append([:publish([1; 8]), :publish([20; 8]), :report(0, 300), :report(1, 4000)])
  if each(false, true) { steps.push(:crash_while_publishing) }

  steps.append([:subscribe(:ann, :y, 0b1100), :resume_at(each(-2, -1, 0, 1, 2))])
  for _ in 0..2 {
    steps.append([:latest(:ann, :x), :restart(63), :report(2, 5), :publish([none; 8])])
  }

  compare_with_model(steps)
}

test "agrees with the model on a new shop, whoever has reported and whoever leaves with it" {
  set_time_limit(120s)
  var steps: List<Step> = [:publish([1; 8])]
  for shop in model.shops_in(each(0..4)) { steps.push(:report(shop, 0)) }
  if each(false, true) { steps.push(:crash_while_publishing) }

  // Shop g joins, in place of neither, one or both of a and b.
  steps.append([:restart(0b111_1100 | each(0..4)), :try_shops([0, 1, 6]), :report(6, 5)])
  compare_with_model(steps)
}

// Generated steps seldom publish a round in which no shop has reported.
test "agrees with the model when one shop reports or none does, and it may then leave" {
  set_time_limit(120s)
  var rng = random.new(each(0..4)), steps: List<Step> = [:subscribe_matched(:ann, :x, 0b111)]
  for _ in 0..8 {
    shop = rng.below(6)
    if rng.below(2) == 0 { steps.push(:report(shop, u32(rng.below(2)))) }
    match rng.below(4) {
      0 => steps.push(:crash_while_publishing)
      1 => steps.push(:restart(63 - (1 << shop)))
      else => {}
    }

    steps.append([:publish([none; 8]), :latest(:ann, :x)])
  }

  compare_with_model(steps)
}

test "agrees with the model on every request from every role, in an open round and a closed one" {
  set_time_limit(120s)
  var steps: List<Step> = [:subscribe(:ann, :x, 0b1111), :publish([1; 8]), :report(1, 20)]
  if each(false, true) { steps.push(:crash_while_publishing) }

  ahead: RoundsAhead = each(-1, 0, 1)
  for member in Member.all {
    for verb in Verb.all { steps.push(:try_request(member, verb, ahead)) }
  }

  compare_with_model(steps)
}
