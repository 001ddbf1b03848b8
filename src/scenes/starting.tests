// What a start does when the tokens file has changed, and how one can fail.
import server/scenarios { send_sigterm }
import ../broker_model { Members }
import ./steps {
  arguments, ask_afresh, crash_while_publishing, everyone, first_shops, log_in, publish, receive,
  refusal_of, report_all, report_from, report_without_d, restart_after_a_power_cut, send,
  start_broker, subscriptions_logged_by, token_of, tokens_of, tokens_with, with_bob_ahead_of_ann,
  with_broker, without_bob, write_tokens,
}

with scenarios

// ## Analysts who leave

test "an analyst who is removed loses their subscriptions, but not their grants or their totals" {
  with_bob_ahead_of_ann(() => {
    write_tokens(without_bob(everyone()))
    logged = subscriptions_logged_by(() => restart_after_a_power_cut())
    log_in("a b c ann tess")
    report_without_d(2)
    expect send("tess", "PUBLISH 2") == "OK"
    expect receive("ann") == "TOTAL 2 east 21 2\nEND 2\n"
    expect send("ann", "SUBSCRIBE most b c d") == "ERR exposes a"
    expect logged == ["ended 1 subscription of bob, who isn't listed as an analyst"]

    write_tokens(everyone())
    expect subscriptions_logged_by(() => restart_after_a_power_cut()).is_empty()
    log_in("a b c ann bob tess")
    expect send("bob", "LIST") == "OK"
    expect send("bob", "REPLAY 1") == "TOTAL 1 all 321 3\nEND 1\nOK"

    // His grant is still the older.
    expect send("bob", "SUBSCRIBE all a b c d") == "OK 3"
    report_without_d(3)
    expect send("tess", "PUBLISH 3") == "OK"
    expect receive("bob") == "TOTAL 3 all 321 3\nEND 3\n"
    expect receive("ann") == "WITHHELD 3 east\nEND 3\n"
  })
}

test "an analyst who gets another role has no part in a round that a crash left closed" {
  with_bob_ahead_of_ann(() => {
    report_without_d(2)
    crash_while_publishing(2)
    write_tokens(everyone().replace("bob 2 ", "bob {each(3, 1)} "))
    logged = subscriptions_logged_by(() => restart_after_a_power_cut())
    log_in("ann tess")
    expect send("ann", "ROUND") == "OK 2 closed"
    expect send("tess", "PUBLISH 2") == "OK"
    expect receive("ann") == "TOTAL 2 east 21 2\nEND 2\n"
    expect logged == ["ended 1 subscription of bob, who isn't listed as an analyst"]

    write_tokens(everyone())
    expect subscriptions_logged_by(() => restart_after_a_power_cut()).is_empty()
    log_in("bob")
    expect send("bob", "REPLAY 2") == "OK"
  })
}

test "an analyst who only has a new token keeps their subscriptions" {
  with_bob_ahead_of_ann(() => {
    write_tokens(everyone().replace(token_of("bob"), token_of("another")))
    expect subscriptions_logged_by(() => restart_after_a_power_cut()).is_empty()
    expect ask_afresh("another", "LIST") == "OK all"
  })
}

test "a start that's refused for its tokens file, or for too many shops, ends no subscription" {
  set_time_limit(120s)
  shops: List<Text> = each(["Big/Shop"], List.filled_by(9_995, i => "s{i}"))
  with_bob_ahead_of_ann(() => {
    send_sigterm()
    write_tokens(without_bob(tokens_with(first_shops + shops)))
    refused = scenarios.run_command(arguments)
    expect refused.exit_code == 2 and not refused.stderr.contains("subscription")

    write_tokens(everyone())
    start_broker()
    expect ask_afresh("bob", "LIST") == "OK all"
  })
}

// ## Starts that are refused

test "the broker doesn't start with a bad name, an unknown role or two roles for one name" {
  line = each("Big/Shop 1", "g 4", "a 2")
  with_broker(autostart: false, () => {
    write_tokens("{everyone()}{line} another-0123456789abcdef\n")
    expect scenarios.run_command(arguments).exit_code == 2
  })
}

fn with_c_renamed() -> Text { tokens_with(["a", "b", "c2", "d", "e", "f"]) }

test "a shop can't be renamed while it has a figure in the open round, even in two starts" {
  without_c = tokens_with(["a", "b", "d", "e", "f"])
  refusal = "can't enroll c2 while former shop c has a figure in the open round"
  with_broker(() => {
    expect ask_afresh("bob", "SUBSCRIBE w e f") == "OK 1"
    expect ask_afresh("c", "REPORT 1 300") == "OK"
    expect refusal_of(without_bob(with_c_renamed())).ends_with(refusal)

    write_tokens(without_c)
    start_broker()
    expect ask_afresh("bob", "LIST") == "OK w"
    expect ask_afresh("bob", "SUBSCRIBE t c c2") == "ERR unknown-shop c2"
    expect refusal_of(with_c_renamed()).ends_with(refusal)

    write_tokens(without_c)
    start_broker()
    expect ask_afresh("tess", "PUBLISH 1") == "OK"
    write_tokens(with_c_renamed())
    start_broker()
    expect ask_afresh("c2", "REPORT 2 600") == "OK"
  })
}

test "a shop can be renamed if it hasn't reported, its round is closed or its figure is dropped" {
  (reporter, is_closed, round) = each(("a", false, 1), ("c", true, 1), ("c", false, 2))
  with_broker(() => {
    expect ask_afresh(reporter, "REPORT 1 300") == "OK"
    if is_closed { crash_while_publishing(1) }
    write_tokens(with_c_renamed())
    start_broker(if round == 2 { "--resume-at 2" } else { "" })
    expect ask_afresh("c2", "ROUND") == "OK {round} {if is_closed { "closed" } else { "open" }}"
  })
}

test "a shop that now has another role counts as a former shop, and its figure is still used" {
  c_as_analyst = everyone().replace("c 1 ", "c 2 ")
  with_broker(() => {
    expect ask_afresh("ann", "SUBSCRIBE t a b c") == "OK 1"
    report_from(1, "a b c")
    expect refusal_of("{c_as_analyst}g 1 {token_of("g")}\n")
      .ends_with("can't enroll g while former shop c has a figure in the open round")

    write_tokens(c_as_analyst)
    start_broker()
    log_in("ann")
    expect ask_afresh("c", "REPORT 1 5") == "ERR forbidden"
    expect publish(1) == "TOTAL 1 t 321 3\nEND 1\n"
  })
}

test "a start that's refused for a renamed shop doesn't resume" {
  with_broker(() => {
    expect ask_afresh("ann", "SUBSCRIBE t a b c") == "OK 1"
    report_all(1)
    expect ask_afresh("tess", "PUBLISH 1") == "OK"
    report_all(2)
    _ = refusal_of(with_c_renamed(), "--resume-at 2")

    write_tokens(everyone())
    start_broker()
    expect ask_afresh("ann", "LATEST t") == "TOTAL 1 t 321 3\nOK"
  })
}

test "a refusal for a renamed shop doesn't depend on the figures" {
  with_broker(() => {
    for shop in ["a", "c"] {
      expect ask_afresh(shop, "REPORT 1 {each(0, 1_000_000_000_000)}") == "OK"
    }

    expect refusal_of(tokens_with(["b", "c2", "a2"]))
      .ends_with("can't enroll a2 while former shop a has a figure in the open round")
  })
}

test "a tokens file with nobody in the team is refused, and changes nothing" {
  only_shops = tokens_of(Members { shops: first_shops, analysts: [], team: [] })
  with_broker(() => {
    expect ask_afresh("ann", "SUBSCRIBE t a b c") == "OK 1"
    expect refusal_of("# members\n").ends_with("the tokens file lists nobody in the team")
    expect refusal_of(only_shops, "--resume-at 9").ends_with("lists nobody in the team")

    write_tokens(everyone())
    start_broker()
    expect ask_afresh("tess", "ROUND") == "OK 1 open"
    expect ask_afresh("ann", "LIST") == "OK t"
  })
}

test "wherever a tokens file is cut short before the team's token, no subscription ends" {
  set_time_limit(120s)
  lines = everyone().lines()
  whole = each(0..lines.size)
  tokens = lines[..whole].map(line => "{line}\n").join("") + lines[whole].first_bytes(each(0, 3, 9))
  with_broker(() => {
    expect ask_afresh("bob", "SUBSCRIBE t a b c") == "OK 1"
    _ = refusal_of(tokens)

    write_tokens(everyone())
    start_broker()
    expect ask_afresh("bob", "LIST") == "OK t"
  })
}

// ## Exit codes

test "a start exits with 3 if its data is in use, 2 if that's missing, and 1 if its port is taken" {
  with_broker(() => {
    expect ask_afresh("ann", "SUBSCRIBE t a b c") == "OK 1"
    on_another_port = arguments.replace("8090", "8091")
    expect scenarios.run_command("{on_another_port} --resume-at 9").exit_code == 3
    expect ask_afresh("tess", "ROUND") == "OK 1 open"

    send_sigterm()
    on_other_data = arguments.replace("--data data", "--data other")
    expect scenarios.run_command("DATA_THERE=1 {on_other_data}").exit_code == 2

    // The start that finds its port taken has resumed already.
    rival = scenarios.start_command(on_other_data)
    expect scenarios.becomes_true(1s, () => rival.stdout().starts_with("listening"))
    expect scenarios.run_command("{arguments} --resume-at 4").exit_code == 1
    rival.signal(:term)
    expect rival.wait_for_exit(10s) == 0

    start_broker()
    expect ask_afresh("tess", "ROUND") == "OK 4 open"
    expect ask_afresh("ann", "LIST") == "OK t"
  })
}
