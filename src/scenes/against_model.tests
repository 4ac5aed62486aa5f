// Random rehearsals, in which the whole server has to agree with the slow model.
import json
import random
import server/scenarios { DiskFault, checkpoint, power_loss, set_disk_fault, wait }
import ../model { Model }
import ../model_plans
import ./common/callers { callers, receive, send, send_at_once, sign_in }
import ./common/client { Client }
import ./common/setup { start_again, with_plan }

with scenarios

fn last_line(text: Str) -> Text? { text.lines().last() }

// A scene's timing is only good to a few milliseconds. So each request is sent on a tick, and
// leases end 10 ms apart, shortly before one. commands.tests has the exact ties.
const tick_ms = 2_000

fn wait_for_tick(edit expected: Model, pause_ms: Int = 0) {
  now_ms = checkpoint().at
  expected.wait_until((now_ms + 1).round_up(tick_ms) + pause_ms)
  wait(Duration.from_ms(expected.now_ms - now_ms))
}

// A watcher makes the server look at each lease as it ends, so this is tried with and without one.
test "the server agrees with the model, through pauses and power failures" (
  seed: u64,
  is_watched: Bool,
) {
  var rng = random.new(seed)
  var plan = model_plans.random_plan(edit rng)
  if each(false, true) { plan.add_random_terms(edit rng, tick_ms) }
  with_plan(json.encode(plan), () => {
    var expected = Model(plan, tick_ms, stagger_ms: 10), news: Text? = none
    for _ in 0..80 {
      if is_watched and news is none { news = last_line(send("visitor", "WATCH")) }
      wait_for_tick(edit expected, expected.random_pause_ms(edit rng))
      exchange = expected.step(edit rng)
      expect exchange.replies.has(send(exchange.caller, exchange.line))
      if is_watched {
        news = last_line(receive("visitor")) else news
        expect news == expected.news()
      } else if rng.below(4) == 0 {
        expect send("visitor", "BOARD") == expected.board()
      }

      if rng.below(40) == 0 {
        power_loss()
        start_again()
        expected.restart()
        news = none
      }
    }
  })
}

// Each round has some requests on a healthy disk, and then a SET, an UNSET or a START that meets a
// fault. Other requests go on for four ticks, and a slow save ends just after the last of them.
test "the server agrees with the model at once, whatever becomes of a save" (seed: u64) {
  var rng = random.new(seed)
  var plan = model_plans.random_plan(edit rng)
  if each(false, true) { plan.add_random_terms(edit rng, tick_ms) }
  with_plan(json.encode(plan), () => {
    var expected = Model(plan, tick_ms, stagger_ms: 10)
    var news = last_line(send("visitor", "WATCH"))
    for round in 0..6 {
      for _ in 0..8 {
        wait_for_tick(edit expected)
        exchange = expected.step(edit rng)
        expect exchange.replies.has(send(exchange.caller, exchange.line))
      }

      save_seed = rng.below(1_000_000)
      var if_saved_now = copy expected
      request = if_saved_now.save(save_seed)
      saver = "saver{round}"
      sign_in(saver, request.caller)

      wait_for_tick(edit expected)
      is_slow = rng.below(4) > 0
      will_fail = not is_slow or rng.below(3) == 0
      fault = if is_slow { :slow(Duration.from_ms(4 * tick_ms + 700)) } else { DiskFault.error }
      set_disk_fault(fault, optional: true)

      // A request that's refused or changes nothing has nothing to save.
      first_reply = send_at_once(saver, request.line)
      if first_reply != "" and not (first_reply == "ERR down" and not is_slow) {
        expect expected.save(save_seed).replies.has(first_reply)
      }

      for _ in 0..4 {
        wait_for_tick(edit expected)
        exchange = expected.step_during_save(edit rng)
        expect exchange.replies.has(send_at_once(exchange.caller, exchange.line))
        news = last_line(receive("visitor")) else news
        expect news == expected.news()
        expect send_at_once("director", "BOARD") == expected.board()
      }

      set_disk_fault(if will_fail { :error } else { :ok }, optional: true)
      if first_reply == "" {
        replies = if will_fail { ["ERR down"] } else { expected.save(save_seed).replies }
        expect replies.has(receive(saver, 1s))
      }

      set_disk_fault(:ok)
      wait_for_tick(edit expected, 2 * tick_ms)
      expect send("director", "BOARD") == expected.board()
    }
  })
}

// The model's ticks are so long that no lease ends, and so its news is all that there can be.
test "the server agrees with the model at once, though no caller reads until the end" (seed: u64) {
  set_time_limit(180s)
  var rng = random.new(seed)
  plan = model_plans.random_plan(edit rng)
  with_plan(json.encode(plan), () => {
    var expected = Model(plan, tick_ms: 600_000), exchanges = List<model.Exchange>()
    var news: List<Text> = [expected.news()]
    clients = callers.map(name => Client(name))
    filler = "x".repeat(64)
    for client in clients {
      if rng.below(2) == 0 { client.write("WATCH\n") }
      _ = client.read()
      client.write("GET {filler}\n".repeat(700 + rng.below(100)))  // About 760 fill the network.
    }

    for _ in 0..60 {
      exchange = expected.step(edit rng)
      clients[callers.find(exchange.caller) else panic("no such caller")].write("{exchange.line}\n")
      wait(50ms)
      expect send("visitor", "BOARD") == expected.board()
      exchanges.push(exchange)
      news.push(expected.news())
    }

    for i, client in clients {
      heard = client.read().filter(line => not line.ends_with(filler))
      check_heard("{heard.join("\n")}\n".trim_start(), callers[i], exchanges, news)
    }
  })
}

// The caller heard each of their replies in order, and no news from before the last of them.
fn check_heard(heard: Str, caller: Str, exchanges: [model.Exchange], news: [Text]) {
  var rest = skip_news(heard, news)
  for step, exchange in exchanges {
    if exchange.caller != caller { continue }
    reply = exchange.replies.first_where(reply => rest.starts_with("{reply}\n"))
      else panic("{exchange.line} got {rest}")
    rest = skip_news(rest[reply.size + 1..], news[step + 1..])
  }

  expect rest == ""
}

fn skip_news(heard: Str, allowed: [Text]) -> Text {
  (line, rest) = heard.cut('\n')
  if allowed.has(line) { skip_news(rest else "", allowed) } else { heard }
}
