import ./barrier { Barrier }
import ./commands
import ./plan { Phase }
import ./values { Name }

test "the replies to 1,000 renewals fit, however long the status is" {
  required: List<Name> = List.filled_by(each(1, 250, 500), i => "s{i.zero_pad(63)}")
  plan = Plan { operators: ["director"], settings: [], phases: [Phase { name: "cool", required }] }
  var barrier = Barrier(0, Map())
  barrier.start(plan, "director")
  reply = commands.with_status("OK", barrier, plan)

  var outbox = Outbox(plan)
  outbox.add_news("{commands.news(barrier, plan)}\n")
  for _ in 0..1_000 { outbox.add("{reply}\n") }
  expect not outbox.is_full()
}

test "a board that's being sent doesn't fill the outbox, but one behind it may" {
  var outbox = Outbox { max_bytes: 10 }
  outbox.add("a very long board\n")
  expect not outbox.is_full()
  outbox.add("a very long board\n")
  expect outbox.is_full()
}
