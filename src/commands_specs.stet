// What README.md says that a caller is told, in terms of the declarations that are standing. None
// of this runs, and it calls none of the code that words a reply.
part of commands

spec fn listed(items: [Text]) -> [u8] {
  if items.is_empty() { "-" } else { items.join(",") }
}

spec fn listed_ids(ids: [Id]) -> [u8] { listed(ids.map(id => "{id}")) }

pub spec fn status_of(barrier: Barrier, plan: Plan) -> [u8] {
  run = "run={barrier.run} state={barrier.stage.name}"
  if barrier.stage is not :running { return run }

  count = open_count(barrier.standing, plan)
  open = listed(plan.phases[..count].map(phase => phase.name))
  if plan.phases.get(count) is some(held) {
    run
      + " phase="
      + held.name
      + " holding="
      + listed(holders(barrier.standing, held))
      + " open="
      + open
  } else {
    run + " phase=" + plan.phases[count - 1].name + " holding=- open=" + open
  }
}

// The declarations that are gone, oldest first, and how many phases closed.
spec fn setback_of(before: Barrier, after: Barrier, plan: Plan) -> [u8] {
  back = open_count(before.standing, plan) - open_count(after.standing, plan)
  "withdrawn=" + listed_ids(withdrawn_ids(before.standing, after.standing)) + " back={back}"
}

// The reply to a command that took the barrier from `before` to `after`.
pub spec fn is_reply(
  reply: [u8],
  before: Barrier,
  after: Barrier,
  plan: Plan,
  command: Command,
) -> Bool {
  status = status_of(after, plan)
  match command {
    :start | :abort(_) | :finish(_) | :renew(_) => reply == "OK " + status
    :ready(_, _, _, _) =>
      after.standing.last() is some(made) and reply == "OK id={made.id} " + status
    :withdraw(_) => reply == "OK " + setback_of(before, after, plan) + " " + status
    :set(name, _) => after.settings.get(name) is some(setting)
      and reply
        == "OK revision={setting.revision} " + setback_of(before, after, plan) + " " + status
  }
}

pub spec fn news_of(barrier: Barrier, plan: Plan) -> [u8] {
  line = "NEWS " + status_of(barrier, plan)
  if barrier.stage is not :running { return line }
  line + " withdrawals={barrier.issued - barrier.standing.size}"
}
