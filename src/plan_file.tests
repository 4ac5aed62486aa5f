import ./helpers

fn problem_in(text: Str) -> Text {
  _ = json.decode_strict<PlanFile>(text).to_plan() catch e { return "{e}" }
  "none"
}

fn problem(phases: Str, settings: Str = "", operators: Str = `"director"`) -> Text {
  problem_in("\{\"operators\":[{operators}],\"settings\":[{settings}],\"phases\":[{phases}]}")
}

const cool = `{"name":"cool","required":["cooling"]}`

expect problem(cool) == "none"
expect problem("").contains("needs a phase")
expect problem(cool, operators: "").contains("needs an operator")
expect problem("{cool},{cool}").contains("lists a phase twice")
expect problem(cool, `{"name":"energy"},{"name":"energy"}`).contains("lists a setting twice")
expect problem(`{"name":"cool","required":[]}`).contains("needs a required participant")
expect problem(`{"name":"cool","required":["a"],"optional":["a"]}`).contains("participant twice")
expect problem(`{"name":"cool down","required":["a"]}`).contains("must be a lower-case letter")
expect problem(`{"name":"cool","required":["a"],"term":[]}`).contains("term")

// ## Terms

// What's wrong with the example's terms, after one change to them.
fn problem_after(from: Str, to: Str) -> Text {
  problem_in(helpers.terms_plan_json.replace(from, to)).trim_prefix("the plan has bad terms ")
}

// The entry whose last need is `last` gets one more.
fn problem_with_need(last: Str, added: Str) -> Text {
  problem_after("\"{last}\"]", "\"{last}\", {json.quote(added)}]")
}

test "what an entry leaves out is as it is for a participant with no entry" {
  entry = `{"who": "cooling", "needs": ["coolant"], "max_lease_ms": 60000}`
  plan = helpers.read_plan(helpers.terms_plan_json.replace(entry, each(`{"who": "cooling"}`, "")))
  expect plan.terms_of(Seat { phase: "cool", participant: "cooling" })
    == Terms { needs: [], max_lease: 24h }
}

test "an entry is for someone in its phase, who has no other there" {
  (who, reason) =
    each(("timing", "they aren't in that phase"), ("cooling", "they have a second entry"))
  expect problem_after("60000}", "60000}, \{\"who\": \"{who}\"}")
    == "for {who} in phase cool: {reason}"
}

test "the longest lease is from a millisecond to a day" {
  expect problem_after("60000", each("1", "86400000")) == "none"
  expect problem_after("60000", each("0", "-1", "86400001", "99999999999999999999", "0.5", "null"))
    .starts_with(`for cooling in phase cool: "max_lease_ms": `)
}

test "a need that's malformed is refused" {
  need = each("cool/", "/cooling", "/", "", "cool/cooling/x", "Energy", "energy@1", "1.1")
  found = problem_with_need("cool/cooling", need)
  expect found.starts_with("for timing in phase align: the need ")
    and found.contains("is malformed")
}

test "a need that's repeated is refused" {
  need = each("energy", "cool/cooling")
  expect problem_with_need("cool/cooling", need)
    == "for timing in phase align: the need {need} is repeated"
}

test "an entry of the wrong shape is refused, in its participant's name if it has one" {
  expect problem_after(`["coolant"]`, each("[7]", `"coolant"`))
    .starts_with("for cooling in phase cool: ")
  expect problem_after(`"needs"`, `"need"`).starts_with("for cooling in phase cool: ")
  expect problem_after(`"who": "cooling"`, `"who": "Cooling"`)
    .starts_with("for Cooling in phase cool: ")
  expect problem_after(`"who": "cooling",`, "").starts_with(`in phase cool: "who"`)
}

test "an entry has at most 80 needs" {
  (count, found) = each(
    (80, "none"),
    (81, "the plan has bad terms for a in phase cool: there are more than 80 needs"),
  )
  names = List.filled_by(count, i => "knob{i}")
  entry = json.encode(Entry { who: "a", needs: names })
  knobs = names.map(name => "\{\"name\":\"{name}\"}").join(",")
  expect problem(`{"name":"cool","required":["a"],"terms":[` + entry + "]}", knobs) == found
}
