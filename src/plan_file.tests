import ./helpers

fn problem_in(text: Str) -> Text {
  _ = json.decode_strict<PlanFile>(text).to_plan() catch e { return "{e}" }
  "none"
}

fn problem(phases: Str, settings: Str = "", operators: Str = `"director"`) -> Text {
  problem_in("\{\"operators\":[{operators}],\"settings\":[{settings}],\"phases\":[{phases}]}")
}

const cool = `{"name":"cool","required":["cooling"]}`

expect problem(cool) == "none"
expect problem("").contains("needs a phase")
expect problem(cool, operators: "").contains("needs an operator")
expect problem("{cool},{cool}").contains("lists a phase twice")
expect problem(cool, `{"name":"energy"},{"name":"energy"}`).contains("lists a setting twice")
expect problem(`{"name":"cool","required":[]}`).contains("needs a required participant")
expect problem(`{"name":"cool","required":["a"],"optional":["a"]}`).contains("participant twice")
expect problem(`{"name":"cool down","required":["a"]}`).contains("must be a lower-case letter")
expect problem(`{"name":"cool","required":["a"],"term":[]}`).contains("term")

// ## Terms

// What's wrong with the example's terms, after one change to them.
fn problem_after(from: Str, to: Str) -> Text {
  problem_in(helpers.terms_plan_json.replace(from, to)).trim_prefix("the plan has bad terms ")
}

// The entry whose last need is `last` gets one more.
fn problem_with_need(last: Str, added: Str) -> Text {
  problem_after("\"{last}\"]", "\"{last}\", {json.quote(added)}]")
}

test "what an entry leaves out is as it is for a participant with no entry" {
  entry = `{"who": "cooling", "needs": ["coolant"], "max_lease_ms": 60000}`
  plan = helpers.read_plan(helpers.terms_plan_json.replace(entry, each(`{"who": "cooling"}`, "")))
  expect plan.terms_of(Seat { phase: "cool", participant: "cooling" })
    == Terms { needs: [], max_lease: 24h }
}

test "an entry is for someone in its phase, who has no other there" {
  (who, reason) =
    each(("timing", "they aren't in that phase"), ("cooling", "they have a second entry"))
  expect problem_after("60000}", "60000}, \{\"who\": \"{who}\"}")
    == "for {who} in phase cool: {reason}"
}

test "the longest lease is from a millisecond to a day" {
  expect problem_after("60000", each("1", "86400000")) == "none"
  expect problem_after("60000", each("0", "-1", "86400001", "99999999999999999999", "0.5", "null"))
    .starts_with(`for cooling in phase cool: "max_lease_ms": `)
}

test "a need that's malformed is refused" {
  need = each("cool/", "/cooling", "/", "", "cool/cooling/x", "Energy", "energy@1", "1.1")
  found = problem_with_need("cool/cooling", need)
  expect found.starts_with("for timing in phase align: the need ")
    and found.contains("is malformed")
}

test "a need that's repeated is refused" {
  need = each("energy", "cool/cooling")
  expect problem_with_need("cool/cooling", need)
    == "for timing in phase align: the need {need} is repeated"
}

test "an entry of the wrong shape is refused, in its participant's name if it has one" {
  expect problem_after(`["coolant"]`, each("[7]", `"coolant"`))
    .starts_with("for cooling in phase cool: ")
  expect problem_after(`"needs"`, `"need"`).starts_with("for cooling in phase cool: ")
  expect problem_after(`"who": "cooling"`, `"who": "Cooling"`)
    .starts_with("for Cooling in phase cool: ")
  expect problem_after(`"who": "cooling",`, "").starts_with(`in phase cool: "who"`)
}

test "an entry has at most 80 needs" {
  (count, found) = each(
    (80, "none"),
    (81, "the plan has bad terms for a in phase cool: there are more than 80 needs"),
  )
  names = List.filled_by(count, i => "knob{i}")
  entry = json.encode(Entry { who: "a", needs: names })
  knobs = names.map(name => "\{\"name\":\"{name}\"}").join(",")
  expect problem(`{"name":"cool","required":["a"],"terms":[` + entry + "]}", knobs) == found
}

test "a need has to be in the plan" {
  need = each("power", "cool", "cool/timing", "fire/timing")
  expect problem_with_need("cool/cooling", need)
    == "for timing in phase align: the need {need} isn't in the plan"
}

test "a need can be of the same phase, but not of a later one" {
  expect problem_after(`["target"]`, `["target", "align/alignment", "align/timing"]`) == "none"
  expect problem_after(`["target"]`, `["target", "arm/timing"]`)
    == "for instruments in phase align: the need arm/timing is of a later phase"
}

test "only an optional participant can need an optional declaration" {
  expect problem_with_need("energy", "align/instruments")
    .starts_with("for instruments in phase arm: the need align/instruments is optional")

  // It's the role in the entry's phase that counts, and cooling is required in another.
  align = `{"name":"align","required":["a"],"optional":["b","cooling"],`
    + `"terms":[{"who":"cooling","needs":["align/b"]}]}`
  expect problem("{cool},{align}") == "none"
}

test "needs can't go round in a circle" {
  expect problem_with_need("cool/cooling", "align/timing")
    == `for timing in phase align: the needs go round in a circle: `
      + `"align/timing needs align/timing"`
  expect problem_with_need("cool/cooling", "align/alignment")
    == `for alignment in phase align: the needs go round in a circle: `
      + `"align/alignment needs align/timing needs align/alignment"`
}

// Each optional participant needs the next, and the first only leads into the circle.
test "a long circle is found, and is blamed on an entry that's on it" {
  names = List.filled_by(500, i => Name.of("p{i}") else panic("it's a name"))
  last_need = each("cool/a", "cool/p1")
  entries = List.filled_by(names.size, i => {
    Entry { who: names[i], needs: [names.get(i + 1).map(next => "cool/{next}") else last_need] }
  })

  found = problem(
    `{"name":"cool","required":["a"],`
      + "\"optional\":{json.encode(names)},\"terms\":{json.encode(entries)}}"
  )
  if last_need == "cool/a" {
    expect found == "none"
  } else {
    expect found.contains(
      `for p1 in phase cool: the needs go round in a circle: "cool/p1 needs cool/p2 `
    )
  }
}
