fn problem(phases: Str, settings: Str = "", operators: Str = `"director"`) -> Text {
  text = "\{\"operators\":[{operators}],\"settings\":[{settings}],\"phases\":[{phases}]}"
  _ = json.decode_strict<Plan>(text) catch e { return "{e}" }
  "none"
}

const cool = `{"name":"cool","required":["cooling"]}`

expect problem(cool) == "none"
expect problem("").contains("needs a phase")
expect problem(cool, operators: "").contains("needs an operator")
expect problem("{cool},{cool}").contains("lists a phase twice")
expect problem(cool, `{"name":"energy"},{"name":"energy"}`).contains("lists a setting twice")
expect problem(`{"name":"cool","required":[]}`).contains("needs a required participant")
expect problem(`{"name":"cool","required":["a"],"optional":["a"]}`).contains("participant twice")
expect problem(`{"name":"cool down","required":["a"]}`).contains("must be a lower-case letter")
