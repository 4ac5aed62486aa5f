// Starts the real main on a simulated network, disk and clock.
import server/scenarios { close, start }
import /src/helpers
import /src/main
import ./callers { callers, play, sign_in, sign_in_everyone, token_of }

pub fn tokens_setting(names: [Text]) -> Text {
  "TOKENS={names.map(name => "{name}:{token_of(name)}").join(",")}"
}

// Starts the server with the example plan. Each caller is signed in on a connection of that name.
pub fn with_server(scenario: fn()) { with_plan(helpers.example_plan_json, scenario) }

pub fn with_plan(plan_json: [u8], scenario: fn()) {
  scenarios.run(
    main.main,
    settings: [tokens_setting(callers), "--listen", "127.0.0.1:8090", "--plan", "plan.json"],
    files: [("plan.json", plan_json)],
    () => {
      sign_in_everyone()
      scenario()
    },
  )
}

// The example plan with one more setting, which can change without withdrawing anything.
pub const plan_with_note =
  helpers.example_plan_json.replace(`"settings": [`, `"settings": [{"name": "note"},`)

pub const plan_needing_target = helpers.example_plan_json.replace(
  `"optional": ["instruments"]`,
  `"optional": ["instruments"], "terms": [{"who": "alignment", "needs": ["target"]}]`,
)

// Starts the server and opens every phase, with someone relying on each setting but `note`. The
// deputy is a second connection with the director's token.
pub fn with_every_phase_open(
  plan_json: [u8] = plan_with_note,
  cooling_lease_ms: Int = 600_000,
  scenario: fn(),
) {
  with_plan(plan_json, () => {
    sign_in("deputy", "director")
    play("""
      director> SET energy 5J
      OK revision=1 withdrawn=- back=0 run=0 state=idle
      director> SET target foil
      OK revision=1 withdrawn=- back=0 run=0 state=idle
      director> SET coolant 18C
      OK revision=1 withdrawn=- back=0 run=0 state=idle
      director> START
      OK run=1 state=running phase=cool holding=cooling open=-
      cooling> READY 1 cool {cooling_lease_ms} coolant@1
      OK id=1.1 run=1 state=running phase=align holding=timing,alignment open=cool
      timing> READY 1 align 600000 energy@1
      OK id=1.2 run=1 state=running phase=align holding=alignment open=cool
      alignment> READY 1 align 600000 target@1
      OK id=1.3 run=1 state=running phase=arm holding=timing,instruments open=cool,align
      instruments> READY 1 arm 600000 1.3
      OK id=1.4 run=1 state=running phase=arm holding=timing open=cool,align
      timing> READY 1 arm 600000 1.2
      OK id=1.5 run=1 state=running phase=arm holding=- open=cool,align,arm
      """)

    scenario()
  })
}

// Starts the server after it has stopped, and signs each caller in on a new connection.
pub fn start_again() {
  start([])
  for name in callers { close(name) }
  sign_in_everyone()
}
