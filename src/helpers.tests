import json
import ./plan { Plan }

pub const example_plan_json: [u8] = embed "../example-plan.json"

pub fn example_plan() -> Plan {
  json.decode<Plan>(example_plan_json) catch e { panic("the example plan is wrong: {e}") }
}
