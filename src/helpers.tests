import json
import ./plan { Plan }
import ./plan_file { PlanFile }

pub const example_plan_json: [u8] = embed "../example-plan.json"

// The example plan, with terms.
pub const terms_plan_json = [
  `{"operators": ["director"],`,
  ` "settings": [`,
  `  {"name": "energy"}, {"name": "target"}, {"name": "coolant", "set_by": ["cooling"]}],`,
  ` "phases": [`,
  `  {"name": "cool", "required": ["cooling"], "terms": [`,
  `   {"who": "cooling", "needs": ["coolant"], "max_lease_ms": 60000}]},`,
  `  {"name": "align", "required": ["timing", "alignment"], "optional": ["instruments"], "terms": [`,
  `   {"who": "alignment", "needs": ["align/timing", "target"]},`,
  `   {"who": "timing", "needs": ["energy", "cool/cooling"]},`,
  `   {"who": "instruments", "needs": ["target"]}]},`,
  `  {"name": "arm", "required": ["timing", "instruments"], "terms": [`,
  `   {"who": "instruments", "needs": ["align/alignment", "energy"], "max_lease_ms": 30000}]}]}`,
].join("\n")

pub fn read_plan(plan_json: [u8]) -> Plan {
  json.decode_strict<PlanFile>(plan_json).to_plan() catch e { panic("the plan is wrong: {e}") }
}

pub fn example_plan() -> Plan { read_plan(example_plan_json) }
