// The plans that the model rehearses. They have their own types, and reach the real code as JSON.
import json { Json }
import random

pub data Entry is Json { who: Text, needs: List<Text> = [], max_lease_ms: Int = 86_400_000 }

pub data Phase is Json {
  name: Text,
  required: List<Text>,
  optional: List<Text> = [],
  terms: List<Entry> = [],
}

pub data Setting is Json { name: Text, set_by: List<Text> = [] }
pub data Plan is Json { operators: List<Text>, settings: List<Setting>, phases: List<Phase> }

// A plan may name any of these. Requests use them all, whether or not it does.
pub const callers: List<Text> = ["director", "cooling", "timing", "alignment", "instruments"]
pub const setting_names: List<Text> = ["energy", "target", "coolant"]
pub const phase_names: List<Text> = ["cool", "align", "arm", "charge", "fire"]

// Returns from `fewest` to `most` different names, in any order.
fn some_of(edit rng: random.Rng, names: [Text], fewest: Size, most: Size) -> List<Text> {
  var shuffled = copy names
  rng.shuffle(edit shuffled)
  shuffled.truncate(fewest + rng.below(most - fewest + 1))
  shuffled
}

// An operator may also be a participant, a setting may have several owners, and a caller may have
// no part at all.
pub fn random_plan(edit rng: random.Rng) -> Plan {
  var plan = Plan { operators: some_of(edit rng, callers, 1, 2), settings: [], phases: [] }
  for name in some_of(edit rng, setting_names, 0, 3) {
    plan.settings.push(Setting { name, set_by: some_of(edit rng, callers, 0, 2) })
  }

  for name in some_of(edit rng, phase_names, 1, 5) {
    var required = some_of(edit rng, callers, 1, 4)
    optional = required.split_off(1 + rng.below(required.size))
    plan.phases.push(Phase { name, required, optional })
  }

  plan
}

// Gives most participants an entry. Each needs only those that come before it in a random order, so
// there's no circle, and then the entries are shuffled.
pub fn Plan.add_random_terms(edit self, edit rng: random.Rng, tick_ms: Int) {
  var for_anyone = @settings.map(setting => copy setting.name), for_optional = List<Text>()
  for edit phase in @phases {
    var members = phase.required + phase.optional
    rng.shuffle(edit members)
    for who in members {
      is_required = phase.required.has(who)
      allowed = if is_required { copy for_anyone } else { for_anyone + for_optional }
      var entry = Entry { who, needs: some_of(edit rng, allowed, 0, 3) }
      if rng.below(2) == 0 { entry.max_lease_ms = tick_ms * (25 + rng.below(15)) }
      if rng.below(4) > 0 { phase.terms.push(entry) }

      edit needs = if is_required { for_anyone } else { for_optional }
      needs.push("{phase.name}/{who}")
    }

    rng.shuffle(edit phase.terms)
  }
}
