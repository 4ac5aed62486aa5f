// Parts of the replies that the example plan gives.

pub const before_any_run = "withdrawn=- back=0 run=0 state=idle"
pub const at_start = "phase=cool holding=cooling open=-"
pub const cooled = "phase=align holding=timing,alignment open=cool"
pub const awaiting_cooling = "run=1 state=running {at_start}"
pub const awaiting_alignment = "run=1 state=running phase=align holding=alignment open=cool"
pub const awaiting_instruments = "run=1 state=running phase=arm holding=instruments open=cool,align"
pub const all_open = "run=1 state=running phase=arm holding=- open=cool,align,arm"
pub const aborted = "run=1 state=aborted"
