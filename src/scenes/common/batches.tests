// Random lines with a withdrawal or an abort among them, to send while every phase is open.
import random
import ./statuses { aborted, all_open, awaiting_cooling, awaiting_instruments }

// Requests that leave every phase open, whether they're carried out or dropped.
const harmless_requests: List<Text> = [
  "STATUS",
  "BOARD",
  "WATCH",
  "FINISH 2",
  "SET note x",
  "UNSET note",
  "RENEW 1.1",
  "ABORT 2",
  "WITHDRAW",
  "GET energy".pad_end(8_192),
]

// Something for the director to send, and the status that it has to lead to.
pub data Batch { text: Text, status: Text }

// Only whole lines count, and none behind a line that's too long or isn't a command.
pub fn random_batch(edit rng: random.Rng) -> Batch {
  stops = [
    Batch { text: "ABORT 1\n", status: aborted },
    Batch { text: "WITHDRAW 1.5\nWITHDRAW 1.4\nABORT 1\r\n", status: aborted },
    Batch { text: "WITHDRAW 1.1\n", status: awaiting_cooling },
    Batch { text: "{"WITHDRAW 1.1".pad_end(8_192)}\r\n", status: awaiting_cooling },
    Batch { text: "WITHDRAW 1.4\nHELLO\nABORT 1\n", status: awaiting_instruments },
    Batch { text: "{"WITHDRAW 1.1".pad_end(8_193)}\nABORT 1\n", status: all_open },
  ]

  stop = stops[rng.below(stops.size)]
  var lines = List.filled_by(rng.below(8), _ => {
    "{harmless_requests[rng.below(harmless_requests.size)]}\n"
  })

  lines.insert(rng.below(lines.size + 1), "RENEW 1.1\n".repeat(rng.below(2) * 1_000))
  lines.insert(rng.below(lines.size + 1), stop.text)
  Batch { text: lines.join("") + "ABORT 1"[..rng.below(8)], status: stop.status }
}
