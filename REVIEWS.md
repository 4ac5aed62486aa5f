# Reviews

## 2027-01-07, at 669240a
Two bugs, both in stopping a run while the disk is failing. None was found in `UNSET` itself, or in the barrier's rules.

Each case below begins on the built server with example-plan.json, and with every phase open:

    director> SET energy 5J
    director> SET target foil
    director> SET coolant 18C
    director> START
    cooling> READY 1 cool 600000 coolant@1
    timing> READY 1 align 600000 energy@1
    alignment> READY 1 align 600000 target@1
    instruments> READY 1 arm 600000 1.3
    timing> READY 1 arm 600000 1.2

### Bug 1: an ABORT or WITHDRAW is lost behind a save that fails after more than a minute
**Input.** Have the next write hang for 65 seconds, and then fail:

    strace -f -p PID -e trace=pwrite64 -e inject=pwrite64:delay_enter=65s:error=EIO:when=1

The director sends `UNSET target\nABO`, and 0.3 seconds later `RT 1\n`, as TCP may split it. They stay connected, and wait for the reply.

**Right answer.** `ERR down`, and the run is aborted. The whole `ABORT` had reached the server a minute earlier. README.md and NOTES.md both say that such a request is carried out, and rule 8 says that the disk can't stop an abort.

**What it did.** `ERR down`, but `STATUS` then gave `OK run=1 state=running phase=arm holding=- open=cool,align,arm`, and `FINISH 1` gave `OK run=1 state=finished`.

These were lost in the same way:
- A `WITHDRAW` that arrives in one piece, after another line was split: `SET coolant 20C\nSTA`, then `TUS\n`, then `WITHDRAW 1.1\n`.
- An `ABORT` in a single write of 5 KB: `UNSET target`, 500 lines of `RENEW 1.1`, and `ABORT 1`.

All three went wrong with waits of 65, 80, 100 and 130 seconds, and were right with 5, 35 and 55. An `ABORT` that came whole, straight after a whole `UNSET`, was always carried out. So was a split one behind a save that succeeded after 70 seconds.

### Bug 2: if the log is a file on the failing disk, every client waits for that disk
**Input.** Start the server with `2> log`. Have writes to the data fail, and writes to the log take 8 seconds. Give strace a `-P` with the full path of the log, and of each file in the data folder:

    strace -f -p PID -P … -e inject=pwrite64:error=EIO -e inject=write,writev:delay_enter=8s

The director sends `UNSET target`, and 3 seconds later opens another connection and sends `ABORT 1`.

**Right answer.** `OK run=1 state=aborted` at once. That's rule 8, and README.md says that other requests "go on at once, whether the disk is slow, full or failing". Nothing tells the operator to keep the log off that disk.

**What it did.** The reply took 6.7 seconds. Also:
- When the log's write hung, a `RENEW` and then a new connection each got no answer in the 5 seconds that they were given.
- With one fault for the log and the data alike (`inject=write,writev,pwrite64,fsync,fdatasync:error=EIO:delay_enter=3s`), a subsystem that renewed a 2-second lease every half second lost it. About 30 seconds in, its `RENEW` waited 3 seconds and got `ERR not_standing`.

With the data failing and the log healthy, nobody waited.

### Gaps for the owner to decide
Each was seen, and none is counted as a bug.
1. **A cleared target can come back after a crash, through a `SET` that was refused.** `UNSET target` got `OK`. With syncs and truncation failing, `SET target gold` got `ERR down`, and `GET` still gave `ERR unset`. After a kill and a restart, `GET` gave `revision=3 value=gold`. README.md warns of this.
2. **Without terms, a run can finish with no target.** After `UNSET target` on the example plan, alignment and instruments declared again with no basis, and `FINISH 1` got `OK`. README.md says so, but the example is what people will copy.
3. **A caller that hangs up without reading can lose an `ABORT`, on a healthy disk.** One sent `AUTH`, `UNSET target`, `UNSET energy` and `ABORT 1` in one write, and closed. Both settings were cleared, and the run went on. README.md promises nothing for a request with no reply.
4. **Retries on a hung disk can fill the server.** A caller that sends `UNSET` and hangs up keeps its place until the disk answers. After about 450 of those with a limit of 1,024 files, or 9,900 with 20,000, the director's new connection got `ERR full`, and so couldn't send `ABORT`. A connection that was already open still worked.

Three limits that NOTES.md lists are as it describes them. An older copy of the data brought a cleared `foil` back, even with `DATA_THERE=1`. A slow watcher got over 4,000 old lines of news first. The widest `BOARD` fitted with 2,000 lines, and reset its connection with 4,000.

### What else was tried, with nothing wrong
- **`UNSET`:** with and without terms, twice over, by a visitor, and with a late `READY` for the old revision.
- **Lines:** 8,191 to 8,194 bytes with LF and CR LF, cut short by a hang-up, with odd characters and huge numbers, and after 100 idle seconds. A good token after 100 bad ones.
- **Plans and tokens:** misspelled and repeated keys, nulls, deep nesting, a file that's empty, doubled or cut short, and a token that two people share.
- **The disk:** writes or syncs that hung or failed for over five minutes, during which `RENEW` took about 1 ms at worst. The data folder removed, renamed, replaced or cut short while in use, reached through a link, and opened by a second server.
- **Crashes:** 40 kills while three callers made 300,000 `SET`s and `UNSET`s. No confirmed change was lost, and no revision had two values.
- **Size:** 5,000 declarations with up to 50 needs each were made in under 5 seconds, and cleared in 10 ms during a flood of `BOARD`s. 400 watchers all heard of an `UNSET` within 4 ms. The server also runs on one core.

### What's called proved
In a scratch copy, all 146 claims were still proved with these four slips made together. So none of these mistakes is ruled out by a proof, though the committed code makes none of them:
- The saving task reports success when the store has failed.
- A `SET` or `UNSET` is applied to the barrier from before its save, which undoes any `WITHDRAW` or `ABORT` made during the wait.
- `Barrier.abort` ends the run, and only then refuses a caller who isn't an operator.
- Reading the plan makes operators of people whom the file doesn't list as operators.
