# Reviews

## 2027-01-07, at 669240a
Two bugs, both in stopping a run while the disk is failing. None was found in `UNSET` itself, or in the barrier's rules.

Each case below begins on the built server with example-plan.json, and with every phase open:

    director> SET energy 5J
    director> SET target foil
    director> SET coolant 18C
    director> START
    cooling> READY 1 cool 600000 coolant@1
    timing> READY 1 align 600000 energy@1
    alignment> READY 1 align 600000 target@1
    instruments> READY 1 arm 600000 1.3
    timing> READY 1 arm 600000 1.2

### Bug 1: an ABORT or WITHDRAW is lost behind a save that fails after more than a minute
**Input.** Have the next write hang for 65 seconds, and then fail:

    strace -f -p PID -e trace=pwrite64 -e inject=pwrite64:delay_enter=65s:error=EIO:when=1

The director sends `UNSET target\nABO`, and 0.3 seconds later `RT 1\n`, as TCP may split it. They stay connected, and wait for the reply.

**Right answer.** `ERR down`, and the run is aborted. The whole `ABORT` had reached the server a minute earlier. README.md and NOTES.md both say that such a request is carried out, and rule 8 says that the disk can't stop an abort.

**What it did.** `ERR down`, but `STATUS` then gave `OK run=1 state=running phase=arm holding=- open=cool,align,arm`, and `FINISH 1` gave `OK run=1 state=finished`.

These were lost in the same way:
- A `WITHDRAW` that arrives in one piece, after another line was split: `SET coolant 20C\nSTA`, then `TUS\n`, then `WITHDRAW 1.1\n`.
- An `ABORT` in a single write of 5 KB: `UNSET target`, 500 lines of `RENEW 1.1`, and `ABORT 1`.

All three went wrong with waits of 65, 80, 100 and 130 seconds, and were right with 5, 35 and 55. An `ABORT` that came whole, straight after a whole `UNSET`, was always carried out. So was a split one behind a save that succeeded after 70 seconds.

### Bug 2: if the log is a file on the failing disk, every client waits for that disk
**Input.** Start the server with `2> log`. Have writes to the data fail, and writes to the log take 8 seconds. Give strace a `-P` with the full path of the log, and of each file in the data folder:

    strace -f -p PID -P … -e inject=pwrite64:error=EIO -e inject=write,writev:delay_enter=8s

The director sends `UNSET target`, and 3 seconds later opens another connection and sends `ABORT 1`.

**Right answer.** `OK run=1 state=aborted` at once. That's rule 8, and README.md says that other requests "go on at once, whether the disk is slow, full or failing". Nothing tells the operator to keep the log off that disk.

**What it did.** The reply took 6.7 seconds. Also:
- When the log's write hung, a `RENEW` and then a new connection each got no answer in the 5 seconds that they were given.
- With one fault for the log and the data alike (`inject=write,writev,pwrite64,fsync,fdatasync:error=EIO:delay_enter=3s`), a subsystem that renewed a 2-second lease every half second lost it. About 30 seconds in, its `RENEW` waited 3 seconds and got `ERR not_standing`.

With the data failing and the log healthy, nobody waited.

### Gaps for the owner to decide
Each was seen, and none is counted as a bug.
1. **A cleared target can come back after a crash, through a `SET` that was refused.** `UNSET target` got `OK`. With syncs and truncation failing, `SET target gold` got `ERR down`, and `GET` still gave `ERR unset`. After a kill and a restart, `GET` gave `revision=3 value=gold`. README.md warns of this.
2. **Without terms, a run can finish with no target.** After `UNSET target` on the example plan, alignment and instruments declared again with no basis, and `FINISH 1` got `OK`. README.md says so, but the example is what people will copy.
3. **A caller that hangs up without reading can lose an `ABORT`, on a healthy disk.** One sent `AUTH`, `UNSET target`, `UNSET energy` and `ABORT 1` in one write, and closed. Both settings were cleared, and the run went on. README.md promises nothing for a request with no reply.
4. **Retries on a hung disk can fill the server.** A caller that sends `UNSET` and hangs up keeps its place until the disk answers. After about 450 of those with a limit of 1,024 files, or 9,900 with 20,000, the director's new connection got `ERR full`, and so couldn't send `ABORT`. A connection that was already open still worked.

Three limits that NOTES.md lists are as it describes them. An older copy of the data brought a cleared `foil` back, even with `DATA_THERE=1`. A slow watcher got over 4,000 old lines of news first. The widest `BOARD` fitted with 2,000 lines, and reset its connection with 4,000.

### What else was tried, with nothing wrong
- **`UNSET`:** with and without terms, twice over, by a visitor, and with a late `READY` for the old revision.
- **Lines:** 8,191 to 8,194 bytes with LF and CR LF, cut short by a hang-up, with odd characters and huge numbers, and after 100 idle seconds. A good token after 100 bad ones.
- **Plans and tokens:** misspelled and repeated keys, nulls, deep nesting, a file that's empty, doubled or cut short, and a token that two people share.
- **The disk:** writes or syncs that hung or failed for over five minutes, during which `RENEW` took about 1 ms at worst. The data folder removed, renamed, replaced or cut short while in use, reached through a link, and opened by a second server.
- **Crashes:** 40 kills while three callers made 300,000 `SET`s and `UNSET`s. No confirmed change was lost, and no revision had two values.
- **Size:** 5,000 declarations with up to 50 needs each were made in under 5 seconds, and cleared in 10 ms during a flood of `BOARD`s. 400 watchers all heard of an `UNSET` within 4 ms. The server also runs on one core.

### What's called proved
In a scratch copy, all 146 claims were still proved with these four slips made together. So none of these mistakes is ruled out by a proof, though the committed code makes none of them:
- The saving task reports success when the store has failed.
- A `SET` or `UNSET` is applied to the barrier from before its save, which undoes any `WITHDRAW` or `ABORT` made during the wait.
- `Barrier.abort` ends the run, and only then refuses a caller who isn't an operator.
- Reading the plan makes operators of people whom the file doesn't list as operators.

## 2027-01-07, a second look, at 4b4f7db
Two more bugs, both seen on the built server. The code hasn't changed since the review above, so bugs 1 and 2 are still open. Each case begins as those do, with every phase open, unless it names another plan.

### Bug 3: a slow watcher's ABORT, WITHDRAW or RENEW is late or lost, on a healthy disk
**Input.** The director sends `WATCH`, and keeps reading, at 10 lines a second through an ordinary 8 KB buffer. To put them behind, instruments sends `READY 1 align 60000` and withdraws it again, 10,000 times in 5 seconds. It's optional there, so every phase stays open. The director then sends `ABORT 1` on the watching connection. Five seconds later, another connection sends `FINISH 1`.

**Right answer.** The run is aborted at once, and `FINISH 1` gets `ERR wrong_run`. The reply may come late, behind the old news, but rule 8 says that an abort "takes effect at once". README.md says that a watcher's "connection can still be used", and asks for a second one only behind a `SET`, `UNSET`, `START` or `FINISH`.

**What it did.** `STATUS` on another connection showed every phase open for those 5 seconds, and `FINISH 1` got `OK run=1 state=finished`. With no `FINISH`, the abort took effect after 16 seconds. Also:
- With cooling as that watcher, the run was finished in the same way 5 seconds after its `WITHDRAW 1.1`.
- With cooling as that watcher, renewing a 3-second lease every half second, the board came to say `cause=expired`.
- If the director had stopped reading, the `ABORT` was never carried out, though it was sent while they were still connected. They were later dropped, and `FINISH 1` succeeded 90 seconds after the `ABORT`.
- A larger plan needs no such churn. Take 50 subsystems in each of 20 phases, as in test/large.stet. After one rehearsal's 1,000 declarations, made in 1.3 seconds, the `ABORT` took 4.9 seconds. After two rehearsals at 100 declarations a second, with the director reading a line a second, it took 40.

A watcher that kept up aborted at once, and kept its lease. On the example plan, a slow one also aborted at once after a steady 100 changes a second.

### Bug 4: a SET from a connection that has hung up undoes the UNSET or SET that was sent to settle it
**Input.** Have the next write take 4 seconds, and succeed:

    strace -f -p PID -e trace=pwrite64 -e inject=pwrite64:delay_enter=4s:when=1

The director sends `SET energy 7J\nSET target gold\n` in one write, has no reply after 2 seconds, and closes the connection. Half a second later they connect again, send `UNSET target`, and wait for its `OK`. A second after that, they send `GET target`.

**Right answer.** `ERR unset target`. Rule 15 says that only a later `SET` gives it a value, and nobody sent one. The director did just what README.md says will settle a request with no reply: "repeat the `SET` or `UNSET` that you want until it gets `OK`. Wait for that before you change the real equipment." NOTES.md does say that a request behind a save has no place in the order yet. It's counted all the same, since README.md's advice then gives a wrong setting with no warning.

**What it did.** The `UNSET` got `OK`, and then `GET target` gave `OK revision=3 value=gold`, as it also did after a restart.

It undoes a `SET` too. With `SET target gold\nSET energy 500J\n` abandoned, `SET energy 5J` got `OK revision=1`, and `GET energy` then gave `revision=2 value=500J`. When the abandoned connection had sent just one `SET`, the `UNSET` held.

### More gaps for the owner to decide
Each was seen, and none is counted as a bug.

5. **A run can be finished past an `UNSET` that was sent first.** With a setting `note` added to the plan and a 4-second save, the director sent `SET note x\nUNSET target\n`. A `FINISH 1` on another connection a second later got `OK`. NOTES.md allows this, by the same rule as in bug 4. A `FINISH` that was waiting behind an `UNSET` that got `ERR down` also got `OK`.
6. **Many watchers can cost a short lease.** With 500 watchers, while 5,000 declarations were made, renewed all together and left to expire, another subsystem's `RENEW` waited up to 1.1 seconds. It lost a 1-second lease that it renewed four times a second. With 1,000 watchers the wait was 2.3 seconds. With 200 watchers and 2,000 declarations it was 0.3, and the lease held.
7. **A blank line costs the `ABORT` behind it.** `STATUS\n\nABORT 1\n` got the status and `ERR unknown_command`, which closed the connection, and the run went on. Someone who is typing could easily do that.
8. **A setting that comes back into the plan has its old value.** `target` was dropped for one start, where `UNSET` gave `ERR no_such_setting`, and was `foil` again once it was put back. NOTES.md says only that it keeps its revision.
9. **A token can end up in the log.** With an entry in `TOKENS` written as `token:name`, the server rightly refused to start, but printed the token as the name that isn't valid.

### What else was tried, with nothing wrong
- **Upgrades:** data from the build before `UNSET` (fd3a4a5) opened, after a kill and after a clean stop. That build could open it again until a setting was cleared, and then refused it and left it usable.
- **Damage:** one bit flipped at some 400 places in the data, and each of its files removed, with `DATA_THERE=1`. The server refused to start, or still had `target` cleared.
- **Recovery:** after a `SET` failed on a full, read-only or over-quota disk, or in its sync, an `UNSET` that changed nothing got `OK` as soon as the fault ended, and held through a kill. Over 40,000 `SET`s each, with writes, syncs or the store's rewriting of its files failing along the way, ended with the last confirmed value.
- **Signals:** SIGTERM, SIGINT, SIGHUP and SIGQUIT during a slow `UNSET` with a `FINISH` waiting, and a pause past the end of a lease. No run was finished.
- **Lines:** values such as `HTTP/1.1`, `-` and `NEWS`, a half-closed connection, and `WATCH` twice. Lines that were all split for 75 seconds, and a watcher's split `ABORT` behind a save that took 70.
- **Tokens:** empty, cut short, with a colon, a space, a NUL or an accent, and two for one name.
- **Long use:** a million renewals and 10,000 watchers that came and went left memory at 6 MB. With 20,000 settings and 1,000 declarations, `RENEW` took 19 ms at worst. With no watchers, the expiry of 10,000 leases held it up for half a second at worst.
