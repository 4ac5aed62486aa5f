# Experiment Readiness Barrier

Before an experiment at a laser facility, subsystems such as cooling, timing and alignment must all be ready for the same setup. This TCP server keeps track of that. Each subsystem tells it when it's ready and what it relied on, and the server withdraws that readiness as soon as it no longer holds. Any caller can ask which phase the group has reached, and who is holding it up.

## How it works
- The **plan** lists the phases in order, who takes part in each, the settings and the operators.
- A **run** is one attempt to get through the phases. An operator starts it, and then finishes or aborts it.
- A **setting**, such as the energy, has a value and a **revision**, which counts its changes. `energy@2` means the energy as it was after its second change.
- A **declaration** is one participant's word that it's ready for one phase. It gets an id, such as `1.3` for the third in run 1.
- A declaration's **basis** is what it relied on: settings at their revisions, and other declarations by their ids.
- Its **lease** is how many milliseconds it lasts unless it's renewed, so that a subsystem that has died doesn't stay ready.

A phase opens when all of its required participants are ready, and the phases before it are open. When a setting changes or is cleared, a lease ends or a declaration is taken back, the server withdraws whatever relied on it, directly or through others, and nothing else. The group then steps back to the first phase that has lost someone.

[NOTES.md](NOTES.md) has the rules that always hold, and the finer points that this page leaves out.

## Running it
This starts the server on [example-plan.json](example-plan.json), whose phases are `cool`, `align` and `arm`:

```bash
stet build
secret=0123456789abcdef
export TOKENS=director:director-$secret
for name in cooling timing alignment instruments; do TOKENS+=,$name:$name-$secret; done
tmp/main --listen 127.0.0.1:7400 --plan example-plan.json --data data
```

- **In the plan,** operators may change any setting, and others may change those that list them in `set_by`. A phase's `optional` participants may declare and be relied on, but never hold it. A phase may also have [terms](#terms).
- **TOKENS** gives everyone in the plan a token, as `name:token`. Anyone else who has one may only read. An entry that's written backwards can put the token in the log. The tokens above are only examples. Use random ones, and a trusted network or a tunnel, since nothing is encrypted.
- **The data folder** keeps the settings and the number of the latest run. A restart ends the run. After the first start, set `DATA_THERE=1`, so that the server won't count runs from 1 again if the folder goes missing.

## A rehearsal
With the server running on a new data folder, paste this into another bash. It defines `call`, which signs in as a caller, sends one request and prints the reply.

```bash
call() {
  exec 3<> /dev/tcp/127.0.0.1/7400
  printf 'AUTH %s-0123456789abcdef\n%s\n' "$1" "${*:2}" >&3
  read -r _ <&3 && read -r reply <&3 && echo "$reply"
  if [[ $reply =~ ^OK\ lines=([0-9]+) ]]; then head -n "${BASH_REMATCH[1]}" <&3; fi
}
```

The director sets the energy and starts run 1, and the subsystems get ready. Each `READY` gives the run, the phase, a lease of ten minutes and then its basis. The comments show the replies.

```bash
call director SET energy 5J
# OK revision=1 withdrawn=- back=0 run=0 state=idle
call director START
# OK run=1 state=running phase=cool holding=cooling open=-
call cooling READY 1 cool 600000
# OK id=1.1 run=1 state=running phase=align holding=timing,alignment open=cool
call timing READY 1 align 600000 energy@1
# OK id=1.2 run=1 state=running phase=align holding=alignment open=cool
call alignment READY 1 align 600000 1.1
# OK id=1.3 run=1 state=running phase=arm holding=timing,instruments open=cool,align
call instruments READY 1 arm 600000 1.2
# OK id=1.4 run=1 state=running phase=arm holding=timing open=cool,align
```

Now the director changes the energy. Timing relied on it, and instruments relied on timing, so both are withdrawn, and the group steps back to `align`. Cooling and alignment are still ready.

```bash
call director SET energy 7J
# OK revision=2 withdrawn=1.2,1.4 back=1 run=1 state=running phase=align holding=timing open=cool
call timing READY 1 align 600000 energy@1
# ERR stale energy
call director FINISH 1
# ERR early align
```

Once they're ready for the new energy, every phase opens, and the run can be finished.

```bash
call timing GET energy
# OK revision=2 value=7J
call timing READY 1 align 600000 energy@2
# OK id=1.5 run=1 state=running phase=arm holding=timing,instruments open=cool,align
call instruments READY 1 arm 600000 1.5
# OK id=1.6 run=1 state=running phase=arm holding=timing open=cool,align
call timing READY 1 arm 600000 1.5
# OK id=1.7 run=1 state=running phase=arm holding=- open=cool,align,arm
call director FINISH 1
# OK run=1 state=finished
```

## Clearing a setting
A shot uses up its target. `UNSET` says that there's none for now, and withdraws whatever relied on it, just as a `SET` does. This follows on from the rehearsal above:

```bash
call director SET target foil
# OK revision=1 withdrawn=- back=0 run=1 state=finished
call director START
# OK run=2 state=running phase=cool holding=cooling open=-
call cooling READY 2 cool 600000 target@1
# OK id=2.1 run=2 state=running phase=align holding=timing,alignment open=cool
call director UNSET target
# OK withdrawn=2.1 back=1 run=2 state=running phase=cool holding=cooling open=-
call cooling READY 2 cool 600000 target@1
# ERR unset target
call director SET target foil
# OK revision=3 withdrawn=- back=0 run=2 state=running phase=cool holding=cooling open=-
```

Until that `SET`, the setting is shown like one that was never set, through new runs and restarts. Clearing it uses up a revision, and the count goes on, so a late `READY` for the last foil can't count for the next. Clearing one that has no value is no change.

A cleared setting holds a phase only if the [terms](#terms) make someone need it. Otherwise they can declare without naming it.

## Terms
So far, each subsystem has chosen what to rely on, and for how long. A phase's `terms` let the plan insist:

```json
{
  "operators": ["director"],
  "settings": [{ "name": "energy" }, { "name": "coolant", "set_by": ["cooling"] }],
  "phases": [
    { "name": "cool", "required": ["cooling"], "terms": [
      { "who": "cooling", "needs": ["coolant"], "max_lease_ms": 60000 }
    ] },
    { "name": "align", "required": ["timing", "alignment"], "terms": [
      { "who": "timing", "needs": ["energy", "cool/cooling"] },
      { "who": "alignment", "needs": ["align/timing"] }
    ] }
  ]
}
```

A need is a setting, or `phase/participant` for that participant's declaration for that phase. Left out, `needs` is empty and `max_lease_ms` is 86400000, as they are for a participant with no entry. Terms bind optional participants too.

A `READY` has to name each need in its own basis, and relying on one through another declaration isn't enough. It may name more, and the server never adds to it. `NEEDS` says what to get ready for. To try it, save that plan as terms-plan.json, and start the server again with `--plan terms-plan.json` and a new data folder.

```bash
call director START
# OK run=1 state=running phase=cool holding=cooling open=-
call timing NEEDS align timing
# OK lines=2 max_lease_ms=86400000 run=1 state=running phase=cool holding=cooling open=-
# energy unset
# cool/cooling waiting
call director SET energy 5J
# OK revision=1 withdrawn=- back=0 run=1 state=running phase=cool holding=cooling open=-
call cooling SET coolant 18C
# OK revision=1 withdrawn=- back=0 run=1 state=running phase=cool holding=cooling open=-
call cooling READY 1 cool 60000 coolant@1
# OK id=1.1 run=1 state=running phase=align holding=timing,alignment open=cool
call timing NEEDS align timing
# OK lines=2 max_lease_ms=86400000 run=1 state=running phase=align holding=timing,alignment open=cool
# energy basis=energy@1 value=5J
# cool/cooling basis=1.1
call timing READY 1 align 60000 1.1
# ERR missing energy
call timing READY 1 align 60000 energy@1 1.1
# OK id=1.2 run=1 state=running phase=align holding=alignment open=cool
```

A need is `unset` if the setting has no value, and `waiting` if no declaration stands there. Needs are always listed in the order of their entry.

**Bad terms** stop the server from starting, with exit code 2 and a message that gives the entry's phase and participant, and the reason:
- An entry for someone who isn't in the phase, or a second one for them.
- A need that's malformed, repeated, not in the plan or of a later phase.
- More than 80 needs, or a `max_lease_ms` outside 1 to 86400000.
- A required participant's need for an optional declaration.
- Needs that go round in a circle.

## The protocol
A request is a line of words, of at most 8,192 bytes. Its reply is `OK` with `name=value` fields, or `ERR` with a reason. Lists have commas, and an empty one is `-`. A connection's requests are carried out one at a time, so if it's waiting for a `SET`, `UNSET`, `START` or `FINISH`, send an urgent `WITHDRAW` or `ABORT` on another. A blank line is an unknown command, so it closes the connection.

| Request | What it does | Reply |
|-|-|-|
| `AUTH token` | Signs in. It has to be the first line | `name` |
| `STATUS` | Says where the group is | the status |
| `WATCH` | Asks for news, as below | |
| `BOARD` | Shows each participant of each phase as `waiting`, `ready` with its basis, or `withdrawn` with the cause. A `waiting` or `withdrawn` line ends with `blocked`, the needs that are unset or waiting, if there are any | `lines` and the status, and then that many lines |
| `GET setting` | Reads a setting | `revision`, `value` |
| `NEEDS phase participant` | Gives that participant's terms, and the basis for each need, all as of one moment. Anyone may ask, with or without a run | `lines`, `max_lease_ms` and the status, and then a line for each need |
| `SET setting value` | Changes it. A value is up to 256 printable ASCII characters, with no spaces | `revision`, `withdrawn`, `back`, the status |
| `UNSET setting` | [Takes its value away](#clearing-a-setting). It's allowed and refused as `SET` is | `withdrawn`, `back`, the status |
| `READY run phase lease_ms basis…` | Declares the caller ready, for up to a day, or less if its terms say so. Each word of the basis is `setting@revision` or a declaration's id | `id`, the status |
| `RENEW id` | Starts the lease of the caller's declaration again | the status |
| `WITHDRAW id` | Takes the caller's declaration back. An operator may take back anyone's | `withdrawn`, `back`, the status |
| `START` | Begins the next run | the status |
| `ABORT run` | Ends the run | the status |
| `FINISH run` | Ends the run, if every phase is open | the status |

**The status** is `run` and `state`, which is `running`, `aborted`, `finished`, or `idle` if no run has begun since the server started. A running one also has `phase`, the first that isn't open, `holding`, who isn't ready for it, and `open`, the phases that are. Once they all are, `phase` is the last and `holding` is `-`. `back` is the number of phases that a request closed. The status is worked out once the request has been carried out, so it also shows what happened while the request waited for the disk.

**A caller needn't read** for its requests to be carried out, within the [limits](#limits). Its replies wait for it, in order, and no older news follows one. It's dropped once it has read nothing for a minute with the network's buffers full. If it hangs up or is dropped, each whole `WITHDRAW` or `ABORT` that had reached the server is still carried out, and its other requests may be. Nothing is carried out behind a failed sign-in, an unknown command or a line that's too long.

**After `WATCH`,** the server sends `NEWS` and the status at once, after each change to the run or its declarations other than a renewal, and at least every 5 seconds. News comes between replies, so the connection can still be used, though its news waits behind its own `SET`, `UNSET`, `START` or `FINISH`. A slow reader first gets the old news that's already on its way, which may be thousands of lines, and then skips to the latest. So during a run, news also has `withdrawals`, the number there have been. If the news stops, treat every phase as closed.

**A watcher that may be behind** should send `STATUS` on the same connection, and act on nothing that comes before the reply. That reply is from when the request was carried out, so one that was long in coming is old too. It isn't cut off for falling behind, and nothing in the news says how old it is.

| `ERR` | Why |
|-|-|
| `bad_arguments` | An argument is missing, malformed or out of range |
| `forbidden` | The plan doesn't let the caller do that, or the declaration is someone else's |
| `running RUN` | That run has to end first |
| `wrong_run` | The run that was named isn't under way |
| `early PHASE` | That phase isn't open yet |
| `already ID` | The caller has that declaration for the phase. To change its basis, withdraw it first |
| `stale SETTING` | The setting isn't at that revision |
| `not_standing ID` | That declaration has been withdrawn, or was never made |
| `unset SETTING`, `no_such_setting SETTING`, `no_such_phase PHASE` | It has no value, or isn't in the plan |
| `no_such_participant NAME` | `NEEDS` named someone who isn't in that phase |
| `missing NEEDS` | The basis leaves out these needs. The reasons above come first |
| `lease_too_long LIMIT` | The lease is over the caller's `max_lease_ms`. `missing` comes first |
| `sign_in_first`, `bad_token`, `try_later`, `unknown_command`, `too_long`, `full`, `down` | The server also closes the connection |

## Slow and failing disks
**Only `SET`, `UNSET` and `START` need the disk.** They and `FINISH` take turns in the order in which their whole lines reached the server, even those that are waiting behind their own connection's requests. Lines that come on different connections at about the same moment may go either way. Each is judged when its turn comes, so a run can't be finished past a `SET`, `UNSET`, `WITHDRAW` or `ABORT` that came first and is still waiting. Every other request, the end of a lease and the news go on at once, whether the disk is slow, full or failing.
- A `SET` or `UNSET` takes effect in one step, once it has been saved and before its `OK`. Until then everyone sees the old value and revision, and may declare on them. That step withdraws whatever then relies on the setting, and is what `withdrawn` and `back` describe.
- A `START` begins its run once it has been saved. Until then, a request that names that run gets `wrong_run`.
- If one of them can't be saved, it gets `ERR down`, and undoes nothing that was carried out while it waited. Its connection is closed. A `WITHDRAW` or `ABORT` that was waiting on that connection is still carried out, with no reply, and its other requests are dropped and give up their turns.
- A `FINISH` on another connection goes ahead if the `SET` or `UNSET` before it couldn't be saved, so wait for that `OK` before you finish.

After `ERR down` or no reply, a request may or may not have taken effect, so check before you go on, and send a `WITHDRAW` or `ABORT` again. `GET` and `STATUS` can't settle a `SET`, `UNSET` or `START`, which may still be waiting for the disk, or turn up after a restart if the disk hadn't recovered. So send a `START` again, and repeat the `SET` or `UNSET` that you want until it gets `OK`. Wait for that before you change the real equipment.

**If the data is lost, cut short or put back from an older copy,** run numbers and revisions may be used again, and the server may not notice. A cleared setting may have its old value again, and a late `READY` could count in the wrong run, or for the wrong value. So have every subsystem forget its run, ids and revisions before the next `START`. Once a setting has been cleared, a build from before `UNSET` refuses the data folder.

## The log
The log goes to standard error. It's best kept through a pipe, as with `2> >(cat >> log)` in bash, which no client ever waits for. With a plain `2> log`, the server writes the file in the background, and leaves out the runtime's warnings and some of the store's. It still logs each failed save. Clients then wait for that file only at the report of a panic or of a `BOARD` that's too large, or if the server has warned at its start that it can't reopen the file.

## Limits
Besides what the network holds, one connection may have this much waiting. 1,000 renewals and their replies always fit.
- **10,000 requests, or 8 MiB of them.** Beyond that, the server reads its lines only as it makes room. They're carried out late, and others' requests may pass them, so a run could be finished past such an `ABORT`. But if another connection's `SET`, `UNSET`, `START` or `FINISH` has come meanwhile, the next of those four to be read gets `ERR full`. So an old `SET` still can't undo a later one.
- **100,000 replies, or 16 MiB of them** behind the one that's being sent. That's raised if the plan's longest status wouldn't fit 1,000 times. Beyond it, the connection's requests wait until it reads or is dropped, even renewals. But once the server has read a `SET`, `UNSET`, `START`, `FINISH`, `WITHDRAW` or `ABORT` among them, the first that's waiting gets `ERR full`, so nobody else is held up.

`ERR full` follows the earlier replies, and closes the connection. From that request on, the withdrawals and aborts are carried out at once, and the rest are dropped.

Hundreds of watchers on a large plan can delay a renewal enough to cost a one-second lease.

## What's proved
These hold for any plan and any order of calls. The *barrier* is the server's record of the run, the settings and the declarations. A declaration *stands* until it's withdrawn or its run ends.

The proofs cover one change to the barrier at a time. That each change starts from what the last one left, even when requests race or wait for the disk, is only tested. So is what survives a restart or a crash.

**The barrier** (src/barrier.stet and src/declarations.stet)
- A phase is open exactly when everyone who is required for it, and for each phase before it, has a standing declaration. Those who are named as holding it are exactly those who don't.
- Every standing declaration belongs to the run that's under way, hadn't expired when the barrier was last told the time, names only current revisions of settings that have a value, and rests only on other standing declarations.
- A changed or cleared setting, an expiry or a `WITHDRAW` removes exactly the declarations that relied on it, directly or through others. None of these ever opens a phase.
- Each withdrawal is recorded with a true cause: its own lease ended, a setting that it named changed, it was taken back, or a declaration that it named was withdrawn too. If several leases ended while nobody was looking, nothing that happened after a withdrawal is blamed for it. Which cause is named when two came at once is only tested.
- A run begins with nobody ready and no phase open. A withdrawn declaration or an ended run never comes back.
- A declaration is accepted exactly when its run is under way, the group has reached its phase, its participant belongs there and has none standing for it, its whole basis is current, and it meets its terms: it names each need, and its lease is within the limit.
- No command and no passing of time leaves a declaration standing outside its terms. None outlasts a change to a setting that it needs or the loss of a declaration that it needs, or is made or renewed for more than its longest lease.
- Only a declaration's owner can renew it, only they or an operator can take it back, only an operator can start or end a run, and only those whom the plan allows can change or clear a setting.
- A setting never changes without getting a higher revision, even when it's cleared.
- `UNSET` leaves a setting with no value, and no command but a `SET` of that setting gives it one.

**What a caller is told** (src/commands.stet, against the wording in src/commands_specs.stet)
- The run, the state, the phase, the holders and the open phases in each status are the barrier's, in a reply or in news. `withdrawn` lists exactly what the command removed, and `back` is how many phases it closed. `id` is the new declaration's, and `revision` is the setting's after the `SET`.
- `GET` gives the setting's value and revision, and is refused if it has no value. During a run, the board has a line for each participant of each phase, with their standing declaration, or else the recorded cause of their last withdrawal, or else `waiting`. `blocked` lists exactly their needs that are unset or waiting.
- `NEEDS` gives the participant's longest lease, and for each need in order, the current revision and value or the standing declaration's id, if there is one.
- A command is accepted exactly when the rules above allow it for its caller, though its save may still fail. A declaration is made in the caller's name, with the phase, lease and basis that they gave. No command makes anyone else ready, or extends their lease.

**Terms can't leave a run stuck** (src/plan_file.stet and src/commands_proofs.stet)
- In a plan that's accepted, each need is in the plan and isn't of a later phase, no required participant needs an optional declaration, and there's no circle.
- If `NEEDS` has a basis for every need, a `READY` with just those isn't refused for its basis.
- Once every setting has a value, at least one of those who hold the group has all of their needs, and may declare. That repeating this finishes the run is only tested, with no lease ending on the way.

**A connection** (src/talk.stet and the modules that it uses)
- Apart from leases ending, only a connection's commands change the barrier. Each is run as it was parsed, in the name that its connection signed in with, and its result becomes the barrier that everyone shares. Its `OK` reply is queued for sending as it was made, unless the connection is closing.
- Queued replies and news are written in order, with no byte changed, skipped or repeated. Before a connection waits for more work, it writes as much as the network will take, and it goes idle only once all of it has been written. That a slow reader, or a connection that's closing, gets the rest is only tested.
- The code that answers requests and makes news never waits for a write to its client.
- When a connection ends, other than by a panic, each `WITHDRAW` or `ABORT` that's found waiting on it is run, and no other command is. That all of them are found is only tested.
- A request takes its turn only after waiting for its place in the queue to be first. A new place is behind all the others, and a place is first exactly when no earlier one is held. That a request gets its place as it arrives is only tested.
- Before a command is run, the clock is read, and whatever had expired by then is withdrawn.
- A status, the board or the news is read from the barrier after any wait for a turn, and counts no lease that had ended by then.
- Whenever the server checks for a watcher's news, it queues some if a run has begun or ended, or a declaration has been made or withdrawn, since the last, unless that's still unsent. Once the last has gone, it sets its next check for no later than the end of any lease.

**The disk** (src/main.stet, src/turns.stet and src/state.stet)
- The code that serves clients never calls the store or opens a file. That it doesn't wait for the log is only tested.
- `SET`, `UNSET`, `START` and `FINISH` always wait for a turn, and no other request does. Only `SET`, `UNSET` and `START` ask for a save.
- A `SET`, `UNSET` or `START` changes the barrier only after it's told that its save succeeded, so one whose save is reported as failed undoes nothing. That the change is then really on disk is only tested.

These take the libraries at their word, such as the store, the mailboxes between tasks and the check of a token.

**Checked on every save:** saved run numbers and revisions never go back.

**Checked on every change:** the barrier's run and settings stay as they were, or become those that were just saved.

## What's only tested
- Input is split into lines and parsed as this page says, and each token belongs to the right caller. Each `ERR` gives the right reason, and ids, needs and states are spelled as shown.
- The operators, settings, phases and terms are those in the plan's file. Good terms are accepted, and bad or malformed ones get the right message. A `READY` for 80 needs fits in a line.
- A refused `ABORT` or `FINISH` leaves the run as it was.
- A confirmed `SET` or `UNSET`, and the revisions and run numbers that anyone has seen, survive crashes and bad disks.
- Other requests and the news go on at once while the disk is slow, hung, full or failing, and don't wait for a log on that disk.
- Turns are taken in order of arrival, so a confirmed `SET` or `UNSET` isn't undone by an older one. A `WITHDRAW` or `ABORT` is carried out behind a failed save, and for a caller that's slow or gone.
- A connection's requests are answered in order, and the limits work as described.
- A watcher is woken at once, even by changes that cancel out, and gets its heartbeat. `withdrawals` in the news is the number there have been.

Random rehearsals, of the example and of random plans with and without terms, compare each reply, the board and the news with a separate model. They run on the barrier alone, and through the whole server with power failures, with saves that are slow or fail, and with callers that don't read. test/ runs the built server on this page's examples, with 1,000 declarations, through a kill and a hang-up and, where strace can run, with data or a log on a disk that hangs. slow/late_failure.sh takes over a minute, and is run by hand.
