# Notes

## Open questions
None.

## Rules that must always hold
1. A phase is open only when everyone who is required for it, and for each phase before it, is ready under the current settings. When they all are, it's open.
2. A change withdraws exactly the declarations that relied on it, directly or through others.
3. Readiness from an aborted run never counts toward the next, even if it arrives late or the server has restarted.
4. Readiness that has expired never counts, and what was withdrawn never comes back.
5. Nobody can declare or renew readiness for someone else, or change a setting or a run that the plan doesn't give them.
6. A confirmed change to a setting is never lost, and one revision of a setting never means two values.
7. What a caller is told is the barrier's real state, and a watcher that keeps reading gets news at once after each change, even one that has already been made good.
8. A withdrawal or an abort that the rules allow takes effect at once and is never undone, whatever the disk does.
9. Nobody ever sees a setting's new revision together with readiness that relied on its old one.
10. Nobody sees a revision or a run's number that a crash could take back.
11. No declaration stands unless it meets its terms. So it never outlasts a change to a setting that it needs, the loss of a declaration that it needs, or its longest lease without a renewal.
12. Under any plan that the server accepts, a run that's under way can still be brought to its finish.
13. If nothing has changed since `NEEDS` gave a basis for every need, a `READY` with just those is never refused for its basis.
14. No declaration stands that relies on a setting with no value.
15. Once an `UNSET` has got `OK`, only a later `SET` gives that setting a value, even after a crash.
16. A withdrawal or an abort that has reached the server is never lost because its caller is slow or gone, or because a save failed.
17. A confirmed `SET` or `UNSET` is never undone by one that had reached the server before it was sent.

## Other rules
- A restart ends the run, and an operator starts the next. Settings and the count of runs are saved.
- Declarations for later phases survive a step back, unless they relied on what was lost. So once the gap is filled, the group may pass several phases at once.
- Nobody may declare for a phase that the group hasn't reached. They may renew a declaration that they made before it stepped back.
- A declaration relies only on what it names, directly or through others. Any other setting can change without withdrawing it.
- A watcher that falls behind isn't cut off for that. Like any client, it's dropped once it has read nothing for a minute with the network's buffers full.
- Run numbers and revisions may be used again if the data is lost, cut short or put back from an older copy. A cleared setting may then have its old value again. That's the limit of rules 3, 6, 10 and 15.
- Giving a setting the value that it already has isn't a change, and withdraws nothing. Changing it and then changing it back is two changes. Values are compared as text, so `5J` and `5.0J` differ.
- Clearing a setting uses up a revision, like any change, and its count never starts again. So `SET`, `UNSET` and `SET` leave it at revision 3, even with the same value. An `UNSET` that changes nothing uses none.
- Settings carry over from one run to the next. One that's dropped from the plan keeps its revision, in case it comes back.
- A declaration may rely on any standing declaration, even one for a later phase, or an optional one. Only the plan's needs are limited.
- Terms go by a participant's role in the entry's phase. One who is optional there may need an optional declaration, even if they're required in another phase.
- `max_lease_ms` may be as low as 1. It's up to the plan's author to choose a limit that their subsystems can keep.
- A lease runs on the steady clock, so changing the date doesn't affect it. Nor does closing the connection.
- The cause on the board is what brought a declaration down first, however long it was before anyone looked. If its own lease ended, or a setting that it named changed, just as a support fell, the support isn't blamed.
- An open phase closes again if it loses someone, until the run is finished. That includes the last.
- A `SET`, `UNSET` or `START` that the rules refuse gets its usual reason, whatever the disk is doing. A `SET` or `UNSET` that changes nothing gets `ERR down` while the disk is failing, since an earlier one may have left another value there.
- `ERR down` closes the connection, and so does `ERR full`. A `WITHDRAW` or `ABORT` behind it is carried out, with no reply, if it reaches the server by 2 seconds after that `ERR` was sent. The other requests behind it are dropped, since they may have counted on the one that failed.
- `SET`, `UNSET`, `START` and `FINISH` take their turns in the order in which their whole lines reached the server. None of them passes a `WITHDRAW` or `ABORT` that reached it first. Unread news and replies delay no request. README.md's "Limits" says what's left of this for a connection that has too much waiting.
- Nobody waits for the log, which loses lines once 1,000 are waiting. The limit is that, if it's a file, the report of a panic or of a `BOARD` that's too large is written at once, and so are the runtime's warnings if the server couldn't reopen the file. A shutdown also waits for a write to that file. No client ever waits for a pipe.
- The server doesn't start if someone in the plan has no token. The plan and the tokens are read only at startup.
- A connection is cut off if its `BOARD` needs over 64 MiB, though its withdrawals and aborts are still carried out. With 80 blocked needs each and the longest names, 2,000 lines fit and 4,000 don't.
- A name is a lower-case letter, and then at most 63 lower-case letters, digits, `_` or `-`.
