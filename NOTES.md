# Notes

## Open questions
None.

## Rules that must always hold
1. A phase is open exactly when everyone who is required for it, and for each phase before it, is ready under the current settings.
2. A change withdraws exactly the declarations that relied on it, directly or through others. Nobody ever sees a setting's new revision together with readiness that relied on its old one, and no declaration stands that relies on a setting with no value.
3. Readiness that has expired or been withdrawn never counts again. Readiness from an aborted run never counts toward the next, even if it arrives late or the server has restarted.
   - Its limit is that run numbers may be used again if the data is lost, cut short or put back from an older copy.
4. No declaration stands unless it meets its terms. So it never outlasts a change to a setting that it needs, the loss of a declaration that it needs, or its longest lease without a renewal.
5. Under any plan that the server accepts, a run that's under way can still be brought to its finish. If nothing has changed since `NEEDS` gave a basis for every need, a `READY` with just those is never refused for its basis.
6. Nobody can declare or renew readiness for someone else, or change a setting or a run that the plan doesn't give them.
7. What a caller is told is the barrier's real state, and a watcher that keeps reading gets news at once after each change, even one that has already been made good.
8. A confirmed `SET` or `UNSET` holds until a later one changes that setting. Neither a crash nor a request that had reached the server before it was sent can undo it. Nobody sees a revision or a run's number that a crash could take back, and one revision never means two values.
   - Its limit is data that's lost, cut short or put back from an older copy. Revisions and run numbers may then be used again, and a cleared setting may have its old value.
9. A withdrawal or an abort that the rules allow takes effect at once and is never undone, whatever the disk does. Once it has reached the server, it's never lost because its caller is slow or gone, or because a save failed. These are its limits:
   - It waits behind its own connection's earlier requests. If that connection is past README.md's "Limits", others' requests may pass it.
   - Behind an `ERR down` or an `ERR full`, it has to reach the server by 2 seconds after that was sent.
   - Retries on a hung disk can fill the server, since a caller that hangs up keeps its slot until the disk answers, and then only a connection that's already open can abort.

## Other rules
**Phases and declarations**
- An open phase closes again if it loses someone, until the run is finished. That includes the last.
- Declarations for later phases survive a step back, unless they relied on what was lost, and may be renewed meanwhile. So once the gap is filled, the group may pass several phases at once.
- A declaration may rely on any standing declaration, even one for a later phase, or an optional one. Only the plan's needs are limited.
- A lease runs on the steady clock, so changing the date doesn't affect it. Nor does closing the connection.
- The cause on the board is what brought a declaration down first, however long it was before anyone looked. If its own lease ended, or a setting that it named changed, just as a support fell, the support isn't blamed.

**Settings**
- Giving a setting the value that it already has isn't a change, and withdraws nothing. Changing it and then changing it back is two changes. Values are compared as text, so `5J` and `5.0J` differ.
- Settings carry over from one run to the next. One that's dropped from the plan, and later comes back, has its old value and revision.

**The plan**
- A name is a lower-case letter, and then at most 63 lower-case letters, digits, `_` or `-`.
- Terms go by a participant's role in the entry's phase. One who is optional there may need an optional declaration, even if they're required in another phase.
- The server doesn't start if someone in the plan has no token. The plan and the tokens are read only at startup.

**Disks and memory**
- A `SET`, `UNSET` or `START` that the rules refuse gets its usual reason, whatever the disk is doing. A `SET` or `UNSET` that changes nothing gets `ERR down` while the disk is failing, since an earlier one may have left another value there.
- The log loses lines once 1,000 are waiting. If it's a file, a shutdown waits for a write to it.
- A connection is cut off if its `BOARD` needs over 64 MiB, though its withdrawals and aborts are still carried out. With 80 blocked needs each and the longest names, 2,000 lines fit and 4,000 don't.
