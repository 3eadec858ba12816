# Reviews

## 2027-01-09, at b028284 (second review, where the first didn't look)
**One bug was found.** This went through the built server, apart from the waits of days, which were simulated:
- Idempotency keys that were reused, odd, another account's, 100,000 in a day, or retried after a day. Logging out, old sessions, a deleted account's name taken again, and others' cursors.
- Repeated JSON fields, invalid UTF-8, names that look like secrets, other content types, and chunked or cut-off requests.
- Data written by the last two releases, and going back to the one before shares. Over 10,000 answers were the same, byte for byte, after an upgrade.
- A tree driven to 16 levels, where all 5,000 devices caught up after restarts. Among 500 devices, 7,500 rounds of removals and joins never took more than 11 new keys for each removed device.
- Six callers with keyed retries, who ran about 6,000 batches on notebooks of 4,000 devices through 80 kills and stops. Nothing was lost or done twice.
- Restarts with memory full, and 25 runs in which a limit on file size stood in for a full disk. Just the acknowledged removals were kept. A disk that's really full wasn't tried.

### Bug: with memory full, an app that sends idempotency keys is refused the reserve for removals
**Input.** Start with `STET_MEMORY=192M`.
1. As ann, make a notebook, join `d0` to `d299`, and run the batch. Do the same as bob.
2. In another notebook of ann's, join and remove `q` by turns for 500 batches. Give each queue request and each batch its own `Idempotency-Key`, as README.md advises, so that she has used 1,000.
3. As a third account, make notebooks of 300 devices with names of 36 bytes, running each one's batch, until a request gets 507. That takes about 2,450.
4. As ann, send `{"remove":["d0"]}` to the first notebook's queue, with a new `Idempotency-Key`.

**The right answer** is 200, and then 200 for its batch. README.md says that a device can be removed from among hundreds while memory is full. NOTES.md says that such a request may use the reserve, and is refused "once the reserve has run out", which it hasn't.

**The program** gave 507 `memory`, and queued nothing. It did so for each retry, and for a keyed removal after a restart. Meanwhile:
- Ann's removal of `d1` with no key got 200. Its batch got 507 with a key, and 200 without one.
- Bob's keyed removal got 200, and so did a small join of ann's with no key.

So an app that retries as it's told to leaves a lost device in the notebook, and nothing tells it to drop the header. It happened with `512M` too. With 900 keys in step 2, the removal and its batch got 200. When ann filled memory herself with keyed writes, only her first try got 507.

### For the owner to decide
The earlier review's six questions are still open. These are new, most serious first.

1. **A join that's retried after a day lets a removed device back in.** Join `phone` with a share from 1, under an idempotency key, and run the batch. Remove it, and run another. After 23 hours, the first request's retry changes nothing. After 25, it queues the join and the share again, and the next batch lets `phone` read from epoch 1. NOTES.md says that a repeat is recognized for a day, but README.md calls retries safe with no limit, and rule 6 says "never done twice". Should keys last longer, or README.md say when to stop retrying?
2. **After 100,000 keyed writes in a day, keyed removals get 429 in all of the account's notebooks,** with a `Retry-After` of almost 24 hours. Without a key they work. That's the server library's limit, and neither README.md nor NOTES.md gives it. One account runs the whole app, so 10,000 notebooks reach it at five queue requests and five batches each. Should it be raised?
3. **For ten minutes after signing in, `DELETE /me` ignores a wrong password.** With `{"password":"not the password"}`, or even `{"device":"a"}`, it gave 204 and deleted the account, which takes all of its notebooks. Should it always need the right one?
4. **The app's token ends without warning,** 30 days after it was given, even if it's used daily, or sooner if 20 later logins push it out. Requests then get 401 until the app logs in again. Should README.md say so?
5. **With memory full, a large notebook can't be read in full.** With 5,000 devices and the longest names, `devices` and `plan` from 0 got 503, also after restarts. With 300 devices and names of 36 bytes they worked. NOTES.md only speaks of refused writes.

## 2027-01-09, at 97ef770 (after `under=top`)
**No bug was found.** All of this went through the built server:
- 400 random notebooks and 15,849 batches, against a separate model of the app, with joins, removals, rejoins, shares, emptied notebooks, missed batches, offline devices and restarts. Each device that caught up could open its history, each `top` step went under the highest safe key, and everything published opened no notebook key for a device that may not read it.
- README.md's examples, odd and repeated query values, malformed bodies, and names with spaces, `+`, `%`, NUL, line breaks and both forms of `é`.
- A stranger on every notebook route, closed sign-up, repeats, and six batches at once from one epoch. Eight callers removed 2,000 devices through 12 restarts, and none was lost or removed twice.
- The limits: 5,000 devices with the longest names, bodies of 2 MB, and 10,000 notebooks, 300 of them full. No timed request took 0.1 s, and a restart took 1.5 s.
- Data that was cut short, damaged, restored, reached through a link, or opened by a second server, and full memory. A full disk wasn't tried.

### For the owner to decide
These could hurt a user, most serious first. README.md or NOTES.md names 1 to 4, and neither rules out 5 or 6.

1. **With memory full, a lost device may not be removable, and sooner than NOTES.md suggests.** With `STET_MEMORY=192M` and sign-up open, a stranger filled memory in about 1,500 requests. Names were 128 bytes.
   - Among 5,000 devices, removals worked with nothing else queued. With 1,000 shares queued, the removal itself got 507, where NOTES.md gives 5,000 for that. The batch that would clear the shares got 507 too.
   - Among 300 devices, 1,000 queued joins held up a removal's batch until they were canceled. With 4,000, canceling them in one request got 507 as well, and so did 4 of 16 requests of 250.
   - Should sign-up be closed by default, and should a removal be able to run without the rest of the queue?
2. **A restore brings a removed device back, and a batch without `since` then lets it in.** Join a, b, c and d, back up, remove a, restore, and queue c's removal. A batch with `{"since":2}` gets 409 `wrong_epoch`. One with no body gives out `k2.1` and `k2.0` again, and delivers under `k1.3`, which a holds. Should `since` be required?
3. **A device that's queued for removal can open other devices' `top` steps.** Join a and b; remove b; join `lost` with a share from 1; queue its removal. Its own history gets 409 `leaving`, but a's has `k1.0` and `k2.0` under `k3.2`, which `lost` holds. So it can get old keys that it had never fetched. With `own` it can't. Should `top` avoid such a device's keys at once?
4. **Devices that join without a share undo much of the saving from `under=top`.** This is NOTES.md's open question. After the ticket's case 7, guests replaced members chosen at random, one in each batch. The 249 old keys then took 2,241 encryptions with 1 guest, 11,205 with 10, 19,920 with 30, and 30,129 with 100, against 50,049 with `own` for the last. Following the ticket to the letter would let those guests read the old notes.
5. **`DELETE /notebooks/:id?device=watch` deletes the whole notebook,** with 204. A body that names a device is refused, but a query is ignored. Should it be refused too?
6. **After a kill, a log that's cut short opens at an earlier epoch.** With half of `state.1` cut off, a notebook went from epoch 7 to 0, and the server only logged that it dropped 56 bytes. After a clean stop, it refuses such data. This is how the store starts, and it has the effect of the restore in 2, so take care when copying the folder of a server that was killed.
