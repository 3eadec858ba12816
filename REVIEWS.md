# Reviews

## 2027-01-09, at 97ef770 (after `under=top`)
**No bug was found.** All of this went through the built server:
- 400 random notebooks and 15,849 batches, against a separate model of the app, with joins, removals, rejoins, shares, emptied notebooks, missed batches, offline devices and restarts. Each device that caught up could open its history, each `top` step went under the highest safe key, and everything published opened no notebook key for a device that may not read it.
- README.md's examples, odd and repeated query values, malformed bodies, and names with spaces, `+`, `%`, NUL, line breaks and both forms of `é`.
- A stranger on every notebook route, closed sign-up, repeats, and six batches at once from one epoch. Eight callers removed 2,000 devices through 12 restarts, and none was lost or removed twice.
- The limits: 5,000 devices with the longest names, bodies of 2 MB, and 10,000 notebooks, 300 of them full. No timed request took 0.1 s, and a restart took 1.5 s.
- Data that was cut short, damaged, restored, reached through a link, or opened by a second server, and full memory. A full disk wasn't tried.

### For the owner to decide
These could hurt a user, most serious first. README.md or NOTES.md names 1 to 4, and neither rules out 5 or 6.

1. **With memory full, a lost device may not be removable, and sooner than NOTES.md suggests.** With `STET_MEMORY=192M` and sign-up open, a stranger filled memory in about 1,500 requests. Names were 128 bytes.
   - Among 5,000 devices, removals worked with nothing else queued. With 1,000 shares queued, the removal itself got 507, where NOTES.md gives 5,000 for that. The batch that would clear the shares got 507 too.
   - Among 300 devices, 1,000 queued joins held up a removal's batch until they were canceled. With 4,000, canceling them in one request got 507 as well, and so did 4 of 16 requests of 250.
   - Should sign-up be closed by default, and should a removal be able to run without the rest of the queue?
2. **A restore brings a removed device back, and a batch without `since` then lets it in.** Join a, b, c and d, back up, remove a, restore, and queue c's removal. A batch with `{"since":2}` gets 409 `wrong_epoch`. One with no body gives out `k2.1` and `k2.0` again, and delivers under `k1.3`, which a holds. Should `since` be required?
3. **A device that's queued for removal can open other devices' `top` steps.** Join a and b; remove b; join `lost` with a share from 1; queue its removal. Its own history gets 409 `leaving`, but a's has `k1.0` and `k2.0` under `k3.2`, which `lost` holds. So it can get old keys that it had never fetched. With `own` it can't. Should `top` avoid such a device's keys at once?
4. **Devices that join without a share undo much of the saving from `under=top`.** This is NOTES.md's open question. After the ticket's case 7, guests replaced members chosen at random, one in each batch. The 249 old keys then took 2,241 encryptions with 1 guest, 11,205 with 10, 19,920 with 30, and 30,129 with 100, against 50,049 with `own` for the last. Following the ticket to the letter would let those guests read the old notes.
5. **`DELETE /notebooks/:id?device=watch` deletes the whole notebook,** with 204. A body that names a device is refused, but a query is ignored. Should it be refused too?
6. **After a kill, a log that's cut short opens at an earlier epoch.** With half of `state.1` cut off, a notebook went from epoch 7 to 0, and the server only logged that it dropped 56 bytes. After a clean stop, it refuses such data. This is how the store starts, and it has the effect of the restore in 2, so take care when copying the folder of a server that was killed.
