# Notes

## Rules that must always hold
1. Removing a device replaces every key that it knew. None of them ever comes back into use, and no plan, catch-up or history delivers anything under one. Across a restore from a backup, this has the limits that README.md gives.
2. A new device gets no key from before it joined, except the notebook keys from its `reads_from` on. No instructions, even other devices', let it open an earlier one. `reads_from` starts as the epoch of the batch that added it, and only a share lowers it, at its batch. A name that joins again starts afresh.
3. Every remaining device can reach the current notebook key by following its instructions in order, however long it was offline. It can then open every step of its history, which has the earlier notebook keys from its `reads_from` on, with `under=top` as with `under=own`.
4. The tree stays balanced and within 5,000 devices, so removing one device calls for only a few new keys. A batch replaces a key that several removed devices knew only once, and replaces little more of the tree than its changes call for.
5. A join, a removal or a share that was acknowledged is never lost. Only removing its device takes back a join or a share.
6. An idempotency key is remembered for 24 hours, and in that time a retry under it repeats nothing. A request that only removes devices, or its batch with `since`, is never refused just because it has a new, valid key: if that can't be remembered, it runs without it. No other write does, so a retry may repeat a removal, but never a join, a share or a batch.
7. A batch that names an epoch runs only from that epoch, even when several callers send it at once.
8. A refused request changes nothing.
9. A stored notebook doesn't grow with every batch.
10. Nobody sees or changes another account's notebooks.
11. While sign-up is closed, no account is made.
12. A notebook or an account is deleted only by a request that asks for exactly that, and an account only with its password, however new the session is.

## Other rules that a user would notice

### The queue
- Within one request, removals are queued first, then joins, and then shares. A device that's both removed and joined, or that joins while it's queued to leave, loses all of its keys and gets a new one of its own.
- A queued removal can't be taken back, and asking for it again isn't an error. Removing a device that's queued to join cancels the join, even if it was going to leave and join again. Either kind of removal drops the device's queued share, even if the same request joins it again.
- A request gets 409 if it removes a stranger (`not_a_member`), joins a device that's staying or already queued (`already_a_member`), or would overfill the notebook (`too_many_devices`).
- A share is refused only after all of those, with 409 and the field `share[i]`: first `future_epoch` if `from` is later than the coming batch's epoch, then `leaving` if the device is queued to leave and not to join again, and then `not_a_member`.
- The earliest `from` wins. A share that adds nothing to what the device would have after the batch gets 200, and is in neither `sharing` nor `shared`. It still keeps its request from using the reserve for removals.
- A request that changes nothing doesn't save the notebook again, so it needs no room, except for its idempotency key.
- Device names are compared byte for byte.

### Batches
- A batch with an empty queue gets 409 `nothing_queued`. That comes after `wrong_epoch`, which comes after 404.
- Every batch replaces the notebook key, and one that has only shares replaces nothing else. Rebalancing may also retire keys that no removed device knew.
- The last device may be removed, and the notebook key is then null until another joins. A notebook stores one number for each time that it's emptied and filled again.
- A label means something only within its notebook, and the numbers in labels have gaps.

### Plans, catch-up and history
- A `since` that's later than the notebook's epoch gets 409 `future_epoch`.
- Catch-up and history give 409 `leaving` once a device's removal is queued, and 404 `not_a_member` before its join has run or after its removal has.
- Only batches change which key an `under=top` step goes under. A queued share or join doesn't count yet, and a device that's queued to leave still does.
- Any `under` but exactly `own` or `top`, even an empty one, gets 400 `bad_request` with the field `under`, before 404 and 409.

### Retries
- A repeat under an idempotency key isn't checked against the epoch again, and the epoch, key and counts in its reply may be old.
- A repeat of a batch gets 409 `already_done` once a later batch has run or the notebook is deleted. So does any repeat whose reply wasn't kept: one of over about 1 MB, or of over 2,000 bytes if memory was half full. Past batches aren't kept, so `removed` and `retired_keys` can't be asked for again.
- If its key can't be remembered, a queue request that names no device, such as `{}`, is refused, since it isn't a removal. A batch with `since` and no removal gets its 404 or 409 if it has one, and otherwise the 429 or 507.

### Bodies and queries
- A queue request's body may be 2 MiB, and any other 64 KiB. A larger one gets 413, so thousands of long names that JSON escapes may need several requests.
- A write's query is refused before its body is read. Anything after the `?` counts as a parameter, even `&` or `=` alone.
- Each route under `/notebooks` that writes, even a deletion, refuses a body with a field that it doesn't take (400 `unknown_name`), or one that isn't a JSON object (400 `bad_request`). A batch and a deletion may also have no body. These 400s come before 404.
- A share's `from` has to be a whole number from 1 up, and a batch's `since` one from 0 up, each with no exponent and under 2^63. Anything else gets 400 `bad_request`.
- `DELETE /me` takes its `password` as JSON or as a form. Any other field gets its 400 before the password is checked. After five wrong passwords, further tries wait or get 429.
