# Notes

## Rules that must always hold
1. No new key is ever delivered under a key that a removed device knew. Across a restore from a backup, this has the limits that README.md gives.
2. Removing a device replaces every key that it knew, and none of them ever comes back into use. History gives old notebook keys to remaining devices, and delivers nothing under them.
3. Every remaining device can reach the current notebook key by following its instructions in order, however long it was offline.
4. A key shared by several removed devices is replaced only once per batch, and a batch replaces little more of the tree than its changes call for.
5. The tree stays balanced and within 5,000 devices, so removing one device calls for only a few new keys.
6. A join or a removal that was acknowledged is never lost. A key is remembered for 24 hours, and in that time a retry under it never repeats a join or a share, or runs a second batch. It repeats a removal only if its key couldn't be remembered (rule 17).
7. Nobody sees or changes another account's notebooks.
8. A new device gets no key from before it joined, so joins replace keys too. The only exception is a share, which gives it older notebook keys.
9. A batch that names an epoch runs only from that epoch, even when several callers send it at once.
10. A refused request changes nothing.
11. While sign-up is closed, no account is made.
12. No instructions, even other devices', let a device open a notebook key from before its `reads_from`. That starts as the epoch of the batch that added it, and only a share lowers it, at its batch. A name that joins again starts afresh.
13. Every remaining device can get every notebook key from its `reads_from` on, by history and catch-up together.
14. An acknowledged share is never lost, unless its device is removed or its join is canceled.
15. A stored notebook doesn't grow with every batch.
16. A device that has caught up can open every step of its history, and gets the same notebook keys with `under=top` as with `under=own`.
17. A request that only removes devices, or its batch with `since`, is never refused just because it has a new, valid idempotency key. No other write runs with its key forgotten.
18. A notebook or an account is deleted only by a request that asks for exactly that, and an account only with its password, however new the session is.

## Other rules that a user would notice
- The caller is the app's own backend, with one account that owns its notebooks. Devices have no accounts, and the app passes their instructions on.
- A device is removed when its batch runs. Until then its keys still work, and `plan?since=` still delivers under them, so for a stolen device the app should run a batch at once.
- Catch-up gives only the current notebook key, and skips those that the device missed. History has those, each under the device's own key unless `under` is `top`.
- With `under=top`, each step goes under the highest of the device's keys in the tree whose holders may all read that step's epoch. That's the top key if every member may, and at worst the device's own. Only batches change this: a queued share or join doesn't count yet, and a device that's queued to leave still does. So until its batch, a lost device can open the others' steps for the epochs that it may read.
- `under` has to be exactly `own` or `top`, if it's sent. Any other value, even an empty one, gets 400 `bad_request` with the field `under`, before 404 and 409.
- A restore from a backup undoes all that was saved since, so a device that was removed in that time is a member again. If the restore lost batches, the app moves to a new notebook.
- Within one request, removals are queued first, then joins, and then shares. A device that's both removed and joined, or that joins while it's queued to leave, loses all of its keys and gets a new one of its own.
- A queued removal can't be taken back, and asking for it again isn't an error. Removing a device that's queued to join cancels the join, even if it was going to leave and join again.
- A request gets 409, and queues nothing, if it removes a stranger (`not_a_member`), joins a device that's staying or already queued (`already_a_member`), or would overfill the notebook (`too_many_devices`).
- A share is refused only after all of those, with 409 and the field `share[i]`: first `future_epoch` if `from` is later than the coming batch's epoch, then `leaving` if the device is queued to leave and not to join again, and then `not_a_member`.
- A share's `from` has to be a whole number from 1 up, with no exponent and under 2^63, or the request gets 400 `bad_request`.
- The earliest `from` wins. A share that adds nothing to what the device would have after the batch gets 200, and is in neither `sharing` nor `shared`. Only removing its device, or canceling its join, takes a share back, and that does so even if the same request joins it again.
- A queue request's body may be 2 MiB, and any other 64 KiB. A larger one gets 413, so thousands of long names that JSON escapes may need several requests.
- Device names are compared byte for byte, and a removed device's name may be used again.
- Each route under `/notebooks` that writes, even a deletion, refuses a body with a field that it doesn't take (400 `unknown_name`), or one that isn't a JSON object (400 `bad_request`). A batch and a deletion may also have no body. These 400s come before 404.
- `DELETE /me` takes its `password` as JSON or as a form. Any other field gets its 400 before the password is checked. After five wrong passwords, further tries wait or get 429.
- A write's query is refused before its body is read. Anything after the `?` counts as a parameter, even `&` or `=` alone. `POST /join`, `/login` and `/logout` still ignore theirs.
- A batch gets 400 `bad_request` if its body's `since` isn't a whole number from 0 up, or if its query has a `since`, even an empty one. So does a `since` that has an exponent or is 2^63 or more.
- `wrong_epoch` comes after 404, and before `nothing_queued`. A repeat under an idempotency key isn't checked against the epoch again.
- A batch with an empty queue gets 409 `nothing_queued`. Every other batch replaces the notebook key, and one that has only shares replaces nothing else.
- The last device may be removed. The notebook key is then null until another joins, and history leaves that epoch out. So a notebook stores one number for each time that it's emptied and filled again.
- Rebalancing may also retire keys that no removed device knew.
- Catch-up and history give 409 `leaving` once a device's removal is queued, and 404 `not_a_member` before its join has run or after its removal has.
- A plan, a catch-up or a history whose `since` is later than the notebook's epoch gets 409 `future_epoch`.
- A label means something only within its notebook, and the numbers in labels have gaps.
- Past batches aren't kept. A repeat under an idempotency key gets the first reply for 24 hours, so the epoch, key and counts in it may be old.
- A repeat of a batch gets 409 `already_done` once a later batch has run or the notebook is deleted, so that it never delivers under a retired key. So does a repeat whose reply wasn't kept: one of over about 1 MB, or of over 2,000 bytes if memory was half full. `plan?since=` then has what's still worth doing, but not `removed` or `retired_keys`.
- A queue request that changes nothing doesn't save the notebook again, so it needs no room, except for its idempotency key.
- If its key can't be remembered, a request that only removes devices, or a batch with `since` and a removal, runs as though it had none. A request that names no device, such as `{}`, isn't one that only removes. Any other batch with `since` gets its 404 or 409 if it has one, and otherwise the 429 or 507.
- A request with a share can't use the reserve for removals, even if that share adds nothing.
- `SIGN_UP` has to be exactly `open` or `closed`, if it's set. Any other value, even an empty one or `Closed`, stops the server before it opens its data.
