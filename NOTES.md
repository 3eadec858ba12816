# Notes

## Open questions about the spec
None.

## Rules that must always hold
1. No new key is ever delivered under a key that a removed device knew. Across a restore from a backup, this has the limits that README.md gives.
2. Removing a device replaces every key that it knew, and none of them ever comes back.
3. Every remaining device can reach the current notebook key by following its instructions in order, however long it was offline.
4. A key shared by several removed devices is replaced only once per batch, and a batch replaces little more of the tree than its changes call for.
5. The tree stays balanced and within 5,000 devices, so removing one device calls for only a few new keys.
6. A join or a removal that was acknowledged is never lost, and never done twice.
7. Nobody sees or changes another account's notebooks.
8. A new device gets no key from before it joined, so joins replace keys too.
9. A batch that names an epoch runs only from that epoch, even when several callers send it at once.
10. A refused batch changes nothing.
11. While sign-up is closed, no account is made.

## Other rules that a user would notice
- The caller is the app's own backend, with one account that owns its notebooks. Devices have no accounts, and the app passes their instructions on.
- A device is removed when its batch runs. Until then its keys still work, and `plan?since=` still delivers under them, so for a stolen device the app should run a batch at once.
- Catch-up gives only the current notebook key, and skips those that the device missed. If the app leaves old notes locked under old notebook keys, it has to keep those keys in the notebook, or lock the notes again.
- A restore from a backup undoes all that was saved since, so a device that was removed in that time is a member again. If the restore lost batches, the app moves to a new notebook.
- Within one request, removals are queued before joins. A device that's in both lists, or that joins while it's queued to leave, loses all of its keys and gets a new one of its own.
- A queued removal can't be taken back, and asking for it again isn't an error. Removing a device that's queued to join cancels the join, even if it was going to leave and join again.
- A request gets 409, and queues nothing, if it removes a stranger (`not_a_member`), joins a device that's staying or already queued (`already_a_member`), or would overfill the notebook (`too_many_devices`).
- A queue request's body may be 2 MiB, and any other 64 KiB. A larger one gets 413, so thousands of long names that JSON escapes may need several requests.
- Device names are compared byte for byte, and a removed device's name may be used again.
- Each route under `/notebooks` that writes, even a deletion, refuses a body with a field that it doesn't take (400 `unknown_name`), or one that isn't a JSON object (400 `bad_request`). A batch and a deletion may also have no body. These 400s come before 404.
- A batch gets 400 `bad_request` if its body's `since` isn't a whole number from 0 up, or if its query has a `since`, even an empty one. So does a `since` that has an exponent or is 2^63 or more. The rest of its query is ignored.
- `wrong_epoch` comes after 404, and before `nothing_queued`. A repeat under an idempotency key isn't checked against the epoch again.
- A batch with an empty queue gets 409 `nothing_queued`. Every other batch replaces the notebook key.
- The last device may be removed. The notebook key is then null until another joins.
- Rebalancing may also retire keys that no removed device knew.
- Catch-up gives 409 `leaving` once a device's removal is queued, and 404 `not_a_member` before its join has run or after its removal has.
- A plan or a catch-up whose `since` is later than the notebook's epoch gets 409 `future_epoch`.
- A label means something only within its notebook, and the numbers in labels have gaps.
- Past batches aren't kept. A repeat under an idempotency key gets the first reply for a day, so the epoch, key and counts in it may be old.
- A repeat of a batch gets 409 `already_done` once a later batch has run or the notebook is deleted, so that it never delivers under a retired key. So does a repeat whose reply wasn't kept: one of over about 1 MB, or of over 2,000 bytes if memory was half full. `plan?since=` then has what's still worth doing, but not `removed` or `retired_keys`.
- A queue request that changes nothing doesn't save the notebook again, so it needs no room, except for its idempotency key.
- When the server is short of room, a request that only queues removals, and a batch that has one, may use a small reserve that all accounts share. Once that has run out, the request gets 507 or 503, saves nothing, and has to be sent again. Each change saves the whole notebook, so on a full disk the reserve lasts for about 3 removals among 500 devices with the longest names, and for none among 4,000. With memory full, joins that are queued beside a removal can hold up its batch until they're canceled.
- `SIGN_UP` has to be exactly `open` or `closed`, if it's set. Any other value, even an empty one or `Closed`, stops the server before it opens its data.
