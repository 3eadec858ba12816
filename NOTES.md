# Notes

## Open questions about the spec
- **When is a device "removed"?** Here, when the batch that has its removal is run. Until then the removal only waits in a queue, the device's keys still work, and `plan?since=` still delivers under them. The app decides when to run a batch, so for a stolen device it should run one at once.
- **Must a removal work however short of room the server is?** Here it works only while the store's small reserve lasts, since each change saves the whole notebook again. With the disk full and the longest names, that was about 3 removals with their batches among 500 devices, and none among 4,000. With memory full, a request that removed 100 such devices was refused, and so, with a limit of under 256 MB, were single removals among 5,000. So was a batch that had 500 joins queued beside its removal, until they were canceled. All accounts share the reserve, so another's removals can use it up. Doing better would take a row for each part of the tree.
- **Should anyone who can reach the server be able to sign up?** Here they can, and an account's limits allow for many GB. One account filled a server of 1 GB in about 8 seconds, and others' large changes were then refused. A smaller quota would also limit the app's own account, and a stranger could just open more. If the server isn't on a private network, the alternative is to close sign-up once the app has its account.
- **Must removals outlast a restore from a backup?** Here they don't. A device that was removed after the backup is a member again, the next batch delivers under its keys, and labels are given out a second time. The server can't tell, so the app has to notice (README.md), and move the devices that should remain to a new notebook. The alternative is for each batch to name the epoch that the app expects, and be refused at any other.
- **Does a returning device need the notebook keys that it missed?** The spec asks only for the current one, so catch-up skips the rest. If the app leaves old notes locked under old notebook keys, it has to keep those keys in the notebook, or lock the notes again.
- **May a new device learn keys from before it joined?** Here it never does, so joins replace keys too.
- **Who calls the service?** Here, the app's own backend, with one account that owns its notebooks. Devices have no accounts, and the app passes their instructions on.

## Rules that must always hold
1. No new key is ever delivered under a key that a removed device knew.
2. Removing a device replaces every key that it knew, and none of them ever comes back.
3. Every remaining device can reach the current notebook key by following its instructions in order, however long it was offline.
4. A key shared by several removed devices is replaced only once per batch, and a batch replaces little more of the tree than its changes call for.
5. The tree stays balanced and within 5,000 devices, so removing one device calls for only a few new keys.
6. A join or a removal that was acknowledged is never lost, and never done twice.
7. Nobody sees or changes another account's notebooks.

## Other rules that a user would notice
- Within one request, removals are queued before joins. A device that's in both lists, or that joins while it's queued to leave, loses all of its keys and gets a new one of its own.
- A queued removal can't be taken back, and asking for it again isn't an error. Removing a device that's queued to join cancels the join, even if it was going to leave and join again.
- A request gets 409, and queues nothing, if it removes a stranger (`not_a_member`), joins a device that's staying or already queued (`already_a_member`), or would overfill the notebook (`too_many_devices`).
- A queue request's body may be 2 MiB, and any other 64 KiB. A larger one gets 413, so thousands of long names that JSON escapes may need several requests.
- Device names are compared byte for byte, and a removed device's name may be used again.
- A batch with an empty queue gets 409 `nothing_queued`. Every other batch replaces the notebook key.
- The last device may be removed. The notebook key is then null until another joins.
- Rebalancing may also retire keys that no removed device knew.
- Catch-up gives 409 `leaving` once a device's removal is queued, and 404 `not_a_member` before its join has run or after its removal has.
- A `since` that's later than the notebook's epoch gets 409 `future_epoch`.
- A label means something only within its notebook, and the numbers in labels have gaps.
- Past batches aren't kept. A repeat under an idempotency key gets the first reply for a day, so the epoch, key and counts in it may be old.
- A repeat of a batch gets 409 `already_done` once a later batch has run or the notebook is deleted, so that it never delivers under a retired key. So does a repeat whose reply wasn't kept: one of over about 1 MB, or of over 2,000 bytes if memory was half full. `plan?since=` then has what's still worth doing, but not `removed` or `retired_keys`.
- A queue request that changes nothing doesn't save the notebook again, so it needs no room, except for its idempotency key.
- When the server is short of room, it still tries to save a request that only queues removals, and a batch that has one. If it can't, the request gets 507 or 503, saves nothing, and has to be sent again.
