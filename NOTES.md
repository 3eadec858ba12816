# Notes

## Open questions about the spec
- **When is a device "removed"?** Here, when the batch that has its removal is run. Until then the removal only waits in a queue, and the device's keys still work. The app decides when to run a batch, so for a stolen device it should run one at once.
- **Does a returning device need the notebook keys that it missed?** The spec asks only for the current one, so catch-up skips the rest. If the app leaves old notes locked under old notebook keys, it has to keep those keys in the notebook, or lock the notes again.
- **May a new device learn keys from before it joined?** Here it never does, so joins replace keys too.
- **Who calls the service?** Here, the app's own backend, with one account that owns its notebooks. Devices have no accounts, and the app passes their instructions on.

## Rules that must always hold
1. No new key is ever delivered under a key that a removed device knew.
2. Removing a device replaces every key that it knew, and none of them ever comes back.
3. Every remaining device can reach the current notebook key by following its instructions in order, however long it was offline.
4. A key shared by several removed devices is replaced only once per batch.
5. The tree stays balanced, so removing one device calls for only a few new keys.
6. A join or a removal that was acknowledged is never lost, and never done twice.
7. Nobody sees or changes another account's notebooks.
