// Key labels. The service never sees a key, so here a Key is only the name of one.

// How many batches a notebook has run.
pub type Epoch = Int where it >= 0

// `epoch` is that of the batch that made the key, and `serial` tells that batch's keys apart.
pub data Key { epoch: Epoch, serial: Int }

pub fn Key.label(self) -> Text { "k{@epoch}.{@serial}" }

// The app knows a key only by its label, so this carries each claim about keys over to the replies.
pub proof fn labels_differ(a: Key, b: Key) { claim (a.label() == b.label()) == (a == b) }

// Serial 0 is kept for the key that locks the notes. It's never in the tree.
pub fn notebook_key(epoch: Epoch) -> Key { Key { epoch, serial: 0 } }

// Hands out one batch's keys for the tree, each of them once.
pub data KeyMaker { epoch: Epoch, made: Int = 0 } where made >= 0

pub fn KeyMaker.next(edit self) -> Key {
  @made += 1
  Key { epoch: @epoch, serial: @made }
}

test "a batch's keys all have different labels" {
  var maker = KeyMaker { epoch: 12 }
  keys = [notebook_key(12), maker.next(), maker.next()]
  expect keys.map(key => key.label()) == ["k12.0", "k12.1", "k12.2"]
}
