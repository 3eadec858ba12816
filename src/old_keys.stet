// The notebook keys of past epochs, which a device needs to read older notes.
//
// Each goes under the device's own key. Any other key of the tree may be shared with a device that
// isn't allowed to read as far back.
import ./key { Epoch, Key }
import ./notebook { Notebook }
import ./plan { Delivery }

pub type PageSize = Int where 1 <= it <= 1_000

// `next` is the last step's epoch, if more remain.
pub data Page { steps: List<Delivery>, next: Epoch? }

// The oldest keys after epoch `since` that the member with this own key may read.
pub fn page(notebook: Notebook, own_key: Key, since: Epoch, limit: PageSize) -> Page {
  var steps = List<Delivery>()
  for epoch in max(since + 1, notebook.reads_from(own_key))..notebook.tree.epoch {
    if notebook.empty_epochs.has(epoch) { continue }
    if steps.size == limit { return Page { steps, next: steps[limit - 1].key.epoch } }
    steps.push(Delivery { key: key.notebook_key(epoch), under: own_key })
  }

  Page { steps, next: none }
}
