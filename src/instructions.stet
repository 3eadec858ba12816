// The routes that tell the app which keys to deliver, and the form of their replies.
import error
import json { Json }
import server/http { Request, SignedIn }
import server/verbs { Verbs }
import ./access
import ./history { StepsPerPage, Under }
import ./key { Epoch, Key }
import ./key_tree { KeyTree }
import ./node { Device }
import ./notebook { Notebook }
import ./plan { Delivery }
import ./state { database }

pub fn add_routes(edit router: http.Router<Text>) {
  router.read("GET /notebooks/:id/plan", show_plan)
  router.read("GET /notebooks/:id/catch-up", show_catch_up)
  router.read("GET /notebooks/:id/history", show_history)
}

pub data Step is Json { key: Text, under: Text }

fn steps_of(deliveries: [Delivery]) -> List<Step> {
  claim result.size == deliveries.size and every i, step in result {
    step.key == deliveries[i].key.label() and step.under == deliveries[i].under.label()
  }

  deliveries.map(delivery => Step { key: delivery.key.label(), under: delivery.under.label() })
}

pub data DeviceKey is Json { device: Device, key: Text }

// All that the app has to do to take every device from epoch `since` to `epoch`.
pub data Plan {
  since: Epoch,
  epoch: Epoch,
  notebook_key: Text?,
  device_keys: List<DeviceKey>,
  new_keys: List<Text>,
  deliveries: List<Step>,
}

pub Plan is Json { writes_null = true }

pub fn plan_of(tree: KeyTree, since: Epoch) -> Plan {
  claim result.since == since and result.epoch == tree.epoch
  claim result.notebook_key
    == if tree.size() == 0 { none } else { some(key.notebook_key(tree.epoch).label()) }
  claim result.deliveries == steps_of(plan.deliveries(tree, since))

  // `new_keys` has each newer key that's delivered, once, and nothing else.
  claim result.new_keys.all_distinct(name => name)
  claim every label: Key {
    if tree.is_delivered_key(label) and label.epoch > since { result.new_keys.has(label.label()) }
  }

  claim every name in result.new_keys {
    any label: Key {
      name == label.label() and tree.is_delivered_key(label) and label.epoch > since
    }
  }

  // `device_keys` has each newer own key with its device, and nothing else.
  claim every device: Device, label: Key {
    if tree.is_own_key(device, label) and label.epoch > since {
      result.device_keys.has(DeviceKey { device, key: label.label() })
    }
  }

  claim every entry in result.device_keys {
    any label: Key {
      entry.key == label.label() and tree.is_own_key(entry.device, label) and label.epoch > since
    }
  }

  claim if tree.is_sound() {
    every device: Device {
      result.device_keys.count(entry => entry.device == device) <= 1
    }
  }

  joined = tree.leaves().filter(leaf => leaf.key.epoch > since)
  deliveries = steps_of(plan.deliveries(tree, since))
  Plan {
    since,
    epoch: tree.epoch,
    notebook_key: tree.notebook_key()?.label(),
    device_keys: joined.map(leaf => DeviceKey { device: leaf.device, key: leaf.key.label() }),
    new_keys: Set.of(deliveries.map(step => step.key)).keys(),
    deliveries,
  }
}

// An empty answer would tell a caller that's somehow ahead that it's up to date.
fn check_has_happened(tree: KeyTree, since: Epoch) {
  if since > tree.epoch {
    fail error.conflict("The notebook hasn't reached that epoch.", code: "future_epoch")
  }
}

// A device that's known to be lost mustn't be helped to more keys while its batch waits.
fn check_is_not_leaving(notebook: Notebook, device: Device) {
  if notebook.leaving.has(device) {
    fail error.conflict("The device is queued for removal.", code: "leaving")
  }
}

fn not_a_member() -> error.Error {
  error.new(404, "The device isn't in the notebook.", code: "not_a_member")
}

data WantedPlan is http.Query { since: Epoch = 0 }

fn show_plan(caller: SignedIn<Text>, request: Request, id: Str, wanted: WantedPlan) -> Plan {
  database.read(request, state => {
    notebook = access.notebook(state, access.viewer_for(caller), id)
    check_has_happened(notebook.tree, wanted.since)
    plan_of(notebook.tree, wanted.since)
  })
}

data WantedCatchUp is http.Query { device: Device, since: Epoch = 0 }

data CatchUpReply is Json { epoch: Epoch, notebook_key: Text, device_key: Text, steps: List<Step> }

fn show_catch_up(
  caller: SignedIn<Text>,
  request: Request,
  id: Str,
  wanted: WantedCatchUp,
) -> CatchUpReply {
  database.read(request, state => {
    notebook = access.notebook(state, access.viewer_for(caller), id)
    catch_up_of(notebook, wanted.device, wanted.since)
  })
}

fn catch_up_of(notebook: Notebook, device: Device, since: Epoch) -> CatchUpReply {
  // Every remaining device is answered, and no other.
  claim succeeds
    == (notebook.tree.includes(device)
      and not notebook.leaving.has(device)
      and since <= notebook.tree.epoch)

  claim if succeeds {
    plan.catch_up(notebook.tree, device, since) is some(found)
      and result.epoch == notebook.tree.epoch
      and result.notebook_key == key.notebook_key(notebook.tree.epoch).label()
      and result.device_key == found.device_key.label()
      and result.steps == steps_of(found.steps)
  }

  tree = notebook.tree
  check_has_happened(tree, since)
  check_is_not_leaving(notebook, device)
  found = plan.catch_up(tree, device, since) else fail not_a_member()

  CatchUpReply {
    epoch: tree.epoch,
    notebook_key: key.notebook_key(tree.epoch).label(),
    device_key: found.device_key.label(),
    steps: steps_of(found.steps),
  }
}

data WantedHistory is http.Query {
  device: Device,
  since: Epoch = 0,
  limit: StepsPerPage = 200,
  under: Under = :own,
}

data HistoryReply {
  epoch: Epoch,
  device_key: Text,
  reads_from: Epoch,
  steps: List<Step>,
  next: Epoch?,
}

HistoryReply is Json { writes_null = true }

fn show_history(
  caller: SignedIn<Text>,
  request: Request,
  id: Str,
  wanted: WantedHistory,
) -> HistoryReply {
  database.read(request, state => {
    notebook = access.notebook(state, access.viewer_for(caller), id)
    history_of(notebook, wanted.device, wanted.since, wanted.limit, wanted.under)
  })
}

fn history_of(
  notebook: Notebook,
  device: Device,
  since: Epoch,
  limit: StepsPerPage,
  under: Under,
) -> HistoryReply {
  // Every remaining device is answered, and no other.
  claim succeeds
    == (notebook.tree.includes(device)
      and not notebook.leaving.has(device)
      and since <= notebook.tree.epoch)

  claim if succeeds {
    notebook.tree.own_key(device) is some(own_key)
      and result.epoch == notebook.tree.epoch
      and result.device_key == own_key.label()
      and result.reads_from == notebook.reads_from(own_key)
      and result.steps == steps_of(
        history.put_under(
          notebook,
          device,
          history.page(notebook, own_key, since, limit).steps,
          under,
        )
      )
      and result.next == history.page(notebook, own_key, since, limit).next
  }

  check_has_happened(notebook.tree, since)
  check_is_not_leaving(notebook, device)
  own_key = notebook.tree.own_key(device) else fail not_a_member()
  page = history.page(notebook, own_key, since, limit)

  HistoryReply {
    epoch: notebook.tree.epoch,
    device_key: own_key.label(),
    reads_from: notebook.reads_from(own_key),
    steps: steps_of(history.put_under(notebook, device, page.steps, under)),
    next: page.next,
  }
}
