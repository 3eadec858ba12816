// A model of the app and its devices, written from README.md and NOTES.md. It knows only what the
// replies say, and shares no code or type with the server.
import json { Json }

data Step is Json { key: Text, under: Text }
data DeviceKey is Json { device: Text, key: Text }
pub data Share is Json { device: Text, from: Int }

data Plan is Json {
  since: Int,
  epoch: Int,
  notebook_key: Text?,
  device_keys: List<DeviceKey>,
  new_keys: List<Text>,
  deliveries: List<Step>,
}

data Batch is Json {
  removed: List<Text>,
  retired_keys: List<Text>,
  plan: Plan,
  shared: List<Share>,
}

data CatchUp is Json { epoch: Int, notebook_key: Text, device_key: Text, steps: List<Step> }

data History is Json {
  epoch: Int,
  device_key: Text,
  reads_from: Int,
  steps: List<Step>,
  next: Int?,
}

data Devices is Json {
  devices: List<Text>,
  leaving: List<Text>,
  joining: List<Text>,
  reads_from: List<Share>,
  sharing: List<Share>,
}

// `known` has all the keys that it knew, in each epoch since it joined.
data Member { own_key: Text, reads_from: Int, known: Map<Int, Set<Text>> }

pub type App {
  pub readonly epoch: Int = 0,
  members: Map<Text, Member> = Map(),
  leaving: Set<Text> = Set(),
  joining: Set<Text> = Set(),
  asked: List<Share> = [],  // every share since the last batch, even if it adds nothing
  notebook_key: Text? = none,
  old_notebook_keys: List<Text> = [],
  made_in: Map<Text, Int> = Map(),  // the epoch of every key that was ever made
  in_use: Set<Text> = Set(),
  sent: Set<Step> = Set(),
}

pub fn App.new() -> App { App {} }

// Returns the code that the request should be refused with, if any.
pub fn App.queue(edit self, remove: [Text], join: [Text], share: [Share]) -> Text? {
  if remove.any(device => not @members.has(device) and not @joining.has(device)) {
    return "not_a_member"
  }

  leaving = @leaving.union(Set.of(remove.filter(device => @members.has(device))))
  var joining = @joining.difference(Set.of(remove))
  for device in join {
    is_staying = @members.has(device) and not leaving.has(device)
    if is_staying or not joining.add(device) { return "already_a_member" }
  }

  for each in share {
    if each.from > @epoch + 1 { return "future_epoch" }
    if leaving.has(each.device) and not joining.has(each.device) { return "leaving" }
    if not @members.has(each.device) and not joining.has(each.device) { return "not_a_member" }
  }

  (@leaving, @joining) = (leaving, joining)
  @asked = @asked.filter(each => not remove.has(each.device)) + share
  none
}

// Each device's earliest share, if that adds to what it would have after the batch.
fn App.sharing(self) -> List<Share> {
  var earliest = @asked.sorted_by(each => (each.device[..], each.from))
  earliest.dedup_by(each => each.device)
  earliest.filter(each => {
    each.from
      < if @joining.has(each.device) { @epoch + 1 } else { @members[each.device].reads_from }
  })
}

pub fn App.has_heard_of(self, device: Text) -> Bool { @members.has(device) or @joining.has(device) }

pub fn App.will_have(self, device: Text) -> Bool {
  @joining.has(device) or (@members.has(device) and not @leaving.has(device))
}

// The code that a batch should be refused with, if any.
pub fn App.batch_refusal(self, since: Int?) -> Text? {
  if since is some(named) and named != @epoch { return "wrong_epoch" }
  if @leaving.size + @joining.size + @sharing().size > 0 { none } else { "nothing_queued" }
}

fn after_following(known: Set<Text>, steps: [Step]) -> Set<Text> {
  var learned = copy known
  for step in steps {
    if learned.has(step.under) { learned.add(step.key) }
  }

  learned
}

fn App.known_at(self, device: Text, epoch: Int) -> Set<Text> {
  member = @members.get(device) else panic("it isn't a member")
  member.known.get(epoch) else Set.of([member.own_key])
}

// Does what README.md tells the app to do after a batch.
pub fn App.carry_out(edit self, reply: Str) {
  Batch { removed, retired_keys, plan, shared } = json.decode<Batch>(reply)
  expect plan.since == @epoch and plan.epoch == @epoch + 1
  expect removed.sorted() == @leaving.keys().sorted()
  expect plan.device_keys.map(each => each.device).sorted() == @joining.keys().sorted()
  expect shared == @sharing()

  // Only keys that were in use retire, each of them once, and no removed device's key is left.
  for label in retired_keys { expect @in_use.swap_remove(label) }
  for device in removed {
    expect not @in_use.has_any(@known_at(device, @epoch))
    _ = @members.swap_remove(device)
  }

  // No label is ever given out twice.
  for label in plan.device_keys.map(each => each.key) + plan.new_keys {
    expect @made_in.put(label, plan.epoch) is none
    @in_use.add(label)
  }

  for step in plan.deliveries {
    expect plan.new_keys.has(step.key) and @in_use.has(step.under) and @sent.add(step)
  }

  for each in plan.device_keys {
    @members[each.device] = Member { own_key: each.key, reads_from: plan.epoch, known: Map() }
  }

  for each in shared { @members[each.device].reads_from = each.from }
  @asked = []

  var held = Set<Text>()
  for device in @members.keys() {
    known = after_following(@known_at(device, @epoch), plan.deliveries)
    expect known.has(plan.notebook_key else panic("there's no notebook key"))
    held.add_all(known)
    edit member = @members.get(device) else panic("it isn't a member")
    member.known[plan.epoch] = known
  }

  // No key is made for nobody, or left in use with nobody to hold it.
  expect held.has_all(@in_use) and (plan.notebook_key is none) == @members.is_empty()
  expect plan.notebook_key is none or plan.new_keys.has(plan.notebook_key else "")
  if @notebook_key is some(label) { @old_notebook_keys.push(label) }
  (@epoch, @notebook_key, @leaving, @joining) = (plan.epoch, plan.notebook_key, Set(), Set())
}

// This holds of any reply, whatever its route or shape.
pub fn App.expect_no_retired_key_is_used(self, reply: Str) {
  for rest in reply.split_text(`"under":"`).list()[1..] { expect @in_use.has(rest.cut('"').0) }
}

pub fn App.expect_devices(self, reply: Str) {
  expect json.decode<Devices>(reply) == Devices {
    devices: @members.keys().sorted(),
    leaving: @leaving.keys().sorted(),
    joining: @joining.keys().sorted(),
    reads_from: @members.keys()
      .sorted()
      .map(device => Share { device, from: @members[device].reads_from }),
    sharing: @sharing(),
  }
}

// The steps were all made before, use no retired key, and bring the device up to date.
fn App.expect_to_catch_up(self, device: Text, since: Int, steps: [Step]) {
  expect steps.all(step => @sent.has(step) and @in_use.has(step.key) and @in_use.has(step.under))
  expect after_following(@known_at(device, since), steps).intersection(@in_use)
    == @known_at(device, @epoch).intersection(@in_use)
}

pub fn App.expect_plan(self, since: Int, reply: Str) {
  plan = json.decode<Plan>(reply)
  expect plan.since == since and plan.epoch == @epoch and plan.notebook_key == @notebook_key
  expect (plan.device_keys.map(each => each.key) + plan.new_keys).sorted()
    == @in_use.keys().filter(label => @made_in[label] > since).sorted()
  expect plan.device_keys.all(each => @members.get(each.device)?.own_key == each.key)
  for device in @members.keys() { @expect_to_catch_up(device, since, plan.deliveries) }
}

// The code that a device's catch-up or history should be refused with, if any.
pub fn App.catch_up_refusal(self, device: Text) -> Text? {
  if @leaving.has(device) { return "leaving" }
  if @members.has(device) { none } else { "not_a_member" }
}

pub fn App.expect_catch_up(self, device: Text, since: Int, reply: Str) {
  found = json.decode<CatchUp>(reply)
  expect found.epoch == @epoch and found.notebook_key == @notebook_key
  expect found.device_key == @members[device].own_key
  @expect_to_catch_up(device, since, found.steps)

  // It's sent just the keys that it lacks.
  lacked = @known_at(device, @epoch).intersection(@in_use).difference(@known_at(device, since))
  expect found.steps.map(step => step.key).sorted() == lacked.keys().sorted()
}

fn App.holders_of(self, label: Text) -> List<Text> {
  @members.keys().filter(device => @known_at(device, @epoch).has(label))
}

// Of the device's keys in the tree, the one that most devices hold, if all of them may read the
// epoch.
fn App.widest_key(self, device: Text, epoch: Int) -> Text {
  held = @known_at(device, @epoch).intersection(@in_use).keys()
  allowed = held.filter(label => {
    label != @notebook_key and @holders_of(label).all(each => @members[each].reads_from <= epoch)
  })

  allowed.max_by(label => @holders_of(label).size) else panic("it may read its own history")
}

// Whichever key a step goes under, its device can open it, and none that may not read it can.
fn App.expect_only_readers_to_open(self, device: Text, steps: [Step]) {
  for step in steps {
    openers = @holders_of(step.under)
    expect openers.has(device)
    expect openers.all(each => @members[each].reads_from <= @made_in[step.key])
  }
}

pub fn App.expect_history(self, device: Text, since: Int, limit: Size, under: Str, reply: Str) {
  (member, found) = (@members[device], json.decode<History>(reply))
  @expect_only_readers_to_open(device, found.steps)

  due = @old_notebook_keys.filter(
    label => @made_in[label] > since and @made_in[label] >= member.reads_from
  )
  expect found == History {
    epoch: @epoch,
    device_key: member.own_key,
    reads_from: member.reads_from,
    steps: due.first_items(limit).map(label => Step {
      key: label,
      under: if under == "top" { @widest_key(device, @made_in[label]) } else { member.own_key },
    }),
    next: if due.size > limit { @made_in[due[limit - 1]] } else { none },
  }
}
