// What a batch with `since` notices after a restore from a backup.
import random
import server/scenarios { kill, main_host, start }
import ../app_model { App }
import ../main { with_server }
import ./helpers {
  expect_refusal, new_notebook, notebook_of_four, queue, restart_after_crash, run_batch, sign_up,
  texts_at,
}
import ./whole_app { queue_some }

with scenarios

// A copy of the server's files.
data Backup { files: Map<Text, List<u8>> }

fn take_backup() -> Backup {
  Backup { files: main_host().edit_disk(disk => copy disk.files) }
}

fn restore(backup: Backup) {
  kill()
  main_host().edit_disk(disk => { disk.files = backup.files })
  start([])
}

test "after a restore that lost a batch, the next one is refused" {
  with_server(() => {
    ann = sign_up("ann")
    path = notebook_of_four(ann)
    backup = take_backup()
    _ = queue(ann, path, remove: ["a"])
    expect run_batch(ann, path).json_at("removed") == `["a"]`

    restore(backup)
    _ = queue(ann, path, remove: ["d"])
    refused = run_batch(ann, path, since: 2)
    expect not refused.contains(`"under":"k1.3"`)  // a knew that key.
    expect_refusal(refused, 409, "wrong_epoch")
    expect refused.text_at("field") == "since" and refused.text_at("message").contains("epoch 1")

    shown = ann.get(path)
    expect shown.int_at("epoch") == 1 and shown.text_at("notebook_key") == "k1.0"
    expect shown.int_at("device_count") == 4 and shown.int_at("queued_removals") == 1

    restart_after_crash()
    expect ann.get(path).body == shown.body
  })
}

test "whatever is restored, an app that sends `since` is given no label twice and no retired key" (
  seed: Int,
) {
  with_server(() => {
    ann = sign_up("ann")
    path = new_notebook(ann)
    var rng = random.new(seed), backups = List<(Backup, App)>()
    var on_server = App()  // A restore takes this back, but not what the app remembers.
    var carried_out = 0, made = Set<Text>(), retired = Set<Text>()
    for _ in 0..30 {
      _ = queue_some(ann, path, edit on_server, edit rng)
      match rng.below(5) {
        0 | 1 => backups.push((take_backup(), on_server))
        2 => if rng.choice(backups.last_items(3)) is some((backup, as_it_was)) {
          restore(backup)
          on_server = as_it_was
        }
        else => {}
      }

      if rng.below(2) == 0 { continue }
      reply = run_batch(ann, path, since: carried_out)
      if reply.status() == 200 {
        for label in texts_at(reply, "plan.new_keys") { expect made.add(label) }
        retired.extend(texts_at(reply, "retired_keys"))
        for label in retired { expect not reply.contains("\"under\":\"{label}\"") }
      }

      match on_server.batch_refusal(carried_out) {
        some(code) => expect reply.text_at("error") == code
        none => {
          on_server.carry_out(reply.body)
          carried_out += 1
        }
      }

      on_server.expect_devices(ann.get("{path}/devices").body)
    }
  })
}
