// The ways to start the real server on a simulated network, disk and clock. The tests that use them
// are in scenes/, with a file for each subject.
import server/scenarios { main_host, run_command }
import ./scenes/helpers { disk_writes }

with scenarios

pub fn with_server(scenario: fn()) { scenarios.run(main, scenario) }

pub fn with_stopped_server(scenario: fn()) { scenarios.run(main, autostart: false, scenario) }

// The real limit on an account's idempotency keys is 100,000, which test/run.stet reaches.
pub const max_keys = 5

fn main_with_few_keys() -> u8 {
  serve(saved_state.Options { max_idempotency_keys_per_caller: max_keys }) catch _ { return 1 }
  0
}

pub fn with_few_keys(scenario: fn()) { scenarios.run(main_with_few_keys, scenario) }

test "any other value of SIGN_UP stops the server before it opens its data" {
  value = each("close", "", "Closed", "OPEN", " open", "closed ", "true")
  with_stopped_server(() => {
    writes = disk_writes()
    ended = run_command("SIGN_UP='{value}' DATA=fresh")
    expect ended.exit_code == 2 and ended.stderr.contains("SIGN_UP")
    expect disk_writes() == writes and not main_host().edit_disk(disk => disk.is_folder("fresh"))
  })
}
