// Checks that commands refuse a catalog which lacks an add.
import server/scenarios { CommandResult, run_command }
import ./commands { every_command }
import ./disk { store_contents }
import ./stores { two_buckets }

pub fn is_catalog_refusal(done: CommandResult) -> Bool {
  done.exit_code == 4
    and done.stdout == ""
    and done.stderr.starts_with("baystore: the store's file catalog lacks events that were added")
}

pub fn expect_catalog_refused() {
  before = store_contents()
  for command in every_command.filter(each => each != "restored") {
    expect is_catalog_refusal(run_command("db {command}", input: two_buckets))
  }

  expect store_contents() == before
}
