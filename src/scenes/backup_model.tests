// Compares the store with a model, over random adds, backups and restores.
import server/scenarios { move_clock, power_loss, run_command }
import ./helpers/disk { copy_catalog_of, copy_store, store_contents }
import ./helpers/generated { Quarters }
import ./helpers/refusals { is_catalog_refusal }
import ./helpers/stores { with_stopped_clock }

type BackupStep =
  | add
  | history
  | purge
  | init
  | restored
  | back_up
  | put_back_catalog(u8)
  | copy_backup_over(u8)
  | set_clock(Quarters)
  | power_cut

// An event is known by its line. `listed` has those in the catalog, and `buckets` says of each
// event that has a bucket whether it's still there or has been erased.
data Backup { folder: Text, listed: List<Text>, buckets: Map<Text, Bool> }

test "whatever is put back, a command works just when the catalog has every acknowledged add" (
  steps: List<BackupStep>,
) with scenarios {
  set_time_limit(120s)
  with_stopped_clock(start => {
    var listed = List<Text>(), owed = List<Text>(), buckets = Map<Text, Bool>()
    copy_store("db", "empty")
    var backups: List<Backup> = [Backup { folder: "empty", listed, buckets }]
    for index, step in steps + [:purge, :history] {
      arguments = match step {
        :set_clock(quarters) => {
          move_clock(1m * quarters)
          continue
        }
        :power_cut => {
          power_loss()
          continue
        }
        :back_up => {
          folder = "backup{index}"
          copy_store("db", folder)
          backups.push(Backup { folder, listed, buckets })
          continue
        }
        :put_back_catalog(which) | :copy_backup_over(which) => {
          backup = backups[Int(which) % backups.size]
          listed = backup.listed
          if step is :copy_backup_over(_) {
            copy_store(backup.folder, "db")
            for line, is_there in backup.buckets { buckets[line] = is_there }
          } else {
            copy_catalog_of(backup.folder)
          }

          continue
        }
        // Each event has a bucket of its own, and none expires.
        :add => "add A1 filled {1000 + index}h --at {start}"
        :history => "history A1"
        :purge => "purge"
        :init => "init"
        :restored => "restored"
      }

      before = store_contents()
      done = run_command("db {arguments}")
      is_older = not owed.all(line => listed.has(line))
      if step is :restored {
        expect done.stdout
          == if is_older { "accepted the older catalog\n" } else { "nothing to accept\n" }
      } else if is_older {
        expect is_catalog_refusal(done) and store_contents() == before
        continue
      }

      is_whole = listed.all(line => buckets.get(line) == true)
      expect done.exit_code == if step is :history and not is_whole { 4 } else { 0 }
      if step is :history {
        expect done.stdout == listed.filter(line => buckets.get(line) == true).join("")
      }

      if step is :purge {
        for line in buckets.keys().filter(line => not listed.has(line)) { buckets[line] = false }
      }

      if step is :add {
        listed.push(done.stdout.trim_prefix("added "))
        buckets[done.stdout.trim_prefix("added ")] = true
      }

      if step is not :init { owed = listed }
    }
  })
}
