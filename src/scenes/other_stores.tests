// The files of another store, or of a copy that has been used, are copied over the store.
import server/scenarios { power_loss, run_command, write_file }
import ./helpers/commands { output }
import ./helpers/disk { copy_catalog_of, copy_store, saved_catalog }
import ./helpers/refusals { expect_catalog_refused, is_catalog_refusal }
import ./helpers/stores { two_buckets, with_store }

test "another store's catalog is refused, however many events it has" with scenarios {
  with_store(() => {
    added = output("add A1 filled 1d")
    right = saved_catalog()
    _ = output("init", store: "other")
    for _ in 0..each(0..4) { _ = output("add B2 filled 2d", store: "other") }

    copy_catalog_of("other")
    expect is_catalog_refusal(run_command("db purge"))
    write_file("db/catalog", right)
    expect "added {output("history A1")}" == added
  })
}

test "a larger store that's copied over this one, horizon and all, costs no event" with scenarios {
  with_store(() => {
    added = output("add A1 filled 30d")
    right = saved_catalog()
    _ = output("init", store: "other")
    _ = output("load", two_buckets, store: "other")
    copy_store("other", "db")
    expect_catalog_refused()

    // The other store's horizon asks for its events until they're given up.
    write_file("db/catalog", right)
    expect_catalog_refused()
    _ = output("restored")
    _ = output("purge")
    expect "added {output("history A1")}" == added
  })
}

type Elsewhere = add | many_adds | restore | lookup
type UseElsewhere = List<Elsewhere> where it.size <= 3

fn use_other_store(step: Elsewhere) {
  before = saved_catalog("other")
  adds = match step {
    :add | :restore => 1
    :many_adds => 100  // more than a catalog remembers
    :lookup => 0
  }

  for _ in 0..adds { _ = output("add B2 filled 7d", store: "other") }
  if step is :restore { write_file("other/catalog", before) }
  _ = output(if step is :restore { "restored" } else { "bays" }, store: "other")
}

test "however another store or a copy was used, copying it over this one gives up no add" (
  steps: UseElsewhere,
  is_copy: Bool,
  is_used_last: Bool,
  is_cut_short_first: Bool,
) with scenarios {
  set_time_limit(120s)
  with_store(() => {
    _ = output("add A1 filled 30d")
    if is_copy { copy_store("db", "other") }
    _ = output("init", store: "other")
    _ = output("add A1 emptied 31d")
    (whole, right) = (output("history A1"), saved_catalog())
    for step in steps { use_other_store(step) }
    if not is_used_last { _ = output("bays") }

    copy_store("other", "db")
    if is_cut_short_first {
      write_file("db/catalog", "")
      expect run_command("db purge").exit_code == 4
      copy_store("other", "db")
    }

    expect_catalog_refused()
    write_file("db/catalog", right)
    _ = output("restored")
    expect output("history A1") == whole
  })
}

test "a copy that's only read can be brought up to date, however far the store has gone on"
    with scenarios {
  with_store(() => {
    _ = output("init", store: "other")
    for step in [Elsewhere.add, :many_adds, :many_adds, :restore] {
      use_other_store(step)
      copy_store("other", "db")
      expect output("history B2") == output("history B2", store: "other")
    }
  })
}

test "whatever fails while another store's files are accepted, they're accepted or still refused"
    with scenarios {
  with_store(() => {
    _ = output("add A1 filled 30d")
    _ = output("init", store: "other")
    _ = output("load", two_buckets, store: "other")
    copy_store("other", "db")
    first = simulate(except: [:clock_jump], () => run_command("db restored"))
    power_loss()
    if is_catalog_refusal(run_command("db history A1")) {
      expect first.stdout == "" and output("restored") == "accepted the older catalog\n"
    }

    expect output("history A1") == output("history A1", store: "other")
  })
}
