// Stores that earlier builds wrote: those of the first and second generations in horizon_name.stet.
import bytes { Bytes }
import codec
import crc
import server/scenarios { main_host, move_clock, power_loss, remove_file, run_command, write_file }
import /src/bucket
import /src/catalog
import ./helpers/commands { output }
import ./helpers/disk { copy_catalog_of, horizon_name, names_in, rename, saved_catalog }
import ./helpers/refusals { expect_catalog_refused, is_catalog_refusal }
import ./helpers/stores { two_buckets, with_empty_disk, with_stopped_clock }

test "a horizon that an earlier build saved is checked from its first command on" with scenarios {
  with_stopped_clock(start => {
    checked = horizon_name()
    rename(checked, "horizon.{start.micros()}")
    main_host().edit_disk((edit disk) => disk.free_bytes = 0)
    move_clock(each(0s, -1h))
    _ = output(each("history A1", "load", "purge", "restored"))
    power_loss()
    expect horizon_name() == checked
  })
}

fn bytes_of(hex: Str) -> List<u8> { codec.from_hex(hex) else panic("it's hex") }

// The first generation wrote these catalogs and buckets, in two adds.
const first_old_catalog = "39c841e482c5020b3c621e00f49faa3bcf108287abfcfa1b9d4003cd182201"
const second_old_catalog = "b9b32e8b82c5020b3c641e00f49faa3bcf108287abfcfa1b9d4003cd18221e009833813ccf108287abfcfa1bdd00b203182202"

// The second generation wrote this one, by the same adds.
const crc_catalog = "ee47c85183c5020b3c74ea641e00f49faa3bcf108287abfcfa1b9d4003cd18221e009833813ccf108287abfcfa1bdd00b203182202ea027734a178d1126ab8"

// Each horizon is at 09:00. In the middle one, the second generation has opened the first's store.
const old_stores: List<(Text, Text)> = [
  ("horizon.1803891600000000", second_old_catalog),
  ("horizon.1803891600000000.0.2.0.crc-f5e9e3dd.mark", second_old_catalog),
  ("horizon.1803891600000000.0.2.3093959377.crc-27f28840.mark", crc_catalog),
]

const old_history = """
  2020-01-01T05:00:00.000Z A1 filled expires 2119-12-08T05:00:00.000Z
  2020-01-01T06:00:00.000Z A1 emptied expires 2119-12-08T06:00:00.000Z

  """

fn with_old_store(scene: fn()) {
  with_empty_disk(() => {
    (mark, listed) = each(old_stores)
    write_file("db/{mark}", "")
    write_file("db/catalog", bytes_of(listed))
    write_file(
      "db/buckets/4731454800",
      bytes_of("855803ad42c74ad85d0df94241311e0074dcf20c9b05c08c87001e00f49faa3bcf10"),
    )
    write_file(
      "db/buckets/4731458400",
      bytes_of("855803ad42c74ad85d0df94241311e001870c90d9b05c03c1b011e009833813ccf10"),
    )
    scene()
  })
}

test "an earlier build's store opens on a full disk, and is then protected" with scenarios {
  with_old_store(() => {
    main_host().edit_disk((edit disk) => disk.free_bytes = 0)
    move_clock(each(1h, -1h))
    _ = output(each("history A1", "load", "purge", "restored"))
    power_loss()
    main_host().edit_disk((edit disk) => disk.free_bytes = 1_000_000)

    right = saved_catalog()
    write_file("db/catalog", bytes_of(first_old_catalog))
    expect is_catalog_refusal(run_command("db purge"))
    write_file("db/catalog", right)
    expect output("history A1") == old_history
  })
}

test "an earlier build's horizon still stands in for a lost one after an add" with scenarios {
  with_old_store(() => {
    backed_up = horizon_name()
    added = output("add B2 filled 1h")
    rename(horizon_name(), backed_up)
    expect output("history A1") == old_history and "added {output("history B2")}" == added
  })
}

test "whatever fails in an earlier build's store's first command, it stays sound" with scenarios {
  with_old_store(() => {
    command = each("history A1", "add B2 filled 1h")
    _ = simulate(except: [:clock_jump], () => run_command("db {command}"))
    power_loss()
    expect output("history A1") == old_history
  })
}

test "an earlier build's store refuses another store's catalog of as many events" with scenarios {
  with_old_store(() => {
    _ = output("purge")
    _ = output("init", store: "other")
    _ = output("load", two_buckets, store: "other")
    right = saved_catalog()
    copy_catalog_of("other")
    expect_catalog_refused()
    write_file("db/catalog", right)
    expect output("history A1") == old_history
  })
}

// The first generation had no checksum in the horizon's name, and no fingerprints. The second had a
// CRC of the catalog after each add.
type Build = first | second | current

data FirstCatalog { next_id: Size, buckets: Map<Moment, bucket.Extent> }
data SecondCatalog { next_id: Size, buckets: Map<Moment, bucket.Extent>, recent_adds: List<u32> }

FirstCatalog is Bytes
SecondCatalog is Bytes

// There are so few of these that two stores often have the same.
data Sent { is_b: Bool, lasts_longer: Bool, is_twice: Bool }
type Sents = List<Sent> where it.size <= 3

// Makes a store by these adds, and leaves its files as each add's build would have.
fn make_store(store: Str, adds: [(Build, Sent)], last_used_by: Build, now: Moment) {
  _ = output("init", store: store)
  var recent_adds = List<u32>()
  for (build, sent) in adds {
    line = "{if sent.is_b { "b" } else { "a" }} filled {if sent.lasts_longer { 2 } else { 1 }}d\n"
    input = if sent.is_twice { line + line } else { line }
    _ = output("load", input, store: store)
    if build is :current { continue }

    catalog.Catalog { next_id, buckets, .. } =
      main_host().run_function(() => catalog.load("./{store}"))
    var body = bytes.encode(FirstCatalog { next_id, buckets })
    if build is :second {
      fingerprint = crc.crc32c(0, bytes.encode(SecondCatalog { next_id, buckets, recent_adds }))
      recent_adds.push(fingerprint)
      body = bytes.encode(SecondCatalog { next_id, buckets, recent_adds })
    }

    write_file("{store}/catalog", concat([crc.crc32c(0, body).le_bytes(), body]))
    var name = "horizon.{now.micros()}"
    if last_used_by is not :first {
      name = "{name}.0.{next_id}.{recent_adds.last() else 0}"
      name = "{name}.crc-{Int(crc.crc32c(0, name)).hex(8)}.mark"
    }

    [_, _, replaced] = names_in("./{store}") else panic("a command leaves one horizon")
    remove_file("{store}/{replaced}")
    write_file("{store}/{name}", "")
  }
}

type Few = Int where 0 <= it <= 4

// Says how many of a store's adds the first build made, and then how many the second did.
data Upgrades { first: Few, second: Few }

fn Upgrades.of(self, adds: [Sent]) -> List<(Build, Sent)> {
  List.filled_by(adds.size, i => {
    build: Build = if i < @first {
      :first
    } else if i < @first + @second {
      :second
    } else {
      :current
    }

    (build, adds[i])
  })
}

test "whichever adds it shares, and whichever builds made them, a catalog that lacks one is refused" (
  before: Sents,
  ours: Sents,
  theirs: Sents,
  after: Sents,
  upgrades: Upgrades,
  their_upgrades: Upgrades?,
) with scenarios {
  set_time_limit(120s)
  with_stopped_clock(start => {
    our_adds = upgrades.of(before + ours + after)
    their_adds = (their_upgrades else upgrades).of(before + theirs + after)
    make_store("db", our_adds, if upgrades.second > 0 { :second } else { :first }, start)
    make_store("other", their_adds, :second, start)

    // One lookup on a full disk is enough to protect the store.
    main_host().edit_disk((edit disk) => disk.free_bytes = 0)
    (whole, right) = (output("history a"), saved_catalog())
    expect whole.is_empty() == our_adds.all(((_, sent)) => sent.is_b)
    main_host().edit_disk((edit disk) => disk.free_bytes = 1_000_000)

    copy_catalog_of("other")
    is_made_from_ours = their_adds.first_items(our_adds.size) == our_adds
      and their_adds[our_adds.size..].all(((build, _)) => build is :current)
    if our_adds.is_empty() or is_made_from_ours {
      expect output("restored") == "nothing to accept\n"
    } else {
      expect_catalog_refused()
      write_file("db/catalog", right)
      expect output("history a") == whole
    }
  })
}

test "a horizon that only counts events refuses a catalog that a later build filled"
    with scenarios {
  with_stopped_clock(start => {
    sent = Sent { is_b: false, lasts_longer: false, is_twice: false }
    make_store("db", [(:first, sent)], :second, start)
    make_store("other", [(each(:second, :current), Sent { ..sent, is_b: true })], :second, start)
    right = saved_catalog()
    copy_catalog_of("other")
    expect_catalog_refused()
    write_file("db/catalog", right)
    expect output("history a") == "{start} a filled expires {start + 24h}\n"
  })
}
