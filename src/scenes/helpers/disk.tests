// Reads and changes a store's files behind the program's back.
import io
import server/scenarios { main_host, read_file_bytes, write_file }

pub fn names_in(folder: Path) -> List<Text> {
  main_host().run_function(() => io.list_names(folder))
}

// The names in the store's folder, with a horizon's cut off after its time.
pub fn short_names() -> List<Text> {
  names_in("db").map(name => name.split('.').list().first_items(2).join("."))
}

// Returns the names in the store's folder, apart from those that every store has.
pub fn stray_names() -> List<Text> {
  names_in("db")
    .filter(name => name is not "buckets" | "catalog" and not name.starts_with("horizon."))
}

pub fn horizon_name() -> Text {
  [name] = names_in("db").filter(name => name.starts_with("horizon.")) else {
    panic("a command leaves one horizon")
  }

  name
}

// The names in the store's folder, and the bytes of its catalog and buckets.
pub fn store_contents() -> (List<Text>, List<List<u8>?>) {
  files = ["catalog"] + names_in("db/buckets").map(name => "buckets/{name}")
  (names_in("db") + files, files.map(name => read_file_bytes("db/{name}")))
}

pub fn saved_catalog(store: Str = "db") -> List<u8> {
  read_file_bytes("{store}/catalog") else panic("init saves a catalog")
}

pub fn remove_tree(path: Path) { main_host().run_function(() => io.remove_tree(path)) }

pub fn rename(from: Str, to: Str) {
  main_host().run_function(() => io.rename("db/{from}", "db/{to}"))
}

pub fn copy_catalog_of(store: Str) { write_file("db/catalog", saved_catalog(store)) }

// Copies the files that `cp -a FROM/. TO` would, to make a backup or to put one back.
pub fn copy_store(from: Str, to: Str) {
  entries = main_host().run_function(() => io.walk("./{from}", _ => true))
  for file in entries.filter(entry => entry.stat.kind is :file) {
    contents = read_file_bytes("{from}/{file.name}") else panic("it was just listed")
    write_file("{to}/{file.name}", contents)
  }
}
