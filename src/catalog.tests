// Horizons on disk hold these, so another way of working them out would refuse every sound store.
test "a catalog's fingerprint is the same in every build" {
  buckets = Map.of_pairs([(Moment.from_seconds(3600), Extent { size: 34, checksum: 5 })])
  expect Catalog { next_id: 3, buckets, recent_adds: [7, 8] }.fingerprint()
    == 57_240_462_043_499_961
}
