// A fact about maps that the prover finds by itself for most keys, but not for a type of one case.

pub proof fn keys_are_distinct<K: Key + Copy, V: Copy>(map: Map<K, V>) {
  claim every j, entry in map.entry_list() {
    every i in 0..j { map.entry_list()[i].key != entry.key }
  } by {
    map_row(map, i)  // Looking up this key gives i,
    map_row(map, j)  // and looking up that one gives j.
  }
}
