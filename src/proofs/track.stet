// Why counting a word's bits adds up its hops.
part of track

spec fn hop_total(word: u64, count: Int) -> Int {
  if count <= 0 { 0 } else { hop_total(word, count - 1) + hop_in(word, count - 1) }
}

spec fn counted(word: u64) -> Int {
  word.count_ones() + (word & 0xaaaa_aaaa_aaaa_aaaa).count_ones()
}

proof fn counting_one_hop(word: u64) {
  claim counted(word) == counted(word <<% 2) + Int(word >> 62) by bits
}

proof fn counting_adds_hops(word: u64, count: Int) {
  require 1 <= count <= hops_in_word
  claim counted(word <<% (64 - 2 * count)) == hop_total(word, count)

  kept = word <<% (64 - 2 * count)
  counting_one_hop(kept)
  prove Int(kept >> 62) == hop_in(word, count - 1) by bits
  if count > 1 {
    counting_adds_hops(word, count - 1)
  } else {
    prove counted(kept <<% 2) == 0 by bits
  }
}

proof fn shift_drops_a_hop(word: u64) {
  claim every i in 0..31 { hop_in(word >> 2, i) == hop_in(word, i + 1) } by bits
}
