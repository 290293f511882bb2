// How a count reads in a label, as in "1 edge" or "1,200 edges". This is only for the claims.
pub spec fn counted(count: Int, noun: [u8]) -> [u8] {
  decimal_with_commas(count) + " " + noun + if count == 1 { "" } else { "s" }
}
