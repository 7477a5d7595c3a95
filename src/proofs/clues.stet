part of clues

proof fn spreads_decide_cut(a: Clues, b: Clues, allowance: Allowance) {
  require has_same_spreads(a, b)
  claim cut_for(a, allowance) == cut_for(b, allowance)

  prove direction_bits(a, cut_for(a, allowance)) == direction_bits(b, cut_for(a, allowance))
  prove direction_bits(a, cut_for(b, allowance)) == direction_bits(b, cut_for(b, allowance))
}
