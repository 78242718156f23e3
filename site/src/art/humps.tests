test noise {
  401  => "clink"
  999  => "clink"
  1000 => "clunk!"
  1999 => "clunk!"
  2000 => "CLONK!"
  3000 => "CLONK!"
}
