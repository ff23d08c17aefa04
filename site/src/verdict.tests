test headline {
  100 => "Not a mark on it"
  99  => "Nobody will ever notice"
  92  => "Nobody will ever notice"
  91  => "A lick of paint will do"
  80  => "A lick of paint will do"
  79  => "It looks rather like a map"
  55  => "It looks rather like a map"
  54  => "Send for the plasterer"
}
