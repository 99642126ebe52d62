// Shares a rehearsal's cost among its members.

// Splits `minutes` evenly into whole minutes. Those that are left over go to the first members,
// and not by score, so that no share depends on another session, which might yet be cancelled.
pub fn split(minutes: Size, members: Size) -> List<Size> {
  require members > 0

  claim result.size == members
  claim result.sum() == minutes
  claim every at, share in result { share == share_at(minutes, members, at) }

  // Nobody pays more than a minute over what anyone else pays.
  claim every a in result {
    every b in result { a <= b + 1 }
  }

  even = minutes / members
  left_over = minutes % members
  var shares = List<Size>()
  for at in 0..members {
    invariant shares.size == at and shares.sum() == even * at + min(at, left_over)

    shares.push(if at < left_over { even + 1 } else { even })
  }

  shares
}

pub spec fn share_at(minutes: Int, members: Int, at: Int) -> Int {
  require members > 0

  minutes / members + if at < minutes % members { 1 } else { 0 }
}

expect split(90, 1) == [90]
expect split(90, 3) == [30, 30, 30]
expect split(90, 4) == [23, 23, 22, 22]
expect split(2, 3) == [1, 1, 0]
