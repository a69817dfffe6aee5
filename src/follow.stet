// One kind of time may follow another, as imsak does subuh. Both are then shifted by the same
// minutes, so they're shown as far apart as they were approved.

pub data Follow { follower: Size, leader: Size } where follower != leader

// Returns the other kind of the pair, if this kind is one of them.
pub fn partner_of(follow: Follow?, kind: Size) -> Size? {
  Follow { follower, leader } = try follow
  if kind == follower { leader } else if kind == leader { follower } else { none }
}
