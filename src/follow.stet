// One kind of time may follow another, as imsak does subuh. Both are then shifted by the same
// minutes, so they're shown as far apart as they were approved.
import unicode

pub data Follow { follower: Size, leader: Size } where follower != leader

// Returns the other kind of the pair, if this kind is one of them.
pub fn partner_of(follow: Follow?, kind: Size) -> Size? {
  Follow { follower, leader } = try follow
  if kind == follower { leader } else if kind == leader { follower } else { none }
}

// The option as it was typed: the follower's name, a comma and the leader's name.
pub type FollowNames = Text
  where has_two_names(it), "must name two different times, such as imsak,subuh"

fn has_two_names(text: Str) -> Bool {
  [first, second] = text.split(',').map(name => unicode.name_key(name)) else return false
  not first.is_empty() and not second.is_empty() and first != second
}

pub data UnknownKind { name: Text }

pub fn read(names: FollowNames, kinds: [Text]) -> Follow {
  (first, some(second)) = names.cut(',') else panic("there are two names")
  Follow { follower: find_kind(first, kinds), leader: find_kind(second, kinds) }
}

fn find_kind(name: Str, kinds: [Text]) -> Size {
  kinds.find(unicode.name_key(name)) else fail UnknownKind { name }
}
