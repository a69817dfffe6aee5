// One kind of time may follow another, as imsak does subuh. Both are then shifted by the same
// minutes, so they're shown as far apart as they were approved.
import unicode
import ./names { find_kind }
import ./sheet { key_of }

pub data Follow { follower: Size, leader: Size } where follower != leader

pub fn is_among(follow: Follow?, kind_count: Size) -> Bool {
  follow is not some(pair) or (pair.follower < kind_count and pair.leader < kind_count)
}

// Returns the other kind of the pair, if this kind is one of them.
pub fn partner_of(follow: Follow?, kind: Size) -> Size? {
  Follow { follower, leader } = try follow
  if kind == follower { leader } else if kind == leader { follower } else { none }
}

// The option as it was typed: the follower's name, a comma and the leader's name.
pub type FollowNames = Text
  where has_two_names(it), "must name two different times, such as imsak,subuh"

fn has_two_names(text: Str) -> Bool {
  [first, second] = text.split(',').map(name => unicode.name_key(name)) else return false
  not first.is_empty() and not second.is_empty() and first != second
}

pub data UnknownKind { name: Text }

pub fn read(names: FollowNames, kinds: [Text]) -> Follow {
  claim if succeeds { is_read_from(result, names, kinds) }

  (first, some(second)) = names.cut(',') else panic("there are two names")
  Follow {
    follower: find_kind(first, kinds) else fail UnknownKind { name: first },
    leader: find_kind(second, kinds) else fail UnknownKind { name: second },
  }
}

// The name before the comma is the follower's, and the one after it is the leader's.
pub spec fn is_read_from(follow: Follow, text: [u8], kinds: [Text]) -> Bool {
  follow.follower < kinds.size
    and follow.leader < kinds.size
    and text.find(',') is some(comma)
    and key_of(text[..comma]) == kinds[follow.follower]
    and key_of(text[comma + 1..]) == kinds[follow.leader]
}
