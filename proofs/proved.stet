// Why removing some groups one at a time, by number, leaves just the others.

part of proved

proof fn one_more_is_gone<T: Equal + Owned>(
  standing: [StandingGroup<T>],
  given_up: [StandingGroup<T>],
  at: Int,
) {
  require pqtree.rise_in_number(standing), pqtree.rise_in_number(given_up)
  require 0 <= at < given_up.size, standing.has(given_up[at])

  spec left = apart_from(standing, given_up[..at])
  claim left.find_where(group => group.number == given_up[at].number) is some(found)
    and left.without(found) == apart_from(standing, given_up[..at + 1])

  lost = given_up[at]
  gone = given_up[..at]
  if standing.find(lost) is some(place) {
    older = standing[..place]
    newer = standing[place + 1..]
    another_number_is_ignored(older, gone, lost)
    another_number_is_ignored(newer, gone, lost)
  }
}

proof fn another_number_is_ignored<T: Equal + Owned>(
  groups: [StandingGroup<T>],
  gone: [StandingGroup<T>],
  other: StandingGroup<T>,
) {
  require every group in groups { group.number != other.number }
  decreases groups.size
  claim apart_from(groups, gone + [other]) == apart_from(groups, gone)

  if groups.size > 0 {
    another_number_is_ignored(groups[..groups.size - 1], gone, other)
  }
}
