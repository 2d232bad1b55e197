// Puts an item's speeches in an order that alternates between the groups.
import ./slots { Slot }

// Whose turn it is on one agenda item.
pub type Rotation {
  groups: List<Size>,  // The group that has waited longest is first.
  last_heard: Size? = none,
}

// Starts with the largest group, and keeps the plan's order for groups of one size.
pub fn Rotation.new(seats: [Int]) -> Rotation {
  var groups = List.filled_by(seats.size, group => Size(group))
  groups.sort_by(group => -seats[group])
  Rotation { groups }
}

pub fn Rotation.record_speech(edit self, group: Size) {
  @groups.retain(other => other != group)
  @groups.push(group)
  @last_heard = group
}

// Returns the slots in speaking order. Each group's own speakers stay in the order they came in.
// `closer` is the group whose last word will follow them, if there is one.
pub fn Rotation.alternate(self, slots: [Slot], closer: Size? = none) -> List<Slot> {
  // Nobody is dropped from the list, or added to it.
  claim is_permutation(result, slots)

  var pending = List.filled(@groups.size, List<Size>())
  for slot in slots.reversed() { pending[slot.bid.speaker.group].push(slot.position) }

  var rotation = copy self, place_of = Map<Size, Int>()
  for place in 0..slots.size {
    group = rotation.next(pending, slots.size - place, closer)
    position = pending[group].pop() else panic("next picks a group that has a speech left")
    place_of[position] = place
    rotation.record_speech(group)
  }

  slots.sorted_by(slot => place_of.get(slot.position) else panic("every slot was given a place"))
}

// A group with most of the remaining speeches takes every other turn. If it waited for all the
// other groups each time, its speakers would pile up at the end. For the `closer`, half is enough,
// since another group also has to come between its last speech here and its last word.
fn Rotation.next(self, pending: [List<Size>], speeches_left: Int, closer: Size?) -> Size {
  @groups.first_where(group => {
    doubled = pending[group].size * 2
    @last_heard != group
      and (doubled > speeches_left or (doubled == speeches_left and closer == group))
  })
    else @groups.first_where(group => not pending[group].is_empty())
    else panic("a speech is left")
}
