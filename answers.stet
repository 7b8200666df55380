// Keeps what the lookup offered for the deeds that may turn out to be gaps.
import ./records { Deed }

// A lookup may offer the whole index for every deed, so each deed and each answer is kept once. A
// copy for each deed would take memory in the square of their number.
pub type Answers {
  deeds: Map<Deed, ()> = Map(),
  // Each answer, as places in `deeds`.
  lists: Map<List<Int>, ()> = Map(),
  // The place in `lists` of the answer for each deed, by its number in the walk.
  places: Map<Int, Int> = Map(),
}
  claim every list, _ in @lists {
    every place in list { 0 <= place < @deeds.size }
  }
  claim every _, place in @places { 0 <= place < @lists.size }

pub fn Answers.new() -> Answers { Answers {} }

// Whether these deeds are the answer that's kept for a deed.
pub spec fn Answers.holds(self, number: Int, offered: [Deed]) -> Bool {
  opaque
  @places.get(number) is some(at)
    and 0 <= at < @lists.size
    and are_places_of(@lists.entry_list()[at].key, offered, @deeds)
}

spec fn are_places_of(list: [Int], offered: [Deed], deeds: Map<Deed, ()>) -> Bool {
  list.size == offered.size and every at, place in list {
    0 <= place < deeds.size and deeds.entry_list()[place].key == offered[at]
  }
}

pub fn Answers.keep(edit self, number: Int, offered: [Deed]) {
  claim @holds(number, offered)
  claim every other: Int {
    every deeds: List<Deed> {
      if other != number and (old self).holds(other, deeds) { @holds(other, deeds) }
    }
  }

  // An answer is often the same as the newest one, and comparing is cheaper than hashing.
  newest = @lists.size - 1
  if newest >= 0 and @is_list_of(@lists.key_at(newest), offered) {
    @places[number] = newest
    return
  }

  var list = List<Int>()
  for deed in offered { list.push(@deeds.position_or_insert(deed, ())) }
  @places[number] = @lists.position_or_insert(list, ())
}

// Returns none if no answer was kept for this deed.
pub fn Answers.get(self, number: Int) -> List<Deed>? {
  claim every deeds: List<Deed> {
    if @holds(number, deeds) { result == deeds }
  }

  @lists.key_at(try @places.get(number)).map(place => @deeds.key_at(place))
}

fn Answers.is_list_of(self, list: [Int], offered: [Deed]) -> Bool {
  proved require every place in list { 0 <= place < @deeds.size }
  claim result == are_places_of(list, offered, @deeds)

  if list.size != offered.size { return false }
  for at, place in list {
    if @deeds.key_at(place) != offered[at] { return false }
  }

  true
}
