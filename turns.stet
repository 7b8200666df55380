// Picks the first unused deed that can convey anything, without going through all those that wait.
import ./conveyances { Conveyance }
import ./ledger { Ledger }

// What a deed can take from. Only one that's forty years old can take from the unaccounted part.
type Source = grantor(Text) | unaccounted

// A deed that can convey something as long as one of its sources has anything. `queue` is that
// source's place in `Turns.queues`.
data Candidate { position: Int, queue: Int }

pub type Turns {
  pub readonly is_used: List<Bool>,
  // The positions of the deeds that can take from each source, with the first at the back.
  queues: Map<Source, List<Int>>,
  // This has the first unused deed of each source that has anything. It may have stale ones too.
  candidates: Heap<Candidate> = Heap(),
}
  claim every _, waiting in @queues {
    every position in waiting { 0 <= position < @is_used.size }
  }
  claim every candidate in @candidates.items() {
    0 <= candidate.position < @is_used.size and 0 <= candidate.queue < @queues.size
  }

// Starts with the whole parcel unaccounted for.
pub fn Turns.new(deeds: [Conveyance]) -> Turns {
  claim result.is_used.size == deeds.size

  var queues = Map<Source, List<Int>>()
  for position, deed in reverse deeds {
    for name in deed.grantors { queues.get_or_insert(:grantor(name), []).push(position) }
    if deed.root is not none { queues.get_or_insert(:unaccounted, []).push(position) }
  }

  var turns = Turns { is_used: List.filled(deeds.size, false), queues }
  turns.call_up(:unaccounted)
  turns
}

// Returns the position of the deed whose turn it is, which then counts as used.
pub fn Turns.next(edit self, ledger: Ledger) -> Int? {
  claim terminates
  claim if result is some(position) {
    0 <= position < @is_used.size
      and not (old @is_used)[position]
      and @is_used == (old @is_used).with_item_at(position, true)
  }

  while @candidates.pop(is_earlier) is some(candidate) {
    decreases @candidates.size

    if @is_used[candidate.position] { continue }
    if not has_anything(@queues.key_at(candidate.queue), ledger) { continue }
    @is_used[candidate.position] = true
    return candidate.position
  }

  none
}

// A deed that's had its turn has left its sources' queues, and may have given its grantees
// something.
pub fn Turns.follow(edit self, used: Conveyance) {
  claim @is_used == old @is_used

  for name in used.grantors { @call_up(:grantor(name)) }
  for name in used.grantees { @call_up(:grantor(name)) }
  if used.root is not none or used.blank_grantee_count > 0 { @call_up(:unaccounted) }
}

// Makes a candidate of a source's first unused deed.
fn Turns.call_up(edit self, source: Source) {
  claim @is_used == old @is_used

  queue = @queues.position(source) else return
  edit waiting = @queues.value_at(queue)
  while waiting.last() is some(first) and @is_used[first] { _ = waiting.pop() }
  if waiting.last() is some(position) {
    @candidates.push(Candidate { position, queue }, is_earlier)
  }
}

fn is_earlier(a: Candidate, b: Candidate) -> Bool { a.position < b.position }

fn has_anything(source: Source, ledger: Ledger) -> Bool {
  match source {
    :grantor(name) => ledger.holders.by_name.has(name)
    :unaccounted => not ledger.unaccounted.is_zero()
  }
}
