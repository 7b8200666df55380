// Decides which deed is applied next. It's the first one that's still waiting and can convey
// anything, with two exceptions, which are passed over for good:
// - A later listing of an instrument never conveys.
// - A deed with the same terms as an earlier one isn't applied after a deed from a later day.
import time { Date }
import ./conveyances { Conveyance }
import ./ledger { Ledger }
import ./repeats { Repeat, marks_later_listings, repeats_in }

pub type Status = waiting | applied | passed_over

// What a deed can take from. Only one that's forty years old can take from the unaccounted part.
type Supply = grantor(Text) | unaccounted

// A deed that can convey something as long as one of its supplies has anything. `queue` is that
// supply's place in `Turns.queues`.
data Candidate { position: Int, queue: Int }

// The queues and the candidates save going through all the deeds that wait, at each turn.
pub type Turns {
  pub readonly deeds: [Conveyance],
  pub readonly repeats: List<Repeat>,
  pub readonly statuses: List<Status>,
  // The latest date of any deed that's been applied.
  latest_day: Date? = none,
  // The positions of the deeds that can take from each supply, with the first at the back.
  queues: Map<Supply, List<Int>>,
  // This has the first waiting deed of each supply that has anything. It may have stale ones too.
  candidates: Heap<Candidate> = Heap(),
}
  claim @repeats.size == @deeds.size and @statuses.size == @deeds.size
  claim every _, queued in @queues {
    every position in queued { 0 <= position < @deeds.size }
  }
  claim every candidate in @candidates.items() {
    0 <= candidate.position < @deeds.size and 0 <= candidate.queue < @queues.size
  }

// Starts with the whole parcel unaccounted for.
pub fn Turns.new(deeds: [Conveyance]) -> Turns {
  proved require every deed in deeds { deed.has_sorted_names() }
  claim result.statuses.size == deeds.size
  claim result.deeds == deeds and marks_later_listings(result.repeats, deeds)

  var queues = Map<Supply, List<Int>>()
  for position, deed in reverse deeds {
    for name in deed.grantors { queues.get_or_insert(:grantor(name), []).push(position) }
    if deed.root is not none { queues.get_or_insert(:unaccounted, []).push(position) }
  }

  var turns = Turns {
    deeds,
    repeats: repeats_in(deeds),
    statuses: List.filled(deeds.size, Status.waiting),
    queues,
  }

  turns.call_up(:unaccounted)
  turns
}

// Returns the position of the deed whose turn it is. The caller has to apply it to the ledger
// before asking again.
pub fn Turns.next(edit self, ledger: Ledger) -> Int? {
  claim terminates
  claim @statuses.size == old @statuses.size
  claim if result is some(position) { 0 <= position < @statuses.size }
  claim @has_same_deeds(old self)
  claim every at, status in old @statuses { status == :waiting or @statuses[at] == status }
  claim if result is some(position) {
    @repeats[position] != :instrument
      and (old @statuses)[position] == :waiting
      and @statuses[position] == :applied
      and @statuses.count(is_waiting) < (old @statuses).count(is_waiting)
  }

  while @first_that_can_convey(ledger) is some(position) {
    decreases @statuses.count(is_waiting)
    invariant @has_same_deeds(old self)
      and @statuses.count(is_waiting) <= (old @statuses).count(is_waiting)

    day = @deeds[position].recorded
    is_late = @latest_day is some(latest) and day < latest
    if may_convey(@repeats[position], is_late) {
      if not is_late { @latest_day = day }
      @end_wait(position, :applied)
      return position
    }

    @end_wait(position, :passed_over)
  }

  none
}

// A deed is late if one from a later day has been applied. One that repeats earlier terms may be a
// re-recording, which mustn't wait for its grantors to own something again.
table may_convey(repeat: Repeat, is_late: Bool) -> Bool {
  :nothing    | _     => true
  :terms      | false => true
  :terms      | true  => false
  :instrument | _     => false
}

fn Turns.first_that_can_convey(edit self, ledger: Ledger) -> Int? {
  claim terminates
  claim @has_same_deeds(old self) and @statuses == old @statuses
  claim if result is some(position) {
    0 <= position < @deeds.size and @statuses[position] == :waiting
  }

  while @candidates.pop(is_earlier) is some(candidate) {
    decreases @candidates.size

    if @statuses[candidate.position] != :waiting { continue }
    if has_anything(@queues.key_at(candidate.queue), ledger) { return candidate.position }
  }

  none
}

// The deed leaves its supplies' queues, and its grantees may be about to get something.
fn Turns.end_wait(edit self, position: Int, status: Status) {
  proved require 0 <= position < @deeds.size
  claim @has_same_deeds(old self) and @statuses == (old @statuses).with_item_at(position, status)

  @statuses[position] = status
  deeds = @deeds
  deed = deeds[position]
  for name in deed.grantors { @call_up(:grantor(name)) }
  for name in deed.grantees { @call_up(:grantor(name)) }
  if deed.root is not none or deed.blank_grantee_count > 0 { @call_up(:unaccounted) }
}

// Makes a candidate of a supply's first waiting deed.
fn Turns.call_up(edit self, supply: Supply) {
  claim @has_same_deeds(old self) and @statuses == old @statuses

  queue = @queues.position(supply) else return
  edit queued = @queues.value_at(queue)
  while queued.last() is some(first) and @statuses[first] != :waiting { _ = queued.pop() }
  if queued.last() is some(position) { @candidates.push(Candidate { position, queue }, is_earlier) }
}

pub fn is_waiting(status: Status) -> Bool { status == :waiting }
fn is_earlier(a: Candidate, b: Candidate) -> Bool { a.position < b.position }

fn has_anything(supply: Supply, ledger: Ledger) -> Bool {
  match supply {
    :grantor(name) => ledger.holders.by_name.has(name)
    :unaccounted => not ledger.unaccounted.is_zero()
  }
}

pub spec fn Turns.has_same_deeds(self, other: Turns) -> Bool {
  @deeds == other.deeds and @repeats == other.repeats
}
