// The queue of a search for routes, which gives the least exposed lead first, and then the
// cheapest.

pub data Totals { exposure: Int, cost: Int }

pub inline fn Totals.plus(self, other: Totals) -> Totals {
  Totals { exposure: @exposure + other.exposure, cost: @cost + other.cost }
}

// Says whether these totals are as good as some others, or better.
pub spec fn Totals.is_within(self, exposure: Int, cost: Int) -> Bool {
  @exposure < exposure or (@exposure == exposure and @cost <= cost)
}

// Something that's waiting in a search's queue.
pub data Lead<T> { totals: Totals, item: T }

// It has no branches, since a processor couldn't predict them.
inline fn is_before<T>(a: Lead<T>, b: Lead<T>) -> Bool {
  (a.totals.exposure < b.totals.exposure)
    | ((a.totals.exposure == b.totals.exposure) & (a.totals.cost < b.totals.cost))
}

pub type Leads<T: Plain + Equal> { heap: Heap<Lead<T>> }
  claim is_heap(@heap.items(), is_before)

pub spec fn Leads.holds(self, lead: Lead<T>) -> Bool {
  opaque

  @heap.items().has(lead)
}

pub inline fn Leads.new(room: Size) -> Leads<T> {
  claim every lead: Lead<T> { not result.holds(lead) }

  var heap = Heap<Lead<T>>()
  heap.reserve(room)
  Leads { heap }
}

pub inline fn Leads.push(edit self, lead: Lead<T>) {
  claim every other: Lead<T> { @holds(other) == (other == lead or (old self).holds(other)) }

  @heap.push(lead, is_before)
}

pub inline fn Leads.pop(edit self) -> Lead<T>? {
  claim if result is some(lead) { (old self).holds(lead) }
  claim every other: Lead<T> {
    if @holds(other) { (old self).holds(other) }
  }

  claim every other: Lead<T> {
    if (old self).holds(other) {
      result is some(lead)
        and lead.totals.is_within(other.totals.exposure, other.totals.cost)
        and (other == lead or @holds(other))
    }
  }

  @heap.pop(is_before)
}
