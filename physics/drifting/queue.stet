// Keeps a step's events in order of time. One that's canceled isn't removed at once, so whoever
// takes an event has to ask if it's still current.

import ../shells { Kick }
import ../tracks { Tracks }
import ./events { Event }

pub type Queue {
  heap: Heap<Event>,
  // The size at which the heap is next cleared of events that were canceled.
  limit: Int = 0,
}
  claim is_heap(@heap.items(), is_sooner)
  claim every event in @heap.items() { event.is_ahead_of(0.0) }

pub fn Queue.new(take first: List<Event>) -> Queue {
  proved require every event in first { event.is_ahead_of(0.0) }

  Queue { heap: Heap.of(first, is_sooner) }
}

pub spec fn Queue.events(self) -> [Event] { @heap.items() }

pub inline fn Queue.push(edit self, event: Event) {
  proved require event.is_ahead_of(0.0)

  @heap.push(event, is_sooner)
}

pub inline fn Queue.pop(edit self) -> Event? {
  proof sooner_is_an_order(@heap.items())
  @heap.pop(is_sooner)
}

// Takes the next event only if it's another pair's turn for this kick.
pub inline fn Queue.pop_kick(edit self, kick: Kick) -> Event? {
  if @heap.peek() is some(next) and next.action == :kick(kick) { @pop() } else { none }
}

// A tight pair can cancel its neighbors' events millions of times in a step, which would fill
// memory.
pub fn Queue.drop_canceled(edit self, tracks: Tracks) {
  claim every event in (old self).events() {
    if tracks.is_live(event.pair.0) and tracks.is_live(event.pair.1) and event.is_current(tracks) {
      @events().any(kept => identical(kept, event))
    }
  }

  if @heap.size <= @limit { return }
  @heap.retain(event => event.is_current(tracks), is_sooner)
  @limit = 2 * @heap.size + tracks.launch.order.size
}

// Kicks come before a touch at the same moment, since planning again only finds later ones.
fn is_sooner(a: Event, b: Event) -> Bool {
  a.at < b.at or (a.at == b.at and a.action is :kick(_) and b.action is :touch)
}

proof fn sooner_is_an_order(events: [Event]) {
  claim if every event in events { 0.0 <= event.at <= 1.0 } {
    is_strict_weak_order(events, is_sooner)
  }
}
