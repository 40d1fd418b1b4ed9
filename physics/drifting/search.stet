// Finds the bodies that one may meet in the rest of a step, as their lines change.

import ../neighbors { Paths, Slot }
import ../tracks { Track, TrackId, Tracks }

// Up to this many bodies, trying them all is quicker than keeping `paths` up to date.
const too_few_to_search = 6

pub type Search {
  // Without these, every body is tried.
  paths: Paths?,
  // Room for what `paths` finds.
  candidates: List<Slot> = [],
  // What `find_neighbors` last found.
  pub readonly neighbors: List<TrackId> = [],
}

// Starts from a forecast's paths, which are of this many bodies.
pub fn Search.new(paths: Paths, bodies: Size) -> Search {
  Search { paths: if bodies > too_few_to_search { paths } else { none } }
}

// Takes note of a track's new box.
pub inline fn Search.reroute(edit self, track: Track) {
  if edit @paths is some(paths) { paths.reroute(track.slot, track.box) }
}

// Sets `neighbors` to the tracks whose boxes overlap this one's, in the order of their slots. A
// body that's tried gets a track if it has none.
pub fn Search.find_neighbors(edit self, edit tracks: Tracks, one: TrackId) {
  claim tracks.all.size >= old tracks.all.size
  claim every place, track in old tracks.all { identical(tracks.all[place], track) }

  @neighbors.clear()
  if edit @paths is some(paths) {
    paths.find_neighbors(tracks.all[one].slot, edit @candidates)
    for i in 0..@candidates.size { @try_neighbor(edit tracks, one, @candidates[i]) }
  } else {
    for slot in 0..tracks.launch.order.size { @try_neighbor(edit tracks, one, Slot(slot)) }
  }
}

inline fn Search.try_neighbor(edit self, edit tracks: Tracks, one: TrackId, slot: Slot) {
  other = tracks.track_of(slot)
  if other != one and tracks.all[one].box.overlaps(tracks.all[other].box) { @neighbors.push(other) }
}
