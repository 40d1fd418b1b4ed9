// Why a merger keeps the tracks in step with the ledger.

part of tracks

// One more merger changes the entries of its own tracks, and no others.
proof fn hearing_is_true(tracks: Tracks, clump: [Size], merger: Merger) {
  require merger.parents.size == clump.size
  require every i, one in clump {
    one < tracks.all.size
      and merger.parents[i].id == tracks.all[one].body.id
      and identical(entry_of(merger.parents[i]), tracks.all[one].entry())
  }

  spec members = tracks.launch.members
  spec mergers = tracks.mergers + [merger]

  claim has_no_strangers(members, mergers)
  claim every index in 0..members.traits.size {
    identical(
      fate(members, index, mergers),
      if not clump.any(one => one == tracks.places[index]) {
        fate(members, index, tracks.mergers)
      } else if members.traits[index].id == merger.child.id {
        entry_of(merger.child)
      } else {
        :absent
      },
    )
  }
}
