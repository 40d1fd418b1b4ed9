// Why a merger keeps the tracks in step with the ledger.

part of tracks

// One more merger changes the entries of its own tracks, and no others.
proof fn hearing_is_true(tracks: Tracks, clump: [TrackId], merger: Merger) {
  require merger.parents.size == clump.size
  require every i, one in clump {
    Int(one) < tracks.all.size
      and merger.parents[i].id == tracks.all[one].body.id
      and identical(entry_of(merger.parents[i]), tracks.all[one].entry())
  }

  spec members = tracks.launch.members
  spec collisions = tracks.collisions + [Collision.merger(merger)]

  claim has_no_strangers(members, collisions)
  claim every index in 0..members.traits.size {
    identical(
      fate(members, index, collisions),
      if not clump.any(one => Int(one) == tracks.places[index]) {
        fate(members, index, tracks.collisions)
      } else if members.traits[index].id == merger.child.id {
        entry_of(merger.child)
      } else {
        :absent
      },
    )
  }
}

// Sorting a chain's bodies leaves them joined.
proof fn chain_is_joined(tracks: Tracks, chain: List<TrackId>, sorted: [TrackId], parents: [Body]) {
  spec step = tracks.period.step

  require tracks.is_chain(chain), is_permutation(sorted, chain), parents.size == sorted.size
  require every i, one in sorted {
    Int(one) < tracks.all.size and identical(parents[i], tracks.all[one].body_at(tracks.now, step))
  }

  claim are_joined(parents, step)

  bodies = chain.map(one => tracks.all[one].body_at(tracks.now, step))
  prove identical(parents, sorted.map(one => tracks.all[one].body_at(tracks.now, step)))
  prove is_permutation(bodies, parents)
}
