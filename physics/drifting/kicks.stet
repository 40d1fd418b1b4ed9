// Gives close pairs the share of their pull that whole steps leave out (shells.stet).

part of drifting

// Kicks every pair that's due at this moment. No body is planned again until they're all done,
// since that would cancel its kicks with other partners.
fn Drift.kick_all(edit self, first: Event, kick: Kick) {
  @kicked.clear()
  @kick_pair(first.pair, kick)
  while @queue.pop_kick(kick) is some(event) {
    if event.is_current(@tracks) { @kick_pair(event.pair, kick) }
  }

  // Each body's plan cancels what the earlier ones made with it, so a pair is left with one event.
  @kicked.sort()
  @kicked.dedup()
  for i in 0..@kicked.size {
    checks = @replan(@tracks.track_of(@kicked[i]))
    @checks_left -= checks
  }

  @check_limit(first.pair)
}

fn Drift.kick_pair(edit self, pair: (TrackId, TrackId), kick: Kick) {
  (a, b) = pair
  @kicked.extend([@tracks.all[a].slot, @tracks.all[b].slot])
  offset = @tracks.offset(a, b)
  squared = offset.length_squared()
  shell = max(@tracks.all[a].shell_radius, @tracks.all[b].shell_radius)
  weight = kick.weight(squared / (shell * shell))
  scale = if weight > 0.0 {
    weight * @tracks.gravity * @tracks.period.step / (squared * squared.sqrt())
  } else {
    0.0
  }

  @tracks.kick(a, offset * (scale * @tracks.all[b].body.mass))
  @tracks.kick(b, offset * (-scale * @tracks.all[a].body.mass))
}
