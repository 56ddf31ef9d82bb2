// How a walk's followers and tracks keep in step.
part of follow

// What `cruise` does with a layer that's in no gap.
spec fn hopped(
  followers: [Follower],
  k: Int,
  upper: Int,
  lookout: Lookout,
  search: u8,
  before: [Track],
  after: [Track],
) -> Bool {
  followers.get(k) is some(follower)
    and follower.course.is_empty()
    and follower.layer < before.size
    and follower.layer < after.size
    and any band in bands_at(lookout) {
      follower.is_nearest_echo(band, lookout, upper, position_of(followers, k + 1), search)
        and is_continued(before[follower.layer].picks, after[follower.layer].picks, 0, band.row())
    }
}

// A layer that was in the way stays in the way.
proof fn stays_taken(arrival: Arrival, k: Int, loss: Loss?, after: [Track], later: [Track]) {
  require arrival.took_echo(k, loss, after), grows(after, later)
  require identical(after[arrival.followers[k].layer], later[arrival.followers[k].layer])
  claim arrival.took_echo(k, loss, later)

  follower = arrival.followers[k]
  prove every band in bands_at(arrival.lookout) {
    if follower.lands_on(band, loss, arrival.lookout, arrival.rows, arrival.layers, after) {
      follower.lands_on(band, loss, arrival.lookout, arrival.rows, arrival.layers, later)
    }
  }
}

// The two ways to keep the rules at a step. Amid all that a walk knows, they take a long search.
proof fn ends_with_echo(
  arrival: Arrival,
  k: Int,
  loss: Loss?,
  after: [Track],
  step: Int,
  limits: Limits,
) {
  require arrival.took_echo(k, loss, after), not arrival.has_no_echo(k)
  claim arrival.ends_in(k, loss, after, step, limits)
}

proof fn ends_without_echo(
  arrival: Arrival,
  k: Int,
  loss: Loss?,
  after: [Track],
  step: Int,
  limits: Limits,
) {
  require arrival.has_no_echo(k)
  require loss == arrival.followers[k].reason_to_end(after, step, arrival.rows, limits)
  claim arrival.ends_in(k, loss, after, step, limits)
}

// Whether the columns that a walk still holds are the last that came. `drill` is where the drill
// site would be among them.
spec fn is_window(held: [[Band]], drill: Int, direction: Direction, by_step: [[Band]]) -> Bool {
  by_step.size == (if direction is :forward { held.size - drill } else { drill + 1 })
    and every i, column_bands in held {
      step = if direction is :forward { i - drill } else { drill - i }
      step < 0 or column_bands == by_step[step]
    }
}

spec fn are_top_down(followers: [Follower], layer_count: Int) -> Bool {
  every lower in 0..followers.size {
    followers[lower].layer < layer_count
      and every upper in 0..lower { followers[upper].layer < followers[lower].layer }
  }
}

// Whether its depths, and then its course through any gap, run up to this step.
spec fn Follower.is_at(self, tracks: Tracks, step: Int) -> Bool {
  @layer < tracks.layers.size
    and @loss is none
    and tracks.layers[@layer].size + @course.size == step + 1
    and @course.size <= tracks.max_gap
}

// Whether it has taken this step, or been lost at it.
spec fn Follower.has_moved(self, tracks: Tracks, step: Int) -> Bool {
  @is_at(tracks, step)
    or @layer < tracks.layers.size
      and @loss is some(:faded | :too_close | :left_profile)
      and explains(@loss, step + 1 - tracks.layers[@layer].size, tracks.max_gap)
}

spec fn are_in_step(followers: [Follower], tracks: Tracks, step: Int) -> Bool {
  are_top_down(followers, tracks.layers.size)
    and every follower in followers { follower.is_at(tracks, step) }
}

// Each layer is either followed or lost.
spec fn are_accounted_for(followers: [Follower], losses: [Loss?]) -> Bool {
  every layer, loss in losses {
    (loss is none) == any follower in followers { follower.layer == layer }
  }
}

// Whether only the followers from `first` up to `end` have changed, and only their tracks.
spec fn changes_only(
  before: [Follower],
  old_tracks: Tracks,
  after: [Follower],
  tracks: Tracks,
  first: Int,
  end: Int,
) -> Bool {
  0 <= first <= end <= after.size
    and after.size == before.size
    and tracks.is_like(old_tracks)
    and grows(old_tracks.layers, tracks.layers)
    and (every k in 0..after.size {
      after[k].layer == before[k].layer and (first <= k < end or identical(after[k], before[k]))
    })
    and every layer, track in tracks.layers {
      identical(track, old_tracks.layers[layer]) or any k in first..end { before[k].layer == layer }
    }
}

spec fn has_cruised(
  before: [Follower],
  old_tracks: Tracks,
  after: [Follower],
  tracks: Tracks,
  step: Int,
  first: Int,
  end: Int,
) -> Bool {
  changes_only(before, old_tracks, after, tracks, first, end)
    and every k in first..end { after[k].is_at(tracks, step) }
}

// Whether each follower up to `end` has either moved, or is listed once in `faded` and hasn't.
spec fn lists_faded(
  before: [Follower],
  after: [Follower],
  tracks: Tracks,
  step: Int,
  faded: [Size],
  end: Int,
) -> Bool {
  end <= after.size
    and after.size == before.size
    and (every later in 0..faded.size {
      faded[later] < end and every earlier in 0..later { faded[earlier] < faded[later] }
    })
    and every k in 0..end {
      if faded.has(k) {
        identical(after[k], before[k]) and after[k].is_at(tracks, step - 1)
      } else {
        after[k].has_moved(tracks, step)
      }
    }
}

// Whether it's the same tracks, though they may have more depths and ties.
spec fn is_further(before: Tracks, after: Tracks) -> Bool {
  after.max_gap == before.max_gap
    and after.marks == before.marks
    and after.found == before.found
    and grows(before.layers, after.layers)
}

spec fn is_tied(before: Tracks, after: Tracks, pin: Pin) -> Bool {
  is_further(before, after)
    and after.pins == before.pins + [pin]
    and pin.layer < after.layers.size
    and after.layers[pin.layer].size == pin.step + 1
    and every other, track in after.layers {
      other == pin.layer or identical(track, before.layers[other])
    }
}

// Whether the layer is followed up to this step, or else has a loss that explains why not.
spec fn is_at_or_lost(
  follower: Follower?,
  loss: Loss?,
  tracks: Tracks,
  layer: Int,
  step: Int,
) -> Bool {
  0 <= layer < tracks.layers.size
    and if loss is none {
      follower is some(followed) and followed.layer == layer and followed.is_at(tracks, step)
    } else {
      loss != :unconfirmed and explains(loss, step + 1 - tracks.layers[layer].size, tracks.max_gap)
    }
}

// Whether each layer has taken its tie at this step, or else is still at the step before.
spec fn are_arriving(
  followers: [Follower?],
  losses: [Loss?],
  tied: [Size?],
  tracks: Tracks,
  step: Int,
) -> Bool {
  followers.size == losses.size == tied.size == tracks.layers.size
    and every layer, follower in followers {
      if tied[layer] is none {
        (follower is none) == (losses[layer] is not none)
          and is_at_or_lost(follower, losses[layer], tracks, layer, step - 1)
      } else {
        follower is none and losses[layer] is none and tracks.layers[layer].size == step + 1
      }
    }
}

// Whether each layer that was lost still is unless it's tied, and has no new depth before this
// step.
spec fn stay_lost(
  old_losses: [Loss?],
  before: [Track],
  tied: [Size?],
  losses: [Loss?],
  after: [Track],
  step: Int,
) -> Bool {
  old_losses.size == before.size == tied.size == losses.size == after.size
    and every layer, loss in old_losses {
      if loss is not none {
        (losses[layer] is not none or tied[layer] is not none) and every earlier in 0..step {
          pick_at(after[layer].picks, earlier) == pick_at(before[layer].picks, earlier)
        }
      }
    }
}

spec fn leaves_unfollowed(
  before: [Follower?],
  old_losses: [Loss?],
  old_tracks: Tracks,
  after: [Follower?],
  losses: [Loss?],
  tracks: Tracks,
) -> Bool {
  before.size
      == old_losses.size
      == old_tracks.layers.size
      == after.size
      == losses.size
      == tracks.layers.size
    and every layer, follower in before {
      if follower is none {
        after[layer] is none
          and losses[layer] == old_losses[layer]
          and identical(tracks.layers[layer], old_tracks.layers[layer])
      }
    }
}
