// Why a track keeps its rules as it grows, and as its holes are filled.
part of tracks

// The steps may be off either end of the track.
pub proof fn finds_mark(picks: [Pick?], before: Int, step: Int, after: Int) {
  require is_anchored(picks), before < step < after
  require pick_at(picks, before) is none, pick_at(picks, after) is none
  require pick_at(picks, step) is not none
  claim has_mark(picks, before, after)
}

// The new depths are unbroken, and either end in a tie or carry on the old ones.
proof fn stays_anchored(before: [Pick?], after: [Pick?], first_new: Int) {
  require is_anchored(before), 0 < before.size <= first_new < after.size
  require every step, pick in before { after[step] == pick }
  require every step in before.size..after.size { (after[step] is none) == (step < first_new) }
  require after[after.size - 1]?.source == :marked
    or first_new == before.size and before[before.size - 1] is not none
  claim is_anchored(after)
}

// Whether `both` has each pick of the two tracks, and no other.
spec fn is_merged(both: [Pick?], outward: [Pick?], inward: [Pick?], origin: Int) -> Bool {
  both.size == outward.size
    and (every step, pick in both { pick == (outward[step] else pick_at(inward, origin - step)) })
    and every back, pick in inward { pick is none or pick_at(both, origin - back) == pick }
}

proof fn merged_are_in_order(both: [Track], outward: [Track], inward: [Track], origin: Int) {
  require both.size == outward.size == inward.size, are_in_order(outward), are_in_order(inward)
  require every layer, track in both {
    is_merged(track.picks, outward[layer].picks, inward[layer].picks, origin)
  }

  require every layer, track in inward {
    every back, pick in track.picks {
      if pick is some(added) { fits(outward, layer, origin - back, added.row) }
    }
  }

  claim are_in_order(both)

  prove every lower in 0..both.size {
    every upper in 0..lower {
      every step in 0..min(both[upper].size, both[lower].size) {
        if both[upper].picks[step] is some(above) and both[lower].picks[step] is some(below) {
          above.row < below.row
        }
      }
    }
  } by {
    if both[upper].picks[step] is some(above) and both[lower].picks[step] is some(below) {
      if outward[upper].picks[step] is none { prove fits(outward, upper, step, above.row) }

      if outward[lower].picks[step] is none { prove fits(outward, lower, step, below.row) }
    }
  }
}

proof fn merged_gaps_are_short(
  both: [Pick?],
  outward: [Pick?],
  inward: [Pick?],
  origin: Int,
  max_gap: Int,
) {
  require is_merged(both, outward, inward, origin)
  require has_only_short_gaps(outward, max_gap), has_only_short_gaps(inward, max_gap)
  claim has_only_short_gaps(both, max_gap)
}

proof fn merged_is_anchored(both: [Pick?], outward: [Pick?], inward: [Pick?], origin: Int) {
  require is_merged(both, outward, inward, origin), is_anchored(outward), is_anchored(inward)
  claim is_anchored(both)

  prove every step in 0..both.size {
    every left in -1..step {
      every right in step + 1..both.size + 1 {
        if is_between_holes(both, left, step, right) { has_mark(both, left, right) }
      }
    }
  } by {
    if is_between_holes(both, left, step, right) {
      // The mark is in whichever track the depth came from.
      if outward[step] is not none {
        finds_mark(outward, left, step, right)
      } else {
        finds_mark(inward, origin - right, origin - step, origin - left)
      }
    }
  }
}

proof fn merged_is_honest(
  both: [Pick?],
  own: [Pick?],
  added: [Pick?],
  origin: Int,
  layer: Int,
  outward: Tracks,
  inward: Tracks,
) {
  require is_merged(both, own, added, origin), own.size <= outward.found.size
  require has_honest_labels(own, layer, outward.marks, outward.pins, outward.found)
  require has_honest_labels(added, layer, inward.marks, inward.pins, inward.found)
  require every back, pick in added {
    pick?.source != :marked or pick_at(own, origin - back) == pick
  }

  spec found = seen_twice(outward.found, inward.found, origin)
  claim has_honest_labels(both, layer, outward.marks, outward.pins, found)
}
