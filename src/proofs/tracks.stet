// Why a track keeps its rules as it grows, and as its holes are filled.
part of tracks

// The steps may be off either end of the track.
pub proof fn finds_mark(picks: [Pick?], before: Int, step: Int, after: Int) {
  require is_anchored(picks), before < step < after
  require pick_at(picks, before) is none, pick_at(picks, after) is none
  require pick_at(picks, step) is not none
  claim has_mark(picks, before, after)

  prove has_mark(picks, max(before, -1), min(after, picks.size))
}

// The new depths are unbroken, and either end in a tie or carry on the old ones.
proof fn stays_anchored(before: [Pick?], after: [Pick?], first_new: Int) {
  require is_anchored(before), 0 < before.size <= first_new < after.size
  require every step, pick in before { after[step] == pick }
  require every step in before.size..after.size { (after[step] is none) == (step < first_new) }
  require after[after.size - 1]?.source == :marked
    or first_new == before.size and before[before.size - 1] is not none
  claim is_anchored(after)

  prove every step in 0..after.size {
    every left in -1..step {
      every right in step + 1..after.size + 1 {
        if is_between_holes(after, left, step, right) { has_mark(after, left, right) }
      }
    }
  } by {
    if is_between_holes(after, left, step, right) {
      if right < after.size {
        finds_mark(before, left, step, right)
      } else if after[after.size - 1]?.source != :marked {
        finds_mark(before, left, before.size - 1, right)
      } else {
        prove pick_at(after, after.size - 1)?.source == :marked
      }
    }
  }
}

// Whether `both` has each pick of the two tracks, and no other.
spec fn is_merged(both: [Pick?], outward: [Pick?], inward: [Pick?], origin: Int) -> Bool {
  both.size == outward.size
    and (every step, pick in both { pick == (outward[step] else pick_at(inward, origin - step)) })
    and every back, pick in inward { pick is none or pick_at(both, origin - back) == pick }
}

proof fn merged_are_in_order(both: [Track], outward: [Track], inward: [Track], origin: Int) {
  require both.size == outward.size == inward.size, are_in_order(outward), are_in_order(inward)
  require every layer, track in both {
    is_merged(track.picks, outward[layer].picks, inward[layer].picks, origin)
  }

  require every layer, track in inward {
    every back, pick in track.picks {
      if pick is some(added) { fits(outward, layer, origin - back, added.row) }
    }
  }

  claim are_in_order(both)

  prove every lower in 0..both.size {
    every upper in 0..lower {
      every step in 0..min(both[upper].size, both[lower].size) {
        if both[upper].picks[step] is some(above) and both[lower].picks[step] is some(below) {
          above.row < below.row
        }
      }
    }
  } by {
    if both[upper].picks[step] is some(above) and both[lower].picks[step] is some(below) {
      if outward[upper].picks[step] is none {
        prove pick_at(inward[upper].picks, origin - step) == above
        prove fits(outward, upper, step, above.row)
      }

      if outward[lower].picks[step] is none {
        prove pick_at(inward[lower].picks, origin - step) == below
        prove fits(outward, lower, step, below.row)
      }
    }
  }
}

proof fn merged_gaps_are_short(
  both: [Pick?],
  outward: [Pick?],
  inward: [Pick?],
  origin: Int,
  max_gap: Int,
) {
  require is_merged(both, outward, inward, origin)
  require has_only_short_gaps(outward, max_gap), has_only_short_gaps(inward, max_gap)
  claim has_only_short_gaps(both, max_gap)

  prove every step, pick in both {
    if pick?.source == :bridged { is_in_short_gap(both, step, max_gap) }
  } by {
    if outward[step] is not none {
      prove is_in_short_gap(outward, step, max_gap)
      prove every near in step - max_gap - 1..step + max_gap + 2 {
        pick_at(outward, near) is none or pick_at(both, near) == pick_at(outward, near)
      }
    } else {
      prove is_in_short_gap(inward, origin - step, max_gap)
      prove every back in origin - step - max_gap - 1..origin - step + max_gap + 2 {
        pick_at(inward, back) is none or pick_at(both, origin - back) == pick_at(inward, back)
      }
    }
  }
}

proof fn merged_is_anchored(both: [Pick?], outward: [Pick?], inward: [Pick?], origin: Int) {
  require is_merged(both, outward, inward, origin), is_anchored(outward), is_anchored(inward)
  claim is_anchored(both)

  prove every step in 0..both.size {
    every left in -1..step {
      every right in step + 1..both.size + 1 {
        if is_between_holes(both, left, step, right) { has_mark(both, left, right) }
      }
    }
  } by {
    if is_between_holes(both, left, step, right) {
      if outward[step] is not none {
        finds_mark(outward, left, step, right)
      } else {
        finds_mark(inward, origin - right, origin - step, origin - left)
        prove every back in origin - right + 1..origin - left {
          pick_at(inward, back) is none or pick_at(both, origin - back) == pick_at(inward, back)
        }
      }
    }
  }
}

proof fn merged_is_honest(
  both: [Pick?],
  own: [Pick?],
  added: [Pick?],
  origin: Int,
  layer: Int,
  outward: Tracks,
  inward: Tracks,
) {
  require is_merged(both, own, added, origin), own.size <= outward.found.size
  require has_honest_labels(own, layer, outward.marks, outward.pins, outward.found)
  require has_honest_labels(added, layer, inward.marks, inward.pins, inward.found)
  require every back, pick in added {
    pick?.source != :marked or pick_at(own, origin - back) == pick
  }

  spec found = seen_twice(outward.found, inward.found, origin)
  claim has_honest_labels(both, layer, outward.marks, outward.pins, found)

  prove every step, pick in both {
    if pick is some(Pick { row, source: :traced }) { has_band(found, step, row) }
  } by {
    if pick is some(Pick { row, source: :traced }) {
      prove has_band(outward.found, step, row) or has_band(inward.found, origin - step, row)
      is_seen(outward.found, inward.found, origin, step, row)
    }
  }
}

proof fn is_seen(found: [[Band]], again: [[Band]], origin: Int, step: Int, row: Int) {
  require 0 <= step < found.size, has_band(found, step, row) or has_band(again, origin - step, row)
  claim has_band(seen_twice(found, again, origin), step, row)
}
