// Finds room for a block once there's none above the highest one. The unused addresses between two
// neighboring blocks are a *stretch*, and there's no list of those. Nor can a new block be inserted
// in the list of slots, since that would move all of the later ones. So it takes a vacant slot:
//
// 1. `find_vacant_slot` goes on along the list from where the last such block went, to a vacant
//    slot that has enough addresses between its neighbors. That's the usual case, and it's quick.
// 2. If it gets to the end, `make_vacant_slots` takes a pass over the list to find the widest
//    stretch. Only if that's too narrow is the block refused, so none is refused that could fit
//    anywhere.
// 3. Otherwise it gives that stretch a run of vacant slots. The block takes the first, and step 1
//    hands out the rest to later blocks, which pays for the pass.
part of space

// The stretch just below the block in the slot `end`. The slots in `first..end` lie there, and are
// all vacant. It can hold a block that's smaller than its width.
data Stretch { first: Size, end: Size, width: Int }

// It never looks back, so the slots that it passes over aren't looked at again until
// `make_vacant_slots` has run.
fn Space.find_vacant_slot(self, size: Size) -> Size? {
  claim never panics
  claim if result is some(index) { @has_slot_for(size, index) }

  for index in @next_slot..@slots.size - 1 {
    if @slots[index].is_vacant() and @start_at(index) + size < @slots[index + 1].start {
      return index
    }
  }

  none
}

// Replaces the widest stretch's vacant slots with new ones, and returns the first.
fn Space.make_vacant_slots(edit self, size: Size) -> Size fails OutOfMemory {
  claim never panics
  claim succeeds == any start: Int { (old self).is_unused_below_last(start, size) }
  claim if fails { identical(self, old self) }
  claim if succeeds {
    @has_slot_for(size, result) and @has_used_blocks_of(old self)
  }

  stretch = @widest_stretch()
  if size >= stretch.width { fail OutOfMemory { size, available: @available } }

  // Half as many spare slots as there are blocks is enough to pay for a pass over the list. Yet
  // they're at most a third of it, so by themselves they won't make the next `free` sweep them out,
  // as it does once over half are vacant. Nor are there more than the stretch has addresses for.
  spare = min((@slots.size - @vacant_count) / 2, (stretch.width - size - 1) / alignment)
  count = 1 + spare

  // They have the stretch's last addresses, which keeps the list in order and leaves the rest of
  // the stretch for the block.
  start = @slots[stretch.end].start - count
  vacant = List.filled_by(count, i => Slot { start: start + i })
  prove @is_unused_below_last(@start_at(stretch.first), size)
  proof replacing_vacant_slots(@slots, stretch.first, stretch.end, vacant)
  @slots.replace_range(stretch.first, stretch.end, vacant)
  @vacant_count += count - (stretch.end - stretch.first)
  stretch.first
}

// Its width is 0 if there's no room below the last block.
fn Space.widest_stretch(self) -> Stretch {
  claim never panics
  claim every start: Int {
    every size: Size {
      if @is_unused_below_last(start, size) { size < result.width }
    }
  }

  claim result.width == 0 or @has_stretch(result)

  var widest = Stretch { first: 0, end: 0, width: 0 }, first: Size = 0
  for end, slot in @slots {
    invariant every i in first..end { @slots[i].is_vacant() }
    invariant every start: Int {
      every size: Size {
        if @is_unused(start, size) and start < @start_at(first) { size < widest.width }
      }
    }

    if slot.is_vacant() { continue }
    width = slot.start - @start_at(first)
    if width > widest.width { widest = Stretch { first, end, width } }
    first = end + 1
  }

  widest
}

// The claims are written in terms of these definitions, which are never compiled.

spec fn Space.is_unused_below_last(self, start: Int, size: Int) -> Bool {
  @is_unused(start, size) and start < @start_at(@slots.size)
}

spec fn Space.has_stretch(self, stretch: Stretch) -> Bool {
  stretch.first <= stretch.end < @slots.size
    and not @slots[stretch.end].is_vacant()
    and (every i in stretch.first..stretch.end { @slots[i].is_vacant() })
    and 0 < stretch.width == @slots[stretch.end].start - @start_at(stretch.first)
}

// The two spaces only differ in their vacant slots.
spec fn Space.has_used_blocks_of(self, other: Space) -> Bool {
  @lowest == other.lowest
    and @available == other.available
    and @allocations == other.allocations
    and (every slot in @slots {
      slot.is_vacant() or any was in other.slots { identical(was, slot) }
    })
    and (every was in other.slots {
      was.is_vacant() or any slot in @slots { identical(was, slot) }
    })
}

spec fn Space.has_slot_for(self, size: Int, index: Int) -> Bool {
  0 <= index < @slots.size - 1
    and @slots[index].is_vacant()
    and @start_at(index) + size < @slots[index + 1].start
}
