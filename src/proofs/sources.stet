part of sources

// How much of the parts' water comes to `place` by that tributary.
spec fn traced_to(parts: [Part], river: River, tributary: Int, place: Int) -> Int {
  parts.sum(part => if branch_of(river, part.place, place) == tributary { part.m3 } else { 0 })
}

// Its hour is the one whose water reaches `place` at `hour`. Its pool has its own runoff, and what
// the first `left` stretches deliver, which have yet to take their shares.
spec fn Part.is_on_course(self, river: River, place: Int, hour: Int, left: Int) -> Bool {
  @place < river.stretches.size
    and 0 <= left <= @place
    and 0 <= @hour < river.hours
    and river.journey(@place, place) == hour - @hour
    and @m3 - @released <= @pool
    and @pool
      == river.stretches[@place].runoff[@hour]
        + river.stretches[..left].sum(above => above.delivery(@place, @hour))
}
