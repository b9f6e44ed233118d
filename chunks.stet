// Follows a stream's chain of slices, to read it.

part of slices

pub type Chunks {
  pool: read Pool,
  start: Int,  // Of the next slice. It's the cursor once they've all been read.
  level: Level,
  cursor: Int,
  place: ProofOnly<Place>,
}
  claim @pool.layout.has_slice(@place.number, @place.i)
    and @cursor == @pool.layout.cursor(@place.number)
  claim @level == level_at(@pool.schedule, @place.i)
  claim @start == @cursor or @start == @pool.layout.chains[@place.number][@place.i]

// The bytes that are still to come, and the chunks that they'll come in.
pub spec fn Chunks.unread(self) -> List<u8> {
  if @start == @cursor { [] } else { @pool.layout.bytes_from(@place.number, @place.i) }
}

pub spec fn Chunks.remaining(self) -> List<List<u8>> { pieces(@pool.schedule, @level, @unread()) }

pub Chunks is Iterator {
  fn next(edit self) -> [u8]? {
    claim if result is some(chunk) {
      chunk.size > 0
        and (old self).unread() == chunk + @unread()
        and (old self).remaining() == [chunk] + @remaining()
    } else {
      (old self).unread() == [] and @unread() == []
    }

    start = @start
    if start == @cursor { return none }

    // Slices don't overlap, so only the last one has the cursor in it.
    proof @pool.layout.read_slice(@place.number, @place.i)
    end = start + @pool.schedule.sizes[@level]
    if start <= @cursor < end {
      @start = @cursor
      return @pool.memory[start..@cursor]
    }

    proof @pool.layout.read_slice(@place.number, @place.i + 1)
    @start = @pool.memory.load_le32(end - link_size)
    @level = @pool.schedule.next(@level)
    @place = proof_only(Place { ..@place, i: @place.i + 1 })
    @pool.prefetch_slice(@start, @level)
    @pool.memory[start..end - link_size]
  }
}
