// Where each fastener of one set is. Only these methods can change the numbers.
import server/store
import ./guide { Count, Fastener }

// Something that a technician does with fasteners, or finds out about them.
pub type Move =
  | unfasten    // They go in the tray, or in the bin if they're single-use.
  | seize       // They won't turn.
  | free        // Seized ones turn again.
  | drill_out   // Seized ones are destroyed.
  | lose        // Ones from the tray are lost or damaged.
  | fasten      // They go back in, from the tray.
  | fasten_new  // New ones go in, in place of those that are gone.

pub type Tally {
  pub readonly count: Count,
  pub readonly single_use: Bool,

  // Each of the `count` fasteners is now in one of these states.
  pub readonly fastened: Int,
  pub readonly seized: Int = 0,
  pub readonly in_tray: Int = 0,
  pub readonly gone: Int = 0,

  // These are running totals, so a screw that comes out twice counts twice.
  pub readonly removed: Int = 0,
  pub readonly counted_back: Int = 0,
  pub readonly replaced: Int = 0,
}
  // Rule 3: each fastener is accounted for.
  claim @fastened >= 0 and @seized >= 0 and @in_tray >= 0 and @gone >= 0
  claim @counted_back >= 0 and @replaced >= 0
  claim @fastened + @seized + @in_tray + @gone == @count
  claim @removed == @counted_back + @replaced + @in_tray + @gone
  // A single-use fastener never goes back in.
  claim if @single_use { @in_tray == 0 and @counted_back == 0 }

pub Tally is store.Row

pub data TooFew { available: Int }

pub fn Tally.new(fastener: Fastener) -> Tally {
  claim result.fastened == fastener.count and result.count == fastener.count and result.removed == 0
  claim result.single_use == fastener.single_use

  Tally { count: fastener.count, single_use: fastener.single_use, fastened: fastener.count }
}

pub fn Tally.are_all_in(self) -> Bool {
  claim result == (@removed == @counted_back + @replaced)
  claim result == (@fastened + @seized == @count)

  @in_tray == 0 and @gone == 0
}

pub fn Tally.are_all_out(self) -> Bool { @fastened == 0 and @seized == 0 }

// How many of the fasteners this move could apply to.
pub fn Tally.available(self, move: Move) -> Int {
  match move {
    :unfasten | :seize => @fastened
    :free | :drill_out => @seized
    :lose | :fasten => @in_tray
    :fasten_new => @gone
  }
}

// The same set, after just `count` of it have made this move.
pub spec fn Tally.is_after(self, before: Tally, move: Move, count: Int) -> Bool {
  change = (
    @fastened - before.fastened,
    @seized - before.seized,
    @in_tray - before.in_tray,
    @gone - before.gone,
  )
  expected = match move {
    :unfasten => if before.single_use { (-count, 0, 0, count) } else { (-count, 0, count, 0) }
    :seize => (-count, count, 0, 0)
    :free => (count, -count, 0, 0)
    :drill_out => (0, -count, 0, count)
    :lose => (0, 0, -count, count)
    :fasten => (count, 0, -count, 0)
    :fasten_new => (count, 0, 0, -count)
  }

  change == expected
    and @count == before.count
    and @single_use == before.single_use
    and @removed == before.removed + (if move is :unfasten | :drill_out { count } else { 0 })
    and @counted_back == before.counted_back + (if move is :fasten { count } else { 0 })
    and @replaced == before.replaced + (if move is :fasten_new { count } else { 0 })
}

pub fn Tally.apply(edit self, move: Move, count: Count) {
  claim fails == (count > (old self).available(move))
  claim if fails { self == old self } else { @is_after(old self, move, count) }

  available = @available(move)
  if count > available { fail TooFew { available } }

  match move {
    :unfasten => {
      @fastened -= count
      if @single_use { @gone += count } else { @in_tray += count }
      @removed += count
    }
    :seize => {
      @fastened -= count
      @seized += count
    }
    :free => {
      @seized -= count
      @fastened += count
    }
    :drill_out => {
      @seized -= count
      @gone += count
      @removed += count
    }
    :lose => {
      @in_tray -= count
      @gone += count
    }
    :fasten => {
      @in_tray -= count
      @fastened += count
      @counted_back += count
    }
    :fasten_new => {
      @gone -= count
      @fastened += count
      @replaced += count
    }
  }
}
