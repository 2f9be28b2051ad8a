// Which sides are allied.

// Each alliance is in a set twice, once with each side first.
pub type Alliances { pairs: Set<(u8, u8)> = Set(), pairs_at_last_tick: Set<(u8, u8)> = Set() }
  // An alliance is mutual.
  claim every (side, other) in @pairs { @pairs.has((other, side)) }

// With these, a side's only friend is itself, so they also stand for what it sees firsthand.
pub fn no_allies() -> Alliances { Alliances {} }

pub fn Alliances.has(self, side: u8, other: u8) -> Bool { @pairs.has((side, other)) }

// Whether a side is told what another's scouts see.
pub spec fn Alliances.are_friends(self, side: u8, other: u32) -> Bool {
  side == other or other <= 255 and @has(side, u8(other))
}

pub fn Alliances.had_at_last_tick(self, side: u8, other: u8) -> Bool {
  @pairs_at_last_tick.has((side, other))
}

pub fn Alliances.is_new(self, side: u8, other: u8) -> Bool {
  @has(side, other) and not @had_at_last_tick(side, other)
}

pub fn Alliances.set(edit self, side: u8, other: u8, are_allied: Bool) {
  claim @is_set_from(old self, side, other, are_allied)

  for pair in [(side, other), (other, side)] {
    if are_allied { @pairs.add(pair) } else { @pairs.swap_remove(pair) }
  }
}

// Whether one alliance has been made or ended, for both of its sides, and no other has changed.
pub spec fn Alliances.is_set_from(
  self,
  before: Alliances,
  side: u8,
  other: u8,
  are_allied: Bool,
) -> Bool {
  every a: u8 {
    every b: u8 {
      @had_at_last_tick(a, b) == before.had_at_last_tick(a, b)
        and @has(a, b)
          == if (a, b) == (side, other) or (b, a) == (side, other) {
            are_allied
          } else {
            before.has(a, b)
          }
    }
  }
}

pub fn Alliances.note_tick(edit self) {
  claim @is_tick_after(old self)

  @pairs_at_last_tick = @pairs
}

// Whether these are the same alliances as before, but none of them is new any more.
pub spec fn Alliances.is_tick_after(self, before: Alliances) -> Bool {
  every a: u8 {
    every b: u8 {
      @has(a, b) == before.has(a, b) and @had_at_last_tick(a, b) == before.has(a, b)
    }
  }
}

pub spec fn Alliances.are_same_for(self, side: u8, others: Alliances) -> Bool {
  every ally: u8 {
    @has(side, ally) == others.has(side, ally)
      and @had_at_last_tick(side, ally) == others.had_at_last_tick(side, ally)
  }
}
