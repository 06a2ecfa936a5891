// The yearly allowances that a landlord has been granted, and what became of each.
import time { Year }
import ./money { Percent, Rate }

pub data Entry { year: Year, granted: Rate, used: Rate = 0, lost: Rate = 0 }

pub fn Entry.left(self) -> Percent { @granted - @used - @lost }

// The part of one year's allowance that went into one increase.
pub data Draw { year: Year, percent: Rate }

pub spec fn drawn_from(draws: [Draw], year: Int) -> Percent {
  draws.sum(draw => if draw.year == year { draw.percent } else { 0 })
}

pub type Bank { pub readonly entries: List<Entry> = [] }
  // No year is granted twice, and none gives more than it was granted.
  claim every i in 0..@entries.size {
    every j in 0..i { @entries[j].year < @entries[i].year }
  }
  claim every entry in @entries { entry.used + entry.lost <= entry.granted }

pub fn Bank.new() -> Bank { Bank {} }

pub spec fn Bank.granted_for(self, year: Int) -> Percent {
  @entries.sum(entry => if entry.year == year { entry.granted } else { 0 })
}

pub spec fn Bank.used_from(self, year: Int) -> Percent {
  claim result <= @granted_for(year)

  @entries.sum(entry => if entry.year == year { entry.used } else { 0 })
}

pub spec fn Bank.left_from(self, year: Int) -> Percent {
  claim result >= 0

  @entries.sum(entry => if entry.year == year { entry.left() } else { 0 })
}

pub fn Bank.available(self) -> Percent {
  claim result >= 0

  @entries.sum(entry => entry.left())
}

pub fn Bank.grant(edit self, year: Year, percent: Rate) {
  require @entries.last() is not some(last) or last.year < year

  claim @entries == old @entries + [Entry { year, granted: percent }]
  claim every y: Int {
    @used_from(y) == (old self).used_from(y)
      and @granted_for(y) == if y == year { percent } else { (old self).granted_for(y) }
  }

  claim every y: Int {
    @left_from(y) == if y == year { percent } else { (old self).left_from(y) }
  }

  @entries.push(Entry { year, granted: percent })
}

// Gives up what's left of the allowances for the years before this one.
pub fn Bank.forfeit_before(edit self, year: Int) {
  claim @entries == (old @entries).map(entry => {
    if entry.year < year { Entry { ..entry, lost: entry.granted - entry.used } } else { entry }
  })

  claim every y: Int {
    @used_from(y) == (old self).used_from(y) and @granted_for(y) == (old self).granted_for(y)
  }

  claim every y: Int {
    @left_from(y) == if y < year { 0 } else { (old self).left_from(y) }
  }

  for edit entry in @entries {
    if entry.year < year { entry.lost = entry.granted - entry.used }
  }
}

// Each year's account shows exactly these draws, and nothing new is granted.
pub spec fn is_withdrawal(before: Bank, after: Bank, draws: [Draw]) -> Bool {
  every year: Int {
    after.used_from(year) == before.used_from(year) + drawn_from(draws, year)
      and after.granted_for(year) == before.granted_for(year)
  }
}

// The draws come out of what was left, and touch no year until the older ones are used up.
pub spec fn is_oldest_first(before: Bank, after: Bank, draws: [Draw]) -> Bool {
  (every year: Int {
    after.left_from(year) == before.left_from(year) - drawn_from(draws, year)
  })
    and every draw in draws {
      draw.percent > 0 and every year in 0..draw.year { after.left_from(year) == 0 }
    }
}

// Takes from the oldest allowances first, since those expire first.
pub fn Bank.spend(edit self, percent: Percent) -> List<Draw> {
  require 0 <= percent <= @available()

  claim result.sum(draw => draw.percent) == percent
  claim @available() == (old self).available() - percent
  claim is_withdrawal(old self, self, result)
  claim is_oldest_first(old self, self, result)

  var draws = List<Draw>(), needed = percent
  for at, edit entry in @entries {
    invariant draws.sum(draw => draw.percent) + needed == percent
    invariant 0 <= needed <= @entries[at..].sum(each => each.left())
    invariant @entries.sum(each => each.left()) - needed == (old self).available() - percent
    invariant is_withdrawal(old self, self, draws)
    invariant every year: Int {
      @left_from(year) == (old self).left_from(year) - drawn_from(draws, year)
    }

    invariant needed == 0 or every i in 0..at { @entries[i].left() == 0 }
    invariant every draw in draws {
      draw.percent > 0 and every i in 0..@entries.size {
        if @entries[i].year < draw.year { i < at and @entries[i].left() == 0 }
      }
    }

    part = min(needed, entry.left())
    if part > 0 {
      entry.used += part
      needed -= part
      draws.push(Draw { year: entry.year, percent: part })
    }
  }

  draws
}

pub proof fn adds_up_by_year(bank: Bank) {
  claim bank.available() == range_list(0, 10_000).sum(year => bank.left_from(year))

  entries_add_up(bank.entries, 10_000)
}

proof fn entries_add_up(entries: [Entry], end: Int) {
  require end >= 0
  decreases end

  claim entries.sum(entry => if entry.year < end { entry.left() } else { 0 })
    == range_list(0, end)
      .sum(year => entries.sum(entry => if entry.year == year { entry.left() } else { 0 }))

  if end > 0 { entries_add_up(entries, end - 1) }
}
