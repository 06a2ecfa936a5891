// The yearly allowances that a landlord has been granted, and what became of each.
import time { Year }
import ./money { Percent, Rate }

pub data Entry { year: Year, granted: Rate, used: Rate = 0, lost: Rate = 0 }

pub fn Entry.left(self) -> Percent { @granted - @used - @lost }

// The part of one year's allowance that went into one increase.
pub data Draw { year: Year, percent: Rate }

pub type Bank { pub readonly entries: List<Entry> = [] }
  // No year is granted twice, and none gives more than it was granted.
  claim every i in 0..@entries.size {
    every j in 0..i { @entries[j].year < @entries[i].year }
  }
  claim every entry in @entries { entry.used + entry.lost <= entry.granted }

pub fn Bank.new() -> Bank { Bank {} }

pub fn Bank.available(self) -> Percent {
  claim result >= 0

  @entries.sum(entry => entry.left())
}

pub fn Bank.grant(edit self, year: Year, percent: Rate) {
  require @entries.last() is not some(last) or last.year < year

  claim @entries == old @entries + [Entry { year, granted: percent }]

  @entries.push(Entry { year, granted: percent })
}

// Gives up what's left of the allowances for the years before this one.
pub fn Bank.forfeit_before(edit self, year: Int) {
  claim @entries == (old @entries).map(entry => {
    if entry.year < year { Entry { ..entry, lost: entry.granted - entry.used } } else { entry }
  })

  for edit entry in @entries {
    if entry.year < year { entry.lost = entry.granted - entry.used }
  }
}

// Takes from the oldest allowances first, since those expire first.
pub fn Bank.spend(edit self, percent: Percent) -> List<Draw> {
  require 0 <= percent <= @available()

  claim result.sum(draw => draw.percent) == percent
  claim @available() == (old self).available() - percent

  var draws = List<Draw>(), needed = percent
  for at, edit entry in @entries {
    invariant draws.sum(draw => draw.percent) + needed == percent
    invariant 0 <= needed <= @entries[at..].sum(each => each.left())
    invariant @entries.sum(each => each.left()) - needed == (old self).available() - percent

    part = min(needed, entry.left())
    if part > 0 {
      entry.used += part
      needed -= part
      draws.push(Draw { year: entry.year, percent: part })
    }
  }

  draws
}
