// Counts out a supply to homes in order of priority, for each item on its own. A home's share is
// deducted if what is left covers it. Otherwise the home is short, and nothing is deducted.

import ./goods { Goods, count }
import ./needs { Amount }

// What is left of one item's supply, once it has been counted out for these shares.
pub spec fn left_after(shares: [Int], supply: Int) -> Int {
  claim result >= min(supply, 0)
  claim if every share in shares { share >= 0 } { result <= supply }

  last = shares.last() else return supply
  left = left_after(shares[..shares.size - 1], supply)
  if last <= left { left - last } else { left }
}

// How many of these shares the supply doesn't cover.
pub spec fn homes_short(shares: [Int], supply: Int) -> Int {
  claim result >= 0

  last = shares.last() else return 0
  ahead = shares[..shares.size - 1]
  homes_short(ahead, supply) + Int(last > left_after(ahead, supply))
}

pub data Tally {
  // Together these are the supply.
  stock: read Goods,
  coming: read Goods,
  // An item that is absent still has its whole supply.
  left: Map<Text, Amount> = Map(),
  // How many homes are short of each item.
  short: Goods = Goods(),
}

fn Tally.left_of(self, item: Str) -> Amount {
  @left.get(item) else (count(@stock, item) + count(@coming, item))
}

// True if an item has been counted out for just these shares.
pub spec fn Tally.has_counted(self, item: Str, shares: [Int], supply: Int) -> Bool {
  @left_of(item) == left_after(shares, supply)
    and count(@short, item) == homes_short(shares, supply)
}

// Counts out the next home's share of each item that it needs.
pub fn Tally.count_out<Need: Owned>(
  edit self,
  needs: Map<Text, Need>,
  share_of: pure fn(Need) -> Amount,
) {
  spec before = old self
  claim every item: Text {
    @follows(before, item, if needs.get(item) is some(need) { share_of(need) } else { 0 })
  }

  for item, need in needs {
    invariant every name: Text {
      @follows(
        before,
        name,
        if not _rest.has(name) and needs.get(name) is some(done) { share_of(done) } else { 0 },
      )
    }

    share = share_of(need)
    on_hand = @left_of(item)
    if share <= on_hand { @left[item] = on_hand - share } else { goods.add(edit @short, item, 1) }
  }
}

// True if one more share of an item has been counted out since an earlier tally.
pub spec fn Tally.follows(self, before: Tally, item: Str, share: Int) -> Bool {
  is_short = share > before.left_of(item)
  @left_of(item) == before.left_of(item) - (if is_short { 0 } else { share })
    and count(@short, item) == count(before.short, item) + Int(is_short)
}
