// Sets what comes back against the oldest dispatches.

// The dry grams that are still held of each of a job's dispatches, oldest first.
pub type Dispatches { pub readonly held: List<Size>, first_open: Size }
  claim @first_open <= @held.size and every at in 0..@first_open { @held[at] == 0 }

// The part of a return that's set against the dispatch at one position.
pub data Share { at: Size, grams: Size }

pub fn Dispatches.new(take sent: List<Size>) -> Dispatches {
  Dispatches { held: sent, first_open: 0 }
}

pub fn Dispatches.assign(edit self, grams: Size) -> List<Share> {
  // Every gram is assigned, unless nothing is left to set it against.
  claim result.sum(share => share.grams) <= grams
  claim result.sum(share => share.grams) == grams or every left in @held { left == 0 }
  claim @held.sum() == max((old @held).sum() - grams, 0)

  // Each dispatch falls by just its own share.
  claim @held.size == (old @held).size and every at in 0..@held.size {
    @held[at] == (old @held)[at] - result.sum(share => if share.at == at { share.grams } else { 0 })
  }

  // No dispatch is touched while an older one is still open.
  claim every share in result {
    share.at < @held.size and every older in 0..share.at { @held[older] == 0 }
  }

  var shares = List<Share>(), unassigned = grams
  while unassigned > 0 and @first_open < @held.size {
    invariant shares.sum(share => share.grams) + unassigned == grams
    invariant @held.sum() - unassigned == (old @held).sum() - grams

    taken = min(unassigned, @held[@first_open])
    if taken == 0 {
      @first_open += 1
    } else {
      shares.push(Share { at: @first_open, grams: taken })
      @held[@first_open] -= taken
      unassigned -= taken
    }
  }

  shares
}
