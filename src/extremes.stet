// Lists the ways in which several quantities can each be at one end of their tolerance.

pub type Extreme = low | high

pub fn combinations(count: Size) -> List<List<Extreme>> {
  // Every combination appears exactly once, and nothing else appears.
  claim every wanted: List<Extreme> { result.has(wanted) == (wanted.size == count) }
  claim every i in 0..result.size {
    every j in 0..i { result[i] != result[j] }
  }

  if count == 0 { return [[]] }
  shorter = combinations(count - 1)
  lows = shorter.map(start => start + [Extreme.low])
  highs = shorter.map(start => start + [Extreme.high])

  // Any combination is a shorter one with one more extreme at its end.
  prove every wanted: List<Extreme> {
    if wanted.size == count { lows.has(wanted) or highs.has(wanted) }
  } by {
    if wanted.size == count {
      prove shorter.has(wanted[..count - 1])
      if shorter.find(wanted[..count - 1]) is some(at) {
        prove wanted == shorter[at] + [wanted[count - 1]]
        prove lows[at] == wanted or highs[at] == wanted
      }
    }
  }

  lows + highs
}

expect combinations(0).size == 1
expect combinations(2) == [[:low, :low], [:high, :low], [:low, :high], [:high, :high]]
