// Numbers entries in the order that the service receives them, on whichever core.

// A later entry has a higher number. They begin again at each start, so they mustn't be saved.
pub type Arrival = Int

pub locked port Arrivals = Counter { next }

pub type Counter { last: Int = 0 }

pub fn Counter.new() -> Counter { Counter {} }

pub fn Counter.next(edit self) -> Arrival {
  claim result > old @last and @last == result

  @last += 1
  @last
}
