// A fixed queue of addresses that are waiting to be saved, each with its score.

import ./plan { Plan }

internal data Waiting { address: u64 = 0, score: Size = 0 }

// A ring, with `count` of its slots in use from `head` on.
internal type Queue<n> {
  slots: [Waiting; n] = [Waiting {}; n],
  head: Size = 0,
  internal readonly count: Size = 0,
} where head < n, count <= n

internal inline fn Queue.new<n>() -> Queue<n> {
  require n >= 1

  Queue {}
}

internal fn Queue.clear<n>(edit self) { @count = 0 }

internal fn Queue.is_full<n>(self) -> Bool { @count == n }

internal fn Queue.first<n>(self) -> Waiting? {
  if @count == 0 { none } else { @slots[@head] }
}

internal fn Queue.push<n>(edit self, waiting: Waiting) {
  require not @is_full()

  @slots[(@head + @count) % n] = waiting
  @count += 1
}

internal fn Queue.remove_first<n>(edit self) {
  require @count > 0

  @head = (@head + 1) % n
  @count -= 1
}

// Drops the addresses that have been saved while they waited, and keeps the rest in order.
internal fn Queue.sweep<n>(edit self, plan: Plan<n>) {
  claim every worst: Int {
    if (old self).scores_are_within(worst) { @scores_are_within(worst) }
  }

  var kept: Size = 0
  for i in 0..@count {
    invariant kept <= i and every worst: Int {
      if (old self).scores_are_within(worst) { @scores_are_within(worst) }
    }

    waiting = @slots[(@head + i) % n]
    if plan.range_at(waiting.address) is none {
      @slots[(@head + kept) % n] = waiting
      kept += 1
    }
  }

  @count = kept
}

internal spec fn Queue.scores_are_within<n>(self, worst: Int) -> Bool {
  every i in 0..n {
    if @head <= i < @head + @count or i + n < @head + @count { @slots[i].score <= worst }
  }
}
