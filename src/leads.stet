// The addresses that are waiting to be saved, best first.
//
// A lead's score is that of the memory where it was found, plus a fixed cost for its kind of step.
// Memory is saved in order of score, so the leads of one kind arrive already sorted. A plain queue
// for each kind therefore does the work of a heap, and a full one turns away its worst lead.

import ./plan { Plan }
import ./span { End }

// How one piece of memory leads to another, and which end of the new piece the lead is at. Of leads
// with the same score, the earlier kind is first. Pointers mostly point to the start of things, so
// what's before a piece is worth least.
internal table Step | cost: Size | from: End {
  pointer           | 2          | :first
  after             | 1          | :first
  before            | 3          | :last
}

// Why a piece is being saved, which decides what its leads are worth. A piece that the search has
// come to has the score of its own lead.
internal type Origin = root | item | search(Score)

// Every score is proved to stay below this, which leaves room to add a step's cost.
internal const worst_score = 1 << 50
internal type Score = Size where it <= worst_score

internal fn Origin.score(self) -> Score {
  if self is :search(score) { score } else { 0 }
}

// The score of what the piece's words point to. A root's targets are as good as a register's.
internal fn Origin.target_score(self) -> Size {
  if self == :root { 0 } else { @score() + Step.pointer.cost }
}

// A lower score is better.
internal data Lead { address: u64, score: Size, step: Step }

type Entry { address: u64 = 0, score: Size = 0 }

// A ring, with `count` entries from `head` on.
type Queue<n> { entries: [Entry; n] = [Entry {}; n], head: Size = 0, count: Size = 0 }
  where head < n, count <= n

internal type Leads<n> {
  queues: [Queue<n>; 3],

  // A hash table of recent pointers, which keeps the copies of one from filling its queue.
  seen: [u64; n] = [0; n],

  // How many more words have to be saved before it's worth looking through the pointers again.
  words_until_sweep: Size = 0,

  // A lead has been turned away.
  internal readonly has_overflowed: Bool = false,

  // The worst score that has been pushed since it was cleared. It shows that no score overflows.
  internal readonly worst: Size = 0,
} where n >= 1
  claim every queue in @queues { queue.scores_are_within(@worst) }

internal fn Leads.new<n>() -> Leads<n> {
  require n >= 1

  claim result.worst == 0

  // `[Queue<n> {}; 3]` would make one on the stack first, and a crash handler has little.
  Leads { queues: [Queue<n> {}, Queue<n> {}, Queue<n> {}] }
}

internal fn Leads.clear<n>(edit self) {
  claim @worst == 0

  for edit queue in @queues { queue.count = 0 }
  @seen.fill(0)
  @words_until_sweep = 0
  @has_overflowed = false
  @worst = 0
}

// Notes a pointer, and returns true if it's null or was noted lately. An older one may be
// forgotten.
internal fn Leads.is_repeat<n>(edit self, pointer: u64) -> Bool {
  pointer == 0 or replace(edit @seen[slot_of(pointer, n)], pointer) == pointer
}

fn slot_of(pointer: u64, slots: Size) -> Size {
  require slots >= 1

  claim result < slots

  Int((pointer *% 0x9e37_79b9_7f4a_7c15).mul_high(u64(slots)))
}

// The score mustn't be less than that of an earlier lead of the same kind.
internal fn Leads.push<n>(edit self, lead: Lead) {
  claim @worst == max(old @worst, lead.score)

  @worst = max(@worst, lead.score)
  edit queue = @queues[Int(lead.step)]
  if queue.count == n {
    // A later copy of this pointer may find room.
    if lead.step == :pointer { @seen[slot_of(lead.address, n)] = 0 }
    @has_overflowed = true
    return
  }

  queue.entries[(queue.head + queue.count) % n] = Entry { address: lead.address, score: lead.score }
  queue.count += 1
}

internal fn Leads.count_saved<n>(edit self, words: Size) {
  @words_until_sweep = max(@words_until_sweep - words, 0)
}

// If this kind's queue is full, drops the leads in it that have been saved while they waited.
//
// The pointers' queue can stay full, and then sweeping it for each new one would be slow. So it's
// swept at most once in n / 4 words. That's always soon enough if the last sweep left a quarter of
// it free, since a word has at most one pointer. After one that freed next to nothing, it waits
// longer.
internal fn Leads.make_room<n>(edit self, step: Step, plan: Plan<n>) {
  claim @worst == old @worst

  edit queue = @queues[Int(step)]
  if queue.count < n or (step == :pointer and @words_until_sweep > 0) { return }
  var kept: Size = 0
  for i in 0..n {
    entry = queue.entries[(queue.head + i) % n]
    if plan.range_at(entry.address) is none {
      queue.entries[(queue.head + kept) % n] = entry
      kept += 1
    }
  }

  queue.count = kept
  if step == :pointer {
    @words_until_sweep = if n - kept > n / 16 { n / 4 } else { n }
  }
}

internal fn Leads.pop<n>(edit self) -> Lead? {
  claim if result is some(lead) { lead.score <= @worst and @count() == (old self).count() - 1 }
  claim (result is none) == ((old self).count() == 0)

  var best: Lead? = none
  for step in Step.all {
    queue = @queues[Int(step)]
    if queue.count == 0 { continue }
    entry = queue.entries[queue.head]
    if best is some(lead) and lead.score <= entry.score { continue }
    best = Lead { address: entry.address, score: entry.score, step }
  }

  lead = try best
  edit queue = @queues[Int(lead.step)]
  queue.head = (queue.head + 1) % n
  queue.count -= 1
  lead
}

internal spec fn Leads.count<n>(self) -> Int {
  @queues[0].count + @queues[1].count + @queues[2].count
}

spec fn Queue.scores_are_within<n>(self, worst: Int) -> Bool {
  every i in 0..n {
    if @head <= i < @head + @count or i + n < @head + @count { @entries[i].score <= worst }
  }
}
