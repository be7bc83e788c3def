// Finds the addresses that saved memory leads to, and keeps them until it's their turn, best first.
//
// A lead's score is that of the memory where it was found, plus a fixed cost for its kind of step.
// Memory is saved in order of score, so the leads of one kind arrive already sorted. A plain queue
// for each kind therefore does the work of a heap, and a full one turns away its worst lead.
//
// A lead's address may be saved while it waits. So before a full queue turns one away, it's swept
// of those. The pointers' queue can stay full even so, and its sweeps are spaced out to save time.

part proofs/leads

import ./machine { Machine }
import ./memory { Zone }
import ./plan { Piece, Plan, largest_piece }
import ./queue { Queue, Waiting }
import ./span { End, Span }

const everywhere = Span { first: 0, last: u64.max_value() }

// How one piece of memory leads to another, and which end of the new piece the lead is at. Of leads
// with the same score, the earlier kind is first. Pointers mostly point to the start of things, so
// what's before a piece is worth least.
internal table Step | cost: Size | from: End {
  pointer           | 2          | :first
  after             | 1          | :first
  before            | 3          | :last
}

// Why a piece is being saved, which decides what its leads are worth. A piece that the search has
// come to has the score of its own lead.
internal type Origin = root | item | search(Score)

// Every score is proved to stay below this, which leaves room to add a step's cost.
internal const worst_score = 1 << 50
internal type Score = Size where it <= worst_score

internal fn Origin.score(self) -> Score {
  if self is :search(score) { score } else { 0 }
}

// The score of what the piece's words point to. A root's targets are as good as a register's.
fn Origin.target_score(self) -> Size {
  if self == :root { 0 } else { @score() + Step.pointer.cost }
}

// A lower score is better.
internal data Lead { address: u64, score: Size, step: Step }

internal type Leads<n> {
  queues: [Queue<n>; 3],  // One for each Step.

  // A hash table of recent pointers, which keeps the copies of one from filling its queue.
  seen: [u64; n] = [0; n],

  // How many more words have to be saved before the pointers may be swept again.
  words_until_sweep: Size = 0,

  // A lead has been turned away.
  internal readonly has_overflowed: Bool = false,

  // The worst score that has been pushed since it was cleared. It shows that no score overflows.
  internal readonly worst: Size = 0,
} where n >= 1
  claim every queue in @queues { queue.scores_are_within(@worst) }

internal fn Leads.new<n>() -> Leads<n> {
  require n >= 1

  claim result.worst == 0

  // `[Queue<n>(); 3]` would make one on the stack first, and a crash handler has little.
  Leads { queues: [Queue<n>(), Queue<n>(), Queue<n>()] }
}

internal fn Leads.clear<n>(edit self) {
  claim @worst == 0

  for edit queue in @queues { queue.clear() }
  @seen.fill(0)
  @words_until_sweep = 0
  @has_overflowed = false
  @worst = 0
}

// ## Finding leads

// Notes all that a piece leads to, once it's in the plan. It starts in `zone`.
internal inline fn Leads.note_piece<n>(
  edit self,
  machine: Machine,
  plan: Plan<n>,
  zone: Zone,
  piece: Piece,
  origin: Origin,
) {
  require machine.has_named_registers(),
    zone.kind == :open,
    piece.span.last - piece.span.first < largest_piece

  claim @worst <= max(old @worst, origin.score() + Step.before.cost)

  span = piece.span
  @note_pointers_in(machine, plan, zone, span, origin.target_score())

  // An item says where it ends, so what's next to it isn't wanted. The crashed stack is the
  // exception, since the search can't pass through saved bytes on its way up the stack.
  within = if origin == :item { machine.stack } else { everywhere }
  if not piece.joins_next and span.last < u64.max_value() and within.has(span.last + 1) {
    @push_neighbor(plan, Lead {
      address: span.last + 1,
      score: origin.score() + Step.after.cost,
      step: :after,
    })
  }

  if not piece.joins_previous and span.first > 0 and within.has(span.first - 1) {
    @push_neighbor(plan, Lead {
      address: span.first - 1,
      score: origin.score() + Step.before.cost,
      step: :before,
    })
  }
}

// Looks at each aligned word that starts in `span`. A byte is only saved once, so no word is looked
// at twice, and a cycle of pointers comes to an end.
fn Leads.note_pointers_in<n>(
  edit self,
  machine: Machine,
  plan: Plan<n>,
  zone: Zone,
  span: Span,
  score: Size,
) {
  require machine.has_named_registers(), zone.kind == :open, span.last - span.first < largest_piece

  claim @worst <= max(old @worst, score)

  words = machine.cpu.words
  size = words.width.bytes
  word_count = Int(span.last - span.first) / size + 1
  @words_until_sweep = max(@words_until_sweep - word_count, 0)

  stale = machine.stale_stack()
  padding = Int((0 -% span.first) & u64(size - 1))
  for offset in padding..=Int(span.last - span.first) by size {
    // Each word is aligned, so none runs past the last address.
    invariant (span.first + offset) % size == 0

    address = span.first + u64(offset)
    if stale is some(unused) and unused.has(address) { continue }

    // Nearly every word is in `zone`, and that saves looking for it.
    value = if zone.span.has(address) and zone.span.last - address >= u64(size - 1) {
      words.load(zone.bytes[Int(address - zone.span.first)..])
    } else {
      machine.memory.word_to_follow(address, words) else continue
    }

    @note_pointer(machine, plan, value, score)
  }
}

// Any word or register may be a pointer, since nothing says which ones are.
internal fn Leads.note_pointer<n>(
  edit self,
  machine: Machine,
  plan: Plan<n>,
  value: u64,
  score: Size,
) {
  claim @worst <= max(old @worst, score)

  if not machine.memory.may_be_open(value) or @is_repeat(value) { return }
  if plan.range_at(value) is none and machine.memory.zone_at(value).kind == :open {
    @push_pointer(plan, value, score)
  }
}

// Notes a pointer, and returns true if it's null or was noted lately. An older one may be
// forgotten.
fn Leads.is_repeat<n>(edit self, pointer: u64) -> Bool {
  pointer == 0 or replace(edit @seen[slot_of(pointer, n)], pointer) == pointer
}

fn slot_of(pointer: u64, slots: Size) -> Size {
  require slots >= 1

  claim result < slots

  Int((pointer *% 0x9e37_79b9_7f4a_7c15).mul_high(u64(slots)))
}

// ## The queues
// A lead's score mustn't be less than that of an earlier one of the same kind.

// A range has just one unsaved neighbor at each end, so a sweep always makes room for these.
inline fn Leads.push_neighbor<n>(edit self, plan: Plan<n>, lead: Lead) {
  claim @worst == max(old @worst, lead.score)

  @worst = max(@worst, lead.score)
  edit queue = @queues[Int(lead.step)]
  if queue.is_full() { queue.sweep(plan) }
  if queue.is_full() {
    @has_overflowed = true
  } else {
    queue.push(Waiting { address: lead.address, score: lead.score })
  }
}

fn Leads.push_pointer<n>(edit self, plan: Plan<n>, address: u64, score: Size) {
  claim @worst == max(old @worst, score)

  @worst = max(@worst, score)
  edit queue = @queues[Int(Step.pointer)]
  if queue.is_full() and @words_until_sweep == 0 {
    queue.sweep(plan)
    @words_until_sweep = words_between_sweeps(n, freed: n - queue.count)
  }

  if queue.is_full() {
    @has_overflowed = true
    @seen[slot_of(address, n)] = 0  // A later copy of this pointer may find room.
  } else {
    queue.push(Waiting { address, score })
  }
}

// A word has at most one pointer, so waiting for a quarter of the slots turns none away if a sweep
// left that many free. If it freed next to nothing, memory is probably all pointers and the next
// one won't either, so that waits longer. Otherwise sweeping could double the time to write.
fn words_between_sweeps(slots: Size, freed: Size) -> Size {
  next_to_nothing = slots / 16
  if freed > next_to_nothing { slots / 4 } else { slots }
}

internal fn Leads.pop<n>(edit self) -> Lead? {
  claim if result is some(lead) { lead.score <= @worst and @count() == (old self).count() - 1 }
  claim (result is none) == ((old self).count() == 0)

  var best: Lead? = none
  for step in Step.all {
    first = @queues[Int(step)].first() else continue
    if best is some(lead) and lead.score <= first.score { continue }
    best = Lead { address: first.address, score: first.score, step }
  }

  lead = try best
  @queues[Int(lead.step)].remove_first()
  lead
}

internal spec fn Leads.count<n>(self) -> Int {
  @queues[0].count + @queues[1].count + @queues[2].count
}
