type Action = push(Step) | pop

fn Leads.push<n>(edit self, plan: Plan<n>, lead: Lead) {
  if lead.step == :pointer {
    @push_pointer(plan, lead.address, lead.score)
  } else {
    @push_neighbor(plan, lead)
  }
}

test "leads come out as from a sorted list, and a full queue says so" (actions: List<Action>) {
  var leads = Leads<3>(), model = List<Lead>(), score = 0, has_overflowed = false
  for index, action in actions {
    match action {
      :push(step) => {
        lead = Lead { address: u64(index), score: score + step.cost, step }
        leads.push(Plan(), lead)
        if model.count(other => other.step == step) < 3 {
          model.push(lead)
        } else {
          has_overflowed = true
        }
      }
      :pop => {
        model.sort_by(lead => (lead.score, Int(lead.step)))
        expect leads.pop() == model.first()
        if not model.is_empty() { score = model.remove(0).score }
      }
    }

    expect leads.has_overflowed == has_overflowed
  }
}

test "only null and pointers that were really noted count as repeats" {
  var leads = Leads<2>()
  expect leads.is_repeat(0)
  for pointer in 1..20 {
    expect not leads.is_repeat(u64(pointer)) and leads.is_repeat(u64(pointer))
  }

  leads.clear()
  expect not leads.is_repeat(19)
}

// Each number is a pointer that's found, apart from 0, which takes the best lead.
test "a pointer only counts as a repeat if it once got into the queue" (numbers: List<u8>) {
  var leads = Leads<3>(), queued = Set<u64>(), count = 0
  for number in numbers {
    pointer = u64(number % 8)
    if pointer == 0 {
      if leads.pop() is not none { count -= 1 }
    } else if leads.is_repeat(pointer) {
      expect queued.has(pointer)
    } else {
      leads.push_pointer(Plan(), pointer, 0)
      if count == 3 { continue }
      queued.add(pointer)
      count += 1
    }
  }
}

test "a full queue makes room by dropping what has been saved, and keeps the rest in order" {
  var leads = Leads<3>(), plan = Plan<3>()
  plan.start(100)
  step = each(Step.all)
  for address in [u64(10), 20, 30, 40] {
    if address == 40 { _ = plan.add(Span(20, 1), :first, Span(20, 1)) }
    leads.push(plan, Lead { address, score: 0, step })
  }

  expect List.filled_by(4, _ => leads.pop()?.address) == [10, 30, 40, none]
  expect not leads.has_overflowed
}

test words_between_sweeps {
  128, 0 => 128
  128, 8 => 128
  128, 9 => 32
  3, 1   => 0
}
