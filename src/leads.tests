type Action = push(Step) | pop

test "leads come out as from a sorted list, and a full queue says so" (actions: List<Action>) {
  var leads = Leads<3>(), model = List<Lead>(), score = 0, has_overflowed = false
  for index, action in actions {
    match action {
      :push(step) => {
        lead = Lead { address: u64(index), score: score + step.cost, step }
        leads.push(lead)
        if model.count(other => other.step == step) < 3 {
          model.push(lead)
        } else {
          has_overflowed = true
        }
      }
      :pop => {
        model.sort_by(lead => (lead.score, Int(lead.step)))
        expect leads.pop() == model.first()
        if not model.is_empty() { score = model.remove(0).score }
      }
    }

    expect leads.has_overflowed == has_overflowed
  }
}

test "only null and pointers that were really noted count as repeats" {
  var leads = Leads<2>()
  expect leads.is_repeat(0)
  for pointer in 1..20 {
    expect not leads.is_repeat(u64(pointer)) and leads.is_repeat(u64(pointer))
  }

  leads.clear()
  expect not leads.is_repeat(19)
}

// Each number is a pointer that's found, apart from 0, which takes the best lead.
test "a pointer only counts as a repeat if it once got into the queue" (numbers: List<u8>) {
  var leads = Leads<3>(), queued = Set<u64>(), count = 0
  for number in numbers {
    pointer = u64(number % 8)
    if pointer == 0 {
      if leads.pop() is not none { count -= 1 }
    } else if leads.is_repeat(pointer) {
      expect queued.has(pointer)
    } else {
      leads.push(Lead { address: pointer, score: 0, step: :pointer })
      if count == 3 { continue }
      queued.add(pointer)
      count += 1
    }
  }
}
