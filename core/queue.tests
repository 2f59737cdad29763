import ./pay { Rate }

// A lower number ranks first.
fn entry(number: u8) -> Ranked<u8> {
  Ranked { rank: Rank { rate: Rate.hourly(1), minutes: 60, job: number }, value: number }
}

fn drain<room>(edit queue: Queue<u8, room>) -> List<u8> {
  var popped = List<u8>()
  while queue.pop() is some(best) { popped.push(best.value) }
  popped
}

type Step = offer(u8) | pop
type Steps = List<Step> where it.size <= 64

test "with enough room, it behaves like a sorted list" (steps: Steps) {
  var queue = Queue<u8, 64>(entry(0)), model = List<u8>()
  for step in steps {
    match step {
      :offer(number) => {
        queue.offer(entry(number))
        model = (model + [number]).sorted()
      }
      :pop => {
        expect queue.pop()?.value == model.first()
        if not model.is_empty() { model.remove(0) }
      }
    }
  }

  expect drain(edit queue) == model and not queue.has_forgotten()
}

test "with too little room, it keeps the best few and says so" (numbers: List<u8>) {
  var queue = Queue<u8, 6>(entry(0))
  for number in numbers { queue.offer(entry(number)) }
  kept = drain(edit queue)
  expect numbers.sorted().starts_with(kept) and kept.size >= min(numbers.size, 3)
  expect queue.has_forgotten() == (kept.size < numbers.size)
}

test "what ranks after a forgotten entry stays out until the queue is cleared" {
  var queue = Queue<u8, 2>(entry(0))
  for number in [u8(5), 6, 4] { queue.offer(entry(number)) }
  expect drain(edit queue) == [4, 5]

  queue.offer(entry(7))
  expect queue.pop() is none

  queue.clear()
  queue.offer(entry(7))
  expect drain(edit queue) == [7] and not queue.has_forgotten()
}
