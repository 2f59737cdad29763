// A lower number ranks first.
fn entry_for(number: u8) -> Entry<u8> { Entry { key: i128(number) * key_step, value: number } }

fn offer<room>(edit queue: Queue<u8, room>, number: u8) { queue.offer(entry_for(number)) }

fn pop<room>(edit queue: Queue<u8, room>) -> u8? {
  best = try queue.peek()
  queue.remove_best()
  best.value
}

fn drain<room>(edit queue: Queue<u8, room>) -> List<u8> {
  var popped = List<u8>()
  while pop(edit queue) is some(best) { popped.push(best) }
  popped
}

type Step = offer(u8) | replace(u8) | pop
type Steps = List<Step> where it.size <= 64

test "with enough room, a queue behaves like a sorted list" (steps: Steps) {
  var queue = Queue<u8, 64>(0), model = List<u8>()
  for step in steps {
    match step {
      :offer(number) => {
        offer(edit queue, number)
        model = (model + [number]).sorted()
      }
      :replace(number) => if not model.is_empty() {
        queue.replace_best(entry_for(number))
        model = (model[1..] + [number]).sorted()
      }
      :pop => {
        expect pop(edit queue) == model.first()
        if not model.is_empty() { model.remove(0) }
      }
    }
  }

  expect drain(edit queue) == model and not queue.has_forgotten()
}

test "with too little room, a queue keeps the best few and says so" (numbers: List<u8>) {
  var queue = Queue<u8, 6>(0)
  for number in numbers { offer(edit queue, number) }
  kept = drain(edit queue)
  expect numbers.sorted().starts_with(kept) and min(numbers.size, 4) <= kept.size <= 6
  expect queue.has_forgotten() == (numbers.size > 6)
  expect queue.has_forgotten() == (kept.size < numbers.size)
}

test "what ranks after a forgotten entry stays out until the queue is cleared" {
  var queue = Queue<u8, 2>(0)
  for number in [u8(5), 6, 4] { offer(edit queue, number) }
  expect drain(edit queue) == [4, 5]

  offer(edit queue, 7)
  expect pop(edit queue) is none

  queue.clear()
  offer(edit queue, 7)
  expect drain(edit queue) == [7] and not queue.has_forgotten()
}

// Returns how many values the queue's storage has grown to hold.
fn fill_and_drain<room>(count: Size) -> Size {
  var queue = Queue<u8, room>(0)
  numbers = List.filled_by(count, i => u8(i * 101 % 256))
  for number in numbers { offer(edit queue, number) }
  expect drain(edit queue) == numbers.sorted() and not queue.has_forgotten()
  queue.values.items().size
}

// These are the six stages of a Buffer.
test "a queue keeps its entries as it grows through each size of storage" {
  counts = [16, 17, 65, 257, 1025, 8193, 32_769]
  expect counts.map(count => fill_and_drain<40_000>(count))
    == [64, 64, 256, 1024, 8192, 32_768, 40_000]
}

test "a queue whose room ends at a stage of its storage can use all of it" {
  expect fill_and_drain<1024>(1024) == 1024
}

test "entries that are loaded come out as those that are offered do" (numbers: List<u8>) {
  var loaded = Queue<u8, 20>(0), offered = Queue<u8, 20>(0)
  for number in numbers {
    loaded.load(entry_for(number))
    offer(edit offered, number)
  }

  loaded.play_all()
  expect drain(edit loaded) == drain(edit offered)
}

// How many keys and values have been cleared, after each of more entries than any queue can hold.
fn storage_as_it_fills<room>() -> List<(Size, Size)> {
  var queue = Queue<u8, room>(0), sizes = List<(Size, Size)>()
  for _ in 0..=most_slots {
    queue.load(entry_for(0))
    sizes.push((queue.keys.items().size, queue.values.items().size))
  }

  sizes
}

test "however full it is, a queue with less room never touches more memory" {
  by_room = [
    storage_as_it_fills<100>(),
    storage_as_it_fills<4096>(),
    storage_as_it_fills<20_000>(),
    storage_as_it_fills<65_536>(),
    storage_as_it_fills<most_slots - 1>(),
    storage_as_it_fills<most_slots>(),
  ]

  for larger in 1..by_room.size {
    for at, (keys, values) in by_room[larger - 1] {
      expect keys <= by_room[larger][at].0 and values <= by_room[larger][at].1
    }
  }
}

test "a queue can be told to forget from a key on, however much room it has" {
  var queue = Queue<u8, 8>(0)
  for number in [u8(5), 6, 4] { queue.load(entry_for(number)) }
  queue.forget_from(entry_for(6).key)
  queue.forget_from(entry_for(9).key)
  for number in [u8(7), 3] { queue.load(entry_for(number)) }
  queue.play_all()
  expect drain(edit queue) == [3, 4, 5] and queue.has_forgotten()
}
