import ./samples { minute }

type Minute = Int where 0 <= it <= 40
type Service = Int where 1 <= it <= 6

// When a truck arrives, and how many minutes it takes.
type Arrival = (Minute, Service)

fn queue_of(free_at: Int, arrivals: [Arrival]) -> Queue {
  var queue = Queue(minute(free_at))
  for (arrives, service) in arrivals { queue.add(minute(arrives), 1m * service) }
  queue
}

test "a truck waits for those that arrive before it, or with it" {
  queue = queue_of(free_at: 0, arrivals: [(10, 3), (10, 3)])
  expect queue.turn(minute(10), 3m) == Turn { wait: 6m, leaves: minute(19), delay_to_others: 0s }
  expect queue.turn(minute(16), 3m).wait == 0s
}

test "a truck that gets in first holds up the others" {
  queue = queue_of(free_at: 0, arrivals: [(10, 3), (13, 3), (30, 3)])
  expect queue.turn(minute(9), 3m) == Turn { wait: 0s, leaves: minute(12), delay_to_others: 4m }
  expect queue.turn(minute(7), 3m).added_waiting() == 0s
}

// Counts the trucks that are standing in each minute.
fn slow_total_wait(free_at: Int, arrivals: [Arrival]) -> Int {
  in_order = arrivals.sorted_by(((arrives, _)) => arrives)
  var now = 0, busy_until = free_at, served = 0, total = 0
  while served < arrivals.size {
    arrived = arrivals.count(((arrives, _)) => arrives <= now)
    if now >= busy_until and served < arrived {
      busy_until = now + in_order[served].1
      served += 1
    }

    total += arrived - served
    now += 1
  }

  total
}

test "the added waiting agrees with a minute by minute count" (
  free_at: Minute,
  arrivals: List<Arrival>,
  arrives: Minute,
  service: Service,
) {
  added =
    slow_total_wait(free_at, arrivals + [(arrives, service)]) - slow_total_wait(free_at, arrivals)
  expect queue_of(free_at, arrivals).turn(minute(arrives), 1m * service).added_waiting()
    == 1m * added
}
