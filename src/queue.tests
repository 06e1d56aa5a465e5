fn minute(n: Int) -> Moment { Moment.epoch() + 1m * n }

fn queue_of(free_at: Int, service: Int, arrivals: [Int]) -> Queue {
  var queue = Queue(minute(free_at), 1m * service)
  for arrival in arrivals { queue.add(minute(arrival)) }
  queue
}

test "a truck waits for those that arrive before it, or with it" {
  queue = queue_of(free_at: 0, service: 3, arrivals: [10, 10])
  expect queue.turn(minute(10)) == Turn { wait: 6m, leaves: minute(19), delay_to_others: 0s }
  expect queue.turn(minute(16)).wait == 0s
}

test "a truck that gets in first holds up the others" {
  queue = queue_of(free_at: 0, service: 3, arrivals: [10, 13, 30])
  expect queue.turn(minute(9)) == Turn { wait: 0s, leaves: minute(12), delay_to_others: 4m }
  expect queue.turn(minute(7)).added_waiting() == 0s
}

type Minute = Int where 0 <= it <= 40
type Service = Int where 1 <= it <= 6

// Counts the trucks that are standing in each minute.
fn slow_total_wait(free_at: Int, service: Int, arrivals: [Int]) -> Int {
  var now = 0, busy_until = free_at, served = 0, total = 0
  while served < arrivals.size {
    arrived = arrivals.count(arrival => arrival <= now)
    if now >= busy_until and served < arrived {
      served += 1
      busy_until = now + service
    }

    total += arrived - served
    now += 1
  }

  total
}

test "the added waiting agrees with a minute by minute count" (
  free_at: Minute,
  service: Service,
  drawn: List<Minute>,
  arrives: Minute,
) {
  arrivals = drawn.map(arrival => Int(arrival))
  added = slow_total_wait(free_at, service, arrivals + [Int(arrives)])
    - slow_total_wait(free_at, service, arrivals)
  expect queue_of(free_at, service, arrivals).turn(minute(arrives)).added_waiting() == 1m * added
}
