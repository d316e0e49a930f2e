import sendtwice { Request, check }
import ./handlers/till { Order, Till, day }
import ./helpers/reports { first_finding }

test "a handler may forget a key as soon as the period ends" {
  memory = each(1us, 1s, 2s, 2s + 1us, 24h)
  report = check(Till(:sound, memory), day, memory)
  expect report.is_safe() and report.passed > 0
}

test "a handler that forgets a microsecond early is caught" {
  report = check(Till(:sound, memory: 24h - 1us), day, memory: 24h)
  expect first_finding(report, "a")[0]
    == "its reply is lost, and it's sent again just before the memory period ends"
  expect report.has(:doubled_effect)
}

test "an overwrite only counts if the newer request comes within the period" {
  pause = each(1h - 1us, 1h)
  script: List<Request<Order>> = [
    Request { key: "a", body: :move_to("Oak St") },
    Request { key: "b", body: :move_to("Elm St"), pause },
  ]

  expect check(Till(:stores_each_copy), script, memory: 1h).is_safe() == (pause == 1h)
}

test "a handler that remembers for longer than it declares passes" {
  expect check(Till(:sound, memory: 24h), day, memory: 2s).is_safe()
}

test "a memory period that's as good as forever can be checked" {
  forever = Duration.from_seconds(Int.max_value())
  expect check(Till(:sound, memory: 24h), day, memory: forever).has(:doubled_effect)
}

test "a handler that keeps its keys forever passes with a period that long" {
  forever = Duration.from_seconds(Int.max_value())
  expect check(Till(:sound, memory: forever), day, memory: forever).findings == []
}

test "times that make no sense are errors" {
  expect check(Till(:sound), day, memory: each(0s, -1s)) fails :no_memory

  script = day + [Request { key: "e", body: Order.pay(1), pause: -1us }]
  expect check(Till(:sound), script, memory: 1h) fails :negative_pause("e")
}
