// Scripts in which some requests take too long for any of their trials to be played out.

import sendtwice { ScriptError, check, verify }
import ./handlers/grocer { Ask, Grocer, asking }
import ./helpers/reports { first_finding }

const slow_grocer = Grocer { large_order_takes: 40m }
const small_and_large: List<Ask> = [:order(1), :order(10)]

test "a small order's passes don't make a large one safe" {
  script = asking(small_and_large)
  expect check(slow_grocer, script, memory: 1h) fails :nothing_checked("b")
  expect verify(slow_grocer, script, memory: 1h) fails ScriptError.nothing_checked("b")
}

test "the first unchecked request is named, though a later one passes" {
  var script = asking([:order(10), :order(10), :order(1)])
  script[2].pause = 1h
  expect check(slow_grocer, script, memory: 1h) fails :nothing_checked("a")
}

test "a longer period leaves time to check a large order" {
  expect check(slow_grocer, asking(small_and_large), memory: 24h).is_safe()
}

test "a failed trial is reported, though another request wasn't checked" {
  grocer = Grocer { ..slow_grocer, gateway: :charges_every_time }
  report = check(grocer, asking(small_and_large), memory: 1h)
  expect not report.is_safe()
  expect first_finding(report, "a")[1..]
    == ["doubled_effect: charge 450 happened 2 times, and not 1"]
}
