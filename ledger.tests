fn night(number: Int) -> Date { Date.from_day_number(20_000 + number) }

// Returns a ledger in which one benchmark took these times, on nights in a row.
fn after(times: [Time], policy: Policy = Policy {}) -> Ledger {
  var ledger = Ledger.new()
  for number, time in times { ledger.record(night(number), "parse", time, policy) }
  ledger
}

fn Ledger.summary(self) -> Text {
  @entries().map(entry => "{entry.stage} {entry.remaining.to_int(:up)}").join(", ")
}

// Returns the line that was last added to the history of the regression with this number.
fn Ledger.last_line(self, number: Int) -> Event {
  @entries()[number - 1].history.last() else panic("it was detected")
}

test "noise isn't a regression, and doesn't move the baseline" {
  ledger = after([1000, 1050, 950, 1030])
  expect ledger.entries().is_empty()
  expect ledger.baseline("parse") == 1000 and ledger.baseline("render") is none
}

test "a slowdown is detected, and confirmed when it repeats" {
  expect after([1000, 1200]).summary() == "detected 200"
  expect after([1000, 1200, 1200]).summary() == "detected 200"
  expect after([1000, 1200, 1200], Policy { nights_to_confirm: 2 }).summary() == "confirmed 200"

  ledger = after([1000, 1200, 1200, 1200, 1200])
  expect ledger.summary() == "confirmed 200" and ledger.baseline("parse") == 1200
}

test "slow nights that aren't in a row confirm nothing" {
  expect after([1000, 1200, 1200, 1000, 1200]).summary() == "dismissed 0, detected 200"
}

test "a slowdown that shows on two nights in three is never confirmed" {
  ledger = after([1000, 1500, 1500, 1000, 1500, 1500, 1000, 1500, 1500, 1000])
  expect ledger.summary() == "dismissed 0, dismissed 0, dismissed 0"
  expect ledger.baseline("parse") == 1000 and ledger.unrecovered() == 0
}

test "slow nights that were counted under one policy count under the next" {
  var ledger = after([1000, 1500, 1400, 1500, 1500], Policy { nights_to_confirm: 5 })
  expect ledger.summary() == "detected 400" and ledger.entries()[0].loss == 400

  ledger.record(night(5), "parse", 1450)
  expect ledger.summary() == "confirmed 400" and ledger.entries()[0].loss == 400
  expect ledger.baseline("parse") == 1400
}

test "a slow creep adds up to a regression" {
  expect after([1000, 1020, 1040, 1060, 1080, 1100]).summary() == "confirmed 60"
}

test "a further slowdown is another regression" {
  expect after([1000, 1200, 1500, 1500]).summary() == "confirmed 200, detected 300"
}

test "each benchmark has its own nights and regressions" {
  var ledger = after([1000, 1200])
  ledger.record(night(0), "render", 50)
  ledger.record(night(9), "render", 80)
  expect ledger.entries().map(entry => "{entry.number} {entry.benchmark}")
    == ["1 parse", "2 render"]
}

test "a night can't be recorded twice, or after a later one" {
  var ledger = after([1000, 1200, 1200])
  expect ledger.record(night(each(0, 2)), "parse", 1200) fails OutOfOrder { .. }
  expect ledger.summary() == "detected 200"
}

// Like `after`, once the benchmark has gone from 1000 to a confirmed 1500.
fn after_regression(times: [Time]) -> Ledger {
  var all: List<Time> = [1000, 1500, 1500, 1500]
  all.extend(times)
  after(all)
}

test "a speedup within the tolerance of the loss fixes it, and becomes the baseline if it's healthy" {
  (time, baseline) = each((950, 950), (1000, 1000), (1020, 1020), (1021, 1000), (1050, 1000))
  ledger = after_regression([Time(time)])
  expect ledger.summary() == "fixed 0" and ledger.baseline("parse") == Time(baseline)
}

test "a smaller speedup leaves the rest of the loss open" {
  expect after_regression([1051]).summary() == "confirmed 51"
  expect after_regression([1300, 1300, 1300]).summary() == "confirmed 300"
  expect after_regression([1300, 1100]).summary() == "confirmed 100"
  expect after_regression([1300, 1100, 1000]).summary() == "fixed 0"
}

test "a larger speedup isn't credited, and becomes the baseline if it lasts" {
  expect after_regression([949, 900]).baseline("parse") == 1500
  expect after_regression([949, 900]).summary() == "confirmed 500"

  ledger = after_regression([949, 900, 920])
  expect ledger.summary() == "cleared 0" and ledger.baseline("parse") == 949
  expect ledger.entries()[0].history.map(event => event.change.name).join(" ")
    == "detected repeated confirmed cleared"
}

test "one lucky night doesn't make the next ones a regression" {
  expect after([1000, 800, 1000, 800, 800, 1000, 1000, 1000]).summary() == ""
  expect after([1000, 800, 800, 800, 1000]).summary() == "detected 200"
}

test "noise recovers nothing" {
  expect after_regression([1425, 1490, 1440]).summary() == "confirmed 500"
}

test "a loss is recovered even if that speedup is under the threshold" {
  expect after([1000, 1051, 1051, 1051, 1000]).summary() == "fixed 0"
  expect after_regression([1051, 1010]).summary() == "fixed 0"
}

test "noise in a much slower benchmark doesn't fix an old, small regression" {
  times: List<Time> = [1000, 1060, 1060, 1060, 9000, 9000, 9000, 8940]
  expect after(times).summary() == "confirmed 60, confirmed 7940"
}

test "a speedup goes to one regression" {
  expect after_regression([2000, 2000, 2000, 1500, 1500]).summary() == "confirmed 500, fixed 0"
  expect after_regression([2500, 2500, 2500, 2000]).summary() == "fixed 0, confirmed 1000"
  expect after_regression([2500, 2500, 2500, 2300]).summary() == "confirmed 300, confirmed 1000"
  expect after_regression([2500, 2500, 2500, 1000]).summary() == "confirmed 500, confirmed 1000"
}

test "a night can dismiss one regression and fix another" {
  expect after_regression([1800, 1000]).summary() == "fixed 0, dismissed 0"
}

test "another benchmark's speedup isn't credited" {
  var ledger = after_regression([])
  ledger.record(night(0), "render", 1500)
  ledger.record(night(9), "render", 1000)
  expect ledger.summary() == "confirmed 500"
}

test "a fixed regression recurs when its benchmark slows again, and can be fixed again" {
  expect after_regression([1000, 1040]).summary() == "fixed 0"
  expect after_regression([1000, 1300, 1300]).summary() == "fixed 0, detected 300"
  expect after_regression([1000, 1300, 1300, 1300]).summary() == "recurred 300, dismissed 0"
  expect after_regression([1000, 1300, 1300, 1300, 1200]).summary() == "recurred 200, dismissed 0"

  [entry, _] =
    after_regression([1200, 1000, 1300, 1300, 1300, 1000]).entries() else panic("there are two")
  expect entry.history.map(event => event.change.name).join(" ")
    == "detected repeated confirmed partly_recovered fixed recurred fixed"
}

test "the fixed regression that's nearest in size is the one that recurs" {
  expect after_regression([2500, 2500, 2500, 1500, 1000, 1600, 1600, 1600]).summary()
    == "recurred 600, fixed 0, dismissed 0"
  expect after_regression([2500, 2500, 2500, 1500, 1000, 1750, 1750, 1750]).summary()
    == "fixed 0, recurred 750, dismissed 0"
}

test "one noisy night doesn't bring a fixed regression back" {
  ledger = after_regression([1040, 1100, 1000, 1000, 1000])
  expect ledger.summary() == "fixed 0, dismissed 0"
  expect ledger.entries()[0].loss == 500 and ledger.entries()[0].history.size == 4
  expect ledger.last_line(2).recurrence_of is none
  expect ledger.unrecovered() == 0 and ledger.baseline("parse") == 1000
}

test "a spike doesn't hide the recurrence that follows it" {
  ledger = after_regression([1000, 3000, 1150, 1150, 1150])
  expect ledger.summary() == "recurred 150, dismissed 0"
  expect ledger.entries()[0].loss == 150 and ledger.entries()[0].before == 1000
  expect ledger.last_line(1) == Event { night: night(7), change: :recurred, remaining: 150 }
  expect ledger.last_line(2)
    == Event { night: night(7), change: :dismissed, remaining: 0, recurrence_of: 1 }
  expect ledger.unrecovered() == 150 and ledger.baseline("parse") == 1150
}

test "the one that recurs is chosen by the loss that lasted, and not by the first night's" {
  both_fixed: List<Time> = [1000, 1100, 1100, 1100, 1600, 1600, 1600, 1100, 1000]
  expect after(both_fixed).summary() == "fixed 0, fixed 0"

  var times = copy both_fixed
  times.extend([1500, 1120, 1120])
  ledger = after(times)
  expect ledger.summary() == "recurred 120, fixed 0, dismissed 0"
  expect ledger.last_line(3).recurrence_of == 1 and ledger.unrecovered() == 120
}

test "a recurrence takes the policy's nights, and one with no result doesn't interrupt them" {
  policy = Policy { nights_to_confirm: 2 }
  var ledger = after([1000, 1500, 1500, 1000, 1400], policy)
  ledger.record(night(6), "parse", 1450, policy)
  expect ledger.last_line(1) == Event { night: night(6), change: :recurred, remaining: 400 }
  expect ledger.baseline("parse") == 1400
}

test "the healthy time is the lowest before what's been standing, until nothing is" {
  expect after([1000, 1500, 1500]).healthy_time("parse") is none
  expect after_regression([]).healthy_time("parse") == 1000
  expect after_regression([]).healthy_time("render") is none
  expect after_regression([1300]).healthy_time("parse") == 1000
  expect after_regression([1800, 1800, 1800]).healthy_time("parse") == 1000
  expect after_regression([1040]).healthy_time("parse") is none
  expect after_regression([1020, 1300, 1300, 1300]).healthy_time("parse") == 1020
  expect after_regression([1040, 1300, 1300, 1300]).healthy_time("parse") == 1000
}

test "one fix that undoes two regressions clears both, after enough healthy results in a row" {
  var ledger = after([1000, 1100, 1100, 1100, 1500, 1500, 1500, 1020, 1021, 1020])
  ledger.record(night(11), "parse", 1020)
  expect ledger.summary() == "confirmed 100, confirmed 400" and ledger.unrecovered() == 500

  ledger.record(night(12), "parse", 1020)
  expect ledger.summary() == "cleared 0, cleared 0"
  expect ledger.last_line(each(1, 2)) == Event { night: night(12), change: :cleared, remaining: 0 }
  expect ledger.unrecovered() == 0 and ledger.baseline("parse") == 1021
}

test "a benchmark that's still slower than its healthy time clears nothing" {
  expect after([1000, 1100, 1100, 1100, 1040, 1040, 1040, 1040]).summary() == "confirmed 40"

  ledger = after_regression([1800, 1800, 1800, 1300, 1300, 1300, 1300])
  expect ledger.summary() == "fixed 0, confirmed 300" and ledger.healthy_time("parse") == 1000
}

test "a cleared regression never recurs, so its loss isn't counted twice" {
  expect after_regression([700, 700, 700, 1500, 1500, 1500]).summary() == "cleared 0, confirmed 800"
}

test "a recurred regression is cleared too" {
  expect after_regression([1000, 1300, 1300, 1300, 800, 800, 800]).summary()
    == "cleared 0, dismissed 0"
}

test "another benchmark's healthy results clear nothing" {
  var ledger = after_regression([900, 900])
  for number in 0..9 { ledger.record(night(number), "render", 900) }
  expect ledger.summary() == "confirmed 500"
}

// Like `after`, with two losses of 500 standing, a healthy time of 1000 and a baseline of 1200.
fn after_uncredited_speedup(times: [Time]) -> Ledger {
  var all: List<Time> = [2000, 2000, 2000, 1200, 1200, 1200]
  all.extend(times)
  after_regression(all)
}

test "a night that detects or repeats a slowdown may be healthy, but doesn't clear that one" {
  expect after_uncredited_speedup([900, 1000]).summary()
    == "confirmed 500, confirmed 200, detected 100"
  expect after_uncredited_speedup([900, 1000, 1000]).summary()
    == "cleared 0, cleared 0, detected 100"
}

test "the last healthy night is credited first, if it deserves to be" {
  ledger = after_uncredited_speedup([1000, 1000, 900])
  expect ledger.summary() == "cleared 0, cleared 0"
  expect ledger.entries()[1].history.last_items(2) == [
    Event { night: night(12), change: :partly_recovered, remaining: 200 },
    Event { night: night(12), change: :cleared, remaining: 0 },
  ]

  expect after_uncredited_speedup([1000, 1000, 700]).summary() == "cleared 0, fixed 0"
}

// Records these times for the benchmark, on the nights after its latest.
fn Ledger.carry_on(edit self, times: [Time], benchmark: Str = "parse") {
  latest = @benchmarks_by_name().get(benchmark)?.last_night else panic("it has a result")
  for at, time in times {
    @record(Date.from_day_number(latest.day_number() + 1 + at), benchmark, time)
  }
}

test "what a fix didn't recover comes back as a recurrence, if it lasts" {
  var ledger = after([1000, 10000, 10000, 10000, 1900])
  expect ledger.summary() == "fixed 0" and ledger.baseline("parse") == 1000

  ledger.carry_on([1900])
  expect ledger.summary() == "fixed 0, detected 900"

  ledger.carry_on([1900, 1900])
  expect ledger.summary() == "recurred 900, dismissed 0" and ledger.entries()[0].loss == 900
  expect ledger.last_line(2).recurrence_of == 1 and ledger.unrecovered() == 900

  ledger.carry_on(List.filled(6, Time(1900)))
  expect ledger.unrecovered() == 900
}

test "a shortfall within the threshold passes as noise, but doesn't hide the next slowdown" {
  expect after_regression(List.filled(11, Time(1050))).summary() == "fixed 0"

  ledger = after_regression([1050, 1000, 1000, 1000, 1000, 1000, 1100, 1100, 1100])
  expect ledger.summary() == "recurred 100, dismissed 0" and ledger.entries()[0].loss == 100
}

test "a fix that leaves another regression standing moves the baseline to its result" {
  var ledger = after([1000, 1200, 1200, 1200, 2200, 2200, 2200, 1280])
  expect ledger.summary() == "confirmed 200, fixed 0" and ledger.baseline("parse") == 1280

  ledger.carry_on([1080])
  expect ledger.summary() == "fixed 0, fixed 0" and ledger.baseline("parse") == 1000
}

test "the time that a fix falls short of includes an accepted loss" {
  var ledger = after([1000, 2000, 2000, 2000, 2400, 2400, 2400])
  ledger.accept(2, "worth it")
  ledger.carry_on([1480])
  expect ledger.summary() == "fixed 0, accepted 0" and ledger.baseline("parse") == 1400
}

test "noise doesn't fix what's left of a large regression" {
  var ledger = after([1000, 10000, 10000, 10000, 1901, 1900])
  expect ledger.summary() == "confirmed 901" and ledger.baseline("parse") == 1901

  ledger.carry_on([1000])
  expect ledger.summary() == "fixed 0"
}

test "after a partial recovery, the tolerance is a share of what remains" {
  expect after_regression([1300, each(970, 1030)]).summary() == "fixed 0"
  expect after_regression([1300, 1031]).summary() == "confirmed 31"
  expect after_regression([1300, 969]).summary() == "confirmed 300"
  expect after_regression([1300, 969, 969, 969]).summary() == "cleared 0"
}

test "a fix under the threshold has to end within that tolerance of the time before, too" {
  var ledger = after([1000, 10000, 10000, 10000, 2000, 2500, 2500, 2500])
  ledger.record(night(8), "parse", 1500, Policy { threshold: 50 })
  expect ledger.summary() == "confirmed 1000, confirmed 500"
}

test "an accepted regression keeps its loss, gives the reason, and never recurs" {
  var ledger = after_regression([1300])
  ledger.record(night(9), "render", 50)
  ledger.accept(1, " worth it ")
  expect ledger.summary() == "accepted 0" and ledger.entries()[0].loss == 500
  expect ledger.last_line(1)
    == Event { night: night(4), change: :accepted, remaining: 0, reason: " worth it " }
  expect ledger.baseline("parse") == 1300 and ledger.healthy_time("parse") is none

  ledger.carry_on([1000, 1000, 1000, 1500, 1500, 1500])
  expect ledger.summary() == "accepted 0, confirmed 500"
}

test "accepting a detected regression moves the baseline by its loss, and reopens nothing" {
  var ledger = after_regression([1000, 1200, 1500])
  ledger.accept(2, "worth it")
  expect ledger.baseline("parse") == 1200 and ledger.healthy_time("parse") is none

  ledger.carry_on([1200, 1500])
  expect ledger.summary() == "fixed 0, accepted 0, detected 300"
}

test "an accepted loss becomes part of the healthy time of what's still standing" {
  var ledger = after_regression([1800])
  ledger.accept(2, "worth it")
  expect ledger.baseline("parse") == 1800 and ledger.healthy_time("parse") == 1300
}

test "an acceptance never lowers the healthy time" {
  var ledger = after([1000, 1100, 1100, 1100, 1600, 1600, 1600, 1900, 1900, 1900, 1300, 1300, 1300])
  expect ledger.summary() == "confirmed 100, confirmed 500, confirmed 300"
  expect ledger.unrecovered() == 900 and ledger.baseline("parse") == 1300

  for number in [1, 2] {
    ledger.accept(number, "worth it")
    expect ledger.healthy_time("parse") == 1000
  }

  ledger.carry_on([1300, 1300, 1300])
  expect ledger.summary() == "accepted 0, accepted 0, confirmed 300" and ledger.unrecovered() == 300
}

test "the healthy results that came before an acceptance still count" {
  var ledger = after_regression([1800, 1800, 1800, 1000, 1000])
  ledger.accept(1, "worth it")
  ledger.carry_on([1400])
  expect ledger.summary() == "accepted 0, cleared 0"
}

test "standing losses that are too large to add up leave the healthy time as it is" {
  half = Nanoseconds.units(Int.max_value() / 2)
  longest = Nanoseconds.units(Int.max_value())
  var ledger = after([1000, half, half, half, longest, longest, longest, 2000, 2000, 2000])
  ledger.carry_on([longest, longest, longest, longest])
  expect ledger.unrecovered() fails TotalTooLarge {}

  ledger.accept(1, "worth it")
  expect ledger.unrecovered() fails TotalTooLarge {}
  expect ledger.healthy_time("parse") == 1000
}

test "each refusal of an acceptance says which it is, and changes nothing" {
  (number, reason, problem) = each(
    (0, "worth it", AcceptProblem.unknown_number),
    (4, "", AcceptProblem.unknown_number),
    (Int.min_value(), "worth it", AcceptProblem.unknown_number),
    (1, "worth it", AcceptProblem.closed),
    (2, "", AcceptProblem.closed),
    (3, "", AcceptProblem.blank_reason),
    (3, " \t\r\n\u{a0}\u{3000}", AcceptProblem.blank_reason),
  )
  var ledger = after_regression([1000, 1200, 1000, 1200])
  was = copy ledger
  expect ledger.accept(number, reason) fails NotAccepted(e) and e == NotAccepted { number, problem }
  expect ledger.entries() == was.entries()
  expect ledger.benchmarks_by_name() == was.benchmarks_by_name()
}

// This and the next four are known limits.
test "accepting a large loss can leave a small one within the noise, and so clear it" {
  var ledger = after([1000, 1060, 1060, 1060, 9000, 9000, 9000])
  ledger.accept(2, "worth it")
  ledger.carry_on([9000, 9000, 9000])
  expect ledger.summary() == "cleared 0, accepted 0"
}

test "accepting a spike can clear a regression that nobody fixed" {
  var ledger = after([1000, 1200, 1200, 1200, 9000])
  ledger.accept(2, "worth it")
  expect ledger.baseline("parse") == 9000 and ledger.healthy_time("parse") == 8800
  expect ledger.unrecovered() == 200

  ledger.carry_on([1200, 1200, 1200])
  expect ledger.summary() == "cleared 0, accepted 0"
  expect ledger.baseline("parse") == 1200 and ledger.unrecovered() == 0
}

test "a speedup that's credited to nothing can leave a loss in the total twice" {
  var ledger = after([1000, 1200, 1200, 1200, 1500, 1500, 1500, 1100, 1100, 1100])
  expect ledger.summary() == "confirmed 200, confirmed 300" and ledger.unrecovered() == 500
  expect ledger.baseline("parse") == 1100 and ledger.healthy_time("parse") == 1000

  ledger.carry_on([1500, 1500, 1500])
  expect ledger.summary() == "confirmed 200, confirmed 300, confirmed 400"
  expect ledger.entries()[2].loss == 400 and ledger.unrecovered() == 900
}

test "one lucky night can fix a small regression that's still there" {
  var ledger = after([1000, 1060, 1060, 1060, 1020])
  ledger.carry_on(List.filled(10, Time(1060)))
  expect ledger.summary() == "fixed 0"
  expect ledger.baseline("parse") == 1020 and ledger.unrecovered() == 0
}

test "what one lucky night leaves behind" {
  expect after_regression([1400, 1500, 1500, 1500, 1000]).summary()
    == "confirmed 400, confirmed 100"
  expect after_regression([1400, 1500, 1500, 1500, 1000, 1000, 1000]).summary()
    == "cleared 0, cleared 0"
  expect after_regression([950, 1000, 1000, 1000]).summary() == "recurred 50, dismissed 0"
}

test "the open regressions and their unrecovered loss" {
  expect Ledger.new().unrecovered() == 0

  // In order: dismissed, partly recovered, and fixed.
  var ledger = after([1000, 1100, 1000, 1500, 1500, 1500, 1300, 2000, 2000, 2000, 1300])
  ledger.record(night(0), "render", 10)
  ledger.record(night(1), "render", 12.5)
  expect ledger.open_regressions().map(entry => entry.number) == [2, 4]
  expect ledger.unrecovered() == 302.5
}

test "a total that's too large is refused" {
  var ledger = Ledger.new()
  for benchmark in ["parse", "render"] {
    ledger.record(night(0), benchmark, 1)
    ledger.record(night(1), benchmark, Nanoseconds.units(Int.max_value()))
  }

  expect ledger.unrecovered() fails TotalTooLarge {}
}

// Like `after`, and then the benchmark is renamed from `parse` to `parse_json`.
fn renamed_after(times: [Time]) -> Ledger {
  var ledger = after(times)
  ledger.rename("parse", "parse_json")
  ledger
}

test "a renamed benchmark's regressions, open or closed, change only their benchmark's name" {
  times: List<Time> = [1000, 1100, 1000, 1500, 1500, 1500, 1300, 2000, 2000, 2000, 1300, 1600]
  was = after(times)
  ledger = renamed_after(times)
  expect ledger.summary() == "dismissed 0, confirmed 300, fixed 0, detected 300"
  expect ledger.entries() == was.entries().map(entry => Entry { ..entry, benchmark: "parse_json" })
  for name in ["parse", "parse_json"] {
    expect ledger.baseline(name) == 1300 and ledger.healthy_time(name) == 1000
  }
}

test "a renamed benchmark's healthy nights and fast nights carry on" {
  var ledger = renamed_after([1000, 1500, 1500, 1500, 900, 900])
  ledger.carry_on([900], "parse_json")
  expect ledger.last_line(1) == Event { night: night(6), change: :cleared, remaining: 0 }
  expect ledger.baseline("parse_json") == 900
}

test "a regression that was fixed under one name recurs under the next" {
  var ledger = renamed_after([1000, 1500, 1500, 1500, 1000])
  ledger.carry_on([1200, 1200, 1200], "parse_json")
  expect ledger.summary() == "recurred 200, dismissed 0" and ledger.entries()[0].loss == 200
  expect ledger.last_line(2).recurrence_of == 1
}

test "a night can't be recorded once under each name" {
  (first, second) = each(("parse", "parse_json"), ("parse_json", "parse"))
  var ledger = renamed_after([1000])
  ledger.record(night(1), first, 1500)
  expect ledger.record(night(1), second, 1500) fails OutOfOrder(e) and e.benchmark == second
  expect ledger.entries().map(entry => "{entry.benchmark} {entry.history.size}") == ["parse_json 1"]
}

fn expect_unchanged(ledger: Ledger, was: Ledger) {
  expect ledger.entries() == was.entries() and ledger.earlier_names == was.earlier_names
  expect ledger.benchmarks_by_name() == was.benchmarks_by_name()
}

test "a benchmark may go back to an earlier name, or be given the one that it has" {
  var ledger = renamed_after([1000, 1500])
  was = copy ledger
  ledger.rename(each("parse", "parse_json"), each("parse_json", " parse_json\t"))
  expect_unchanged(ledger, was)

  ledger.rename(each("parse", "parse_json"), "parse")
  expect ledger.entries()[0].benchmark == "parse" and ledger.baseline("parse_json") == 1000
}

test "a new name is trimmed just as a result file's is" {
  var ledger = after([1000, 1500])
  ledger.rename("parse", " \t\u{a0}parse json\r\n")
  expect ledger.entries()[0].benchmark == "\u{a0}parse json"
}

test "each refusal of a rename says which it is, and changes nothing" {
  (benchmark, new_name, problem) = each(
    ("nothing", "something", RenameProblem.unknown_benchmark),
    ("nothing", "", RenameProblem.unknown_benchmark),
    ("nothing", "render", RenameProblem.unknown_benchmark),
    (" render", "draw", RenameProblem.unknown_benchmark),
    ("parse", "", RenameProblem.blank_name),
    ("render", " \t\r\n\u{a0}\u{3000}", RenameProblem.blank_name),
    ("parse", "render", RenameProblem.name_taken),
    ("render", " parse_json ", RenameProblem.name_taken),
    ("render", "parse", RenameProblem.name_taken),
  )
  var ledger = renamed_after([1000, 1500])
  ledger.record(night(0), "render", 50)
  was = copy ledger
  expect ledger.rename(benchmark, new_name) fails NotRenamed(e)
    and e == NotRenamed { benchmark, new_name, problem }
  expect_unchanged(ledger, was)
}
