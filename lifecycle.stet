// The life of one regression. Only this module can change one.
import time { Date }
import ./policy { Nanoseconds, Policy, Time }

// A standing regression is one that's open and known to be real.
pub table Stage | is_open: Bool | is_standing: Bool {
  detected      | true          | false
  confirmed     | true          | true
  fixed         | false         | false
  recurred      | true          | true
  dismissed     | false         | false
  cleared       | false         | false
  accepted      | false         | false
}

pub table moves_forward(from: Stage, to: Stage) -> Bool {
  :detected                            | :confirmed or :dismissed => true
  :confirmed or :recurred              | :fixed or :cleared       => true
  :detected or :confirmed or :recurred | :accepted                => true
  _                                    | _                        => false
}

pub spec fn may_become(from: Stage, to: Stage) -> Bool {
  from == to or moves_forward(from, to) or (from == :fixed and to == :recurred)
}

pub type Change =
  | detected
  | repeated
  | confirmed
  | dismissed
  | partly_recovered
  | fixed
  | recurred
  | cleared
  | accepted

// A partial recovery comes with the loss that's left.
pub type Recovery = full | partial(Nanoseconds)

// What the next result of its benchmark shows of a detected regression. A slow one comes with the
// smallest slowdown so far, and the slowdown has lasted once there have been enough of those.
pub type Verdict = noise | repeated(Time) | lasted(Time)

// One line of a regression's history, with the loss that remained after it.
pub data Event {
  night: Date,
  change: Change,
  remaining: Nanoseconds,
  // If it was dismissed as a recurrence, and not as noise, the number of the one that recurred.
  recurrence_of: Int? = none,
  // If it was accepted, why.
  reason: Text? = none,
}

pub type Regression {
  pub readonly stage: Stage,
  pub readonly before: Time,  // The baseline that it was a slowdown from.
  pub readonly loss: Time,
  pub readonly remaining: Nanoseconds,
  pub readonly history: List<Event>,
}
  claim 0 <= @remaining <= @loss
  claim @stage.is_open == (@remaining > 0)
  claim every method { may_become(old @stage, @stage) }

// True if `now` has the history of `was`, and then one line that tells what happened on `night`.
pub spec fn is_noted(was: Regression, now: Regression, night: Date, recurrence_of: Int?) -> Bool {
  change: Change = match now.stage {
    :detected => :repeated
    :confirmed => if was.stage == :confirmed { :partly_recovered } else { :confirmed }
    :recurred => if was.stage == :recurred { :partly_recovered } else { :recurred }
    :fixed => :fixed
    :dismissed => :dismissed
    :cleared | :accepted => return false  // `is_closed_with` has their lines.
  }

  now.history == was.history + [Event { night, change, remaining: now.remaining, recurrence_of }]
}

pub fn Regression.detect(night: Date, before: Time, loss: Time) -> Regression {
  claim result.stage == :detected and result.loss == loss and result.remaining == loss
  claim result.before == before
  claim result.history == [Event { night, change: :detected, remaining: loss }]

  history: List<Event> = [Event { night, change: :detected, remaining: loss }]
  Regression { stage: :detected, before, loss, remaining: loss, history }
}

// Returns a regression that was saved, or none if its parts contradict each other.
pub fn Regression.restore(
  stage: Stage,
  before: Time,
  loss: Time,
  remaining: Nanoseconds,
  history: [Event],
) -> Regression? {
  if not 0 <= remaining <= loss or stage.is_open != (remaining > 0) { return none }
  Regression { stage, before, loss, remaining, history }
}

// True if `time` is the last of the slow nights that a detected regression needs.
pub spec fn is_last_slow_night(detected: Regression, time: Time, policy: Policy) -> Bool {
  policy.is_significant(time - detected.before, detected.before)
    and detected.history.size + 1 >= policy.nights_to_confirm
}

// True if `now` is what the next result of its benchmark makes of the detected regression `was`.
pub spec fn is_follow_up(
  was: Regression,
  now: Regression,
  time: Time,
  policy: Policy,
  can_recur: Bool,
) -> Bool {
  last_stage: Stage = if can_recur { :dismissed } else { :confirmed }

  now.before == was.before
    and if policy.is_significant(time - was.before, was.before) {
      now.stage == (if is_last_slow_night(was, time, policy) { last_stage } else { :detected })
        and now.loss == min(was.loss, time - was.before)
        and (now.stage == :dismissed or now.remaining == now.loss)
    } else {
      now.stage == :dismissed and now.loss == was.loss
    }
}

// Weighs the next result of a benchmark whose regression is only detected.
pub fn Regression.verdict(self, time: Time, policy: Policy) -> Verdict {
  require @stage == :detected
  claim (result == :noise) == not policy.is_significant(time - @before, @before)
  claim (result is :lasted(_)) == is_last_slow_night(self, time, policy)
  claim if result is :repeated(loss) | :lasted(loss) { loss == min(@loss, time - @before) }

  slowdown = time - @before
  if not policy.is_significant(slowdown, @before) { return :noise }

  // Until it's confirmed, its history has one event for each slow night.
  loss = min(@loss, slowdown)
  if @history.size + 1 < policy.nights_to_confirm { :repeated(loss) } else { :lasted(loss) }
}

// Repeats, confirms or dismisses a detected regression.
pub fn Regression.follow_up(edit self, night: Date, verdict: Verdict) {
  proved require @stage == :detected
  claim (@stage == :dismissed) == (verdict == :noise)
  claim (@stage == :confirmed) == (verdict is :lasted(_))
  claim @before == old @before
  claim if verdict is :repeated(loss) | :lasted(loss) { @loss == loss and @remaining == loss }
  claim is_noted(old self, self, night, none)

  match verdict {
    :noise => {
      @stage = :dismissed
      @remaining = 0
      @note(night, :dismissed)
    }
    :repeated(loss) => {
      @loss = loss
      @remaining = loss
      @note(night, :repeated)
    }
    :lasted(loss) => {
      @stage = :confirmed
      @loss = loss
      @remaining = loss
      @note(night, :confirmed)
    }
  }
}

// Ends a detected regression whose loss has been taken over by the one with this number.
pub fn Regression.dismiss_as_recurrence(edit self, night: Date, loss: Time, number: Int) {
  proved require @stage == :detected
  claim @stage == :dismissed and @before == old @before and @loss == loss
  claim is_noted(old self, self, night, number)

  @stage = :dismissed
  @loss = loss
  @remaining = 0
  @note(night, :dismissed, recurrence_of: number)
}

// Returns how many picoseconds a speedup may be from the remaining loss, and still fix it.
spec fn tolerance_of(regression: Regression, policy: Policy) -> Int {
  of_remaining = regression.remaining.units * policy.tolerance.units
  max(of_remaining, regression.before.units * policy.noise.units) / 10_000
}

// True if a fall from `baseline` to `time` may be credited against this regression.
pub spec fn deserves_credit(
  regression: Regression,
  baseline: Time,
  time: Time,
  policy: Policy,
) -> Bool {
  speedup = baseline.units - time.units
  tolerance = tolerance_of(regression, policy)
  is_back = -tolerance <= time.units - regression.before.units <= tolerance

  regression.stage is :confirmed | :recurred
    and 0 < speedup <= regression.remaining.units + tolerance
    and (policy.is_significant(baseline - time, baseline)
      or (is_back and not falls_short(regression, speedup, policy)))
}

pub spec fn falls_short(regression: Regression, speedup: Int, policy: Policy) -> Bool {
  speedup < regression.remaining.units - tolerance_of(regression, policy)
}

// Returns what a fall from `baseline` to `time` would recover, or none if it can't be credited.
pub fn Regression.recovery(self, baseline: Time, time: Time, policy: Policy) -> Recovery? {
  claim (result is not none) == deserves_credit(self, baseline, time, policy)
  claim if result is some(recovery) {
    (recovery is :partial(_)) == falls_short(self, baseline.units - time.units, policy)
  }

  if not @stage.is_standing or time >= baseline { return none }

  speedup = baseline - time
  margin = policy.margin(@remaining, @before)
  is_match = (speedup - @remaining).abs() <= margin

  // The last of a loss may be smaller than the threshold. To tell its recovery from noise, the
  // benchmark also has to be back where it started.
  if not policy.is_significant(speedup, baseline) {
    return if is_match and (time - @before).abs() <= margin { :full } else { none }
  }

  if is_match { return :full }
  if speedup < @remaining { :partial(@remaining - speedup) } else { none }
}

// True if `speedup` is within the tolerance of what remains in `was`, and `now` is what's left.
pub spec fn is_fair_credit(was: Regression, now: Regression, speedup: Int, policy: Policy) -> Bool {
  tolerance = tolerance_of(was, policy)
  left = was.remaining.units - speedup

  speedup > 0
    and left >= -tolerance
    and now.before == was.before
    and now.loss == was.loss
    and if left <= tolerance {
      now.stage == :fixed
    } else {
      now.stage == was.stage and now.remaining.units == left
    }
}

pub fn Regression.credit(edit self, night: Date, baseline: Time, time: Time, policy: Policy) {
  proved require @recovery(baseline, time, policy) is not none
  claim is_fair_credit(old self, self, baseline.units - time.units, policy)
  claim is_noted(old self, self, night, none)

  if @recovery(baseline, time, policy) is some(:partial(left)) {
    @remaining = left
    @note(night, :partly_recovered)
  } else {
    @stage = :fixed
    @remaining = 0
    @note(night, :fixed)
  }
}

// Reopens a fixed regression, with the new slowdown as its loss.
pub fn Regression.recur(edit self, night: Date, before: Time, loss: Time) {
  proved require @stage == :fixed
  claim @stage == :recurred and @before == before and @loss == loss and @remaining == loss
  claim is_noted(old self, self, night, none)

  @stage = :recurred
  @before = before
  @loss = loss
  @remaining = loss
  @note(night, :recurred)
}

// True if `now` is `was` in this stage, with no loss remaining and one more line in its history.
pub spec fn is_closed_with(was: Regression, now: Regression, stage: Stage, line: Event) -> Bool {
  now.stage == stage
    and now.before == was.before
    and now.loss == was.loss
    and now.remaining == 0
    and now.history == was.history + [line]
}

// Closes a standing regression whose benchmark is healthy again.
pub fn Regression.clear(edit self, night: Date) {
  proved require @stage.is_standing
  claim is_closed_with(old self, self, :cleared, Event { night, change: :cleared, remaining: 0 })

  @stage = :cleared
  @remaining = 0
  @note(night, :cleared)
}

// Closes an open regression that someone has chosen to live with.
pub fn Regression.accept(edit self, night: Date, reason: Str) {
  proved require @stage.is_open
  claim is_closed_with(old self, self, :accepted, Event {
    night,
    change: :accepted,
    remaining: 0,
    reason,
  })

  @stage = :accepted
  @remaining = 0
  @note(night, :accepted, reason: reason)
}

// Adds a line to the history, with the loss that remains now.
fn Regression.note(
  edit self,
  night: Date,
  change: Change,
  recurrence_of: Int? = none,
  take reason: Text? = none,
) {
  @history.push(Event { night, change, remaining: @remaining, recurrence_of, reason })
}
