// Growth patterns: where the portfolio's ends, and which of its steps each group has to borrow.
part proofs/patterns

import time { Date }
import ./growth { Step, ratios }
import ./losses { Loss, Money }
import ./method { Ratio }
import ./triangles { Row, Triangle, are_rows_of }
import ./views { BySize, View, large_of, ordinary_of }

// earlier loss years with a positive total, for a group to use any step of its own
const min_years = 3

// paid claims behind a step, for a group to use that one, or the portfolio's pattern to go on to it
const min_claims = 30

// A step, and how many claims had been paid on in the column that it starts from.
pub data Evidence { step: Step, paid_claims: Int }

// Whether this is what these claims show of the step from `elapsed`.
pub spec fn Evidence.is_from(self, losses: [Loss], as_of: Date, elapsed: Int) -> Bool {
  @step.ratio() == method.ratio(losses, as_of, elapsed)
    and @paid_claims == method.paid_claims(losses, as_of, elapsed)
}

fn Evidence.measure(view: View, triangle: Triangle, elapsed: Size) -> Evidence {
  proved require are_rows_of(triangle.rows, view.losses, view.as_of)
  claim result.is_from(view.losses, view.as_of, elapsed) by {
    growth.rows_agree_with_claims(triangle.rows, view.losses, view.as_of, elapsed)
  }

  paid_claims = view.losses.count(loss => {
    year = loss.year() + elapsed
    year < view.as_of.year and loss.entries.any(entry => {
      entry.kind == :payment
        and entry.amount > 0
        and triangles.is_by_anniversary(entry.date, view.as_of, year)
    })
  })

  Evidence { step: Step.measure(triangle, elapsed), paid_claims }
}

// What a group's own past shows, for as many steps as the portfolio has.
data History { paid_years: Int, evidence: List<Evidence> }

fn History.of(view: View, triangle: Triangle, step_count: Size) -> History {
  proved require are_rows_of(triangle.rows, view.losses, view.as_of)
  claim result.evidence.size == step_count
  claim every elapsed, evidence in result.evidence {
    evidence.is_from(view.losses, view.as_of, elapsed)
  }

  claim result.paid_years == method.paid_years(view.losses, view.as_of) by {
    paid_years_agree(triangle.rows, view)
  }

  History {
    paid_years: triangle.rows.count(row => row.loss_year < view.as_of.year and row.latest() > 0),
    evidence: List.filled_by(step_count, elapsed => Evidence.measure(view, triangle, elapsed)),
  }
}

// The steps of the whole portfolio's ordinary losses. Every group's pattern has this many, and may
// borrow any of them.
pub type Portfolio {
  pub readonly as_of: Date,
  pub readonly large_from: Money,
  pub readonly ordinary: ProofOnly<List<Loss>>,
  pub readonly evidence: List<Evidence>,
}
  // The steps are those claims' own, and they end just where the method says.
  claim every elapsed, evidence in @evidence { evidence.is_from(@ordinary, @as_of, elapsed) }
  claim method.is_step_count(@ordinary, @as_of, @evidence.size)
  claim never_turns_thin(@evidence)

// Once a step has 30 paid claims behind it, no later one rests on fewer.
spec fn never_turns_thin(steps: [Evidence]) -> Bool {
  every later in 0..steps.size {
    every earlier in 0..later {
      if steps[earlier].paid_claims >= 30 { steps[later].paid_claims >= 30 }
    }
  }
}

pub fn Portfolio.of(whole: View, large_from: Money) -> Portfolio {
  claim result.as_of == whole.as_of and result.large_from == large_from
  claim identical(result.ordinary, ordinary_of(whole.losses, large_from))

  ordinary = whole.by_size(large_from).ordinary
  triangle = Triangle.of(ordinary)
  Portfolio {
    as_of: whole.as_of,
    large_from,
    ordinary: proof_only(ordinary.losses),
    evidence: measure_to_end(
      triangle.rows.size,
      elapsed => Evidence.measure(ordinary, triangle, elapsed),
    ),
  }
}

// The steps of a triangle with this many rows, up to where the pattern ends. There's always a first
// step, or the first year would look finished. It's inline so that the proof can see `measure`.
inline fn measure_to_end(row_count: Size, measure: pure fn(Size) -> Evidence) -> List<Evidence> {
  var steps: List<Evidence> = [measure(0)]
  for elapsed in 1..row_count - 1 {
    next = measure(elapsed)
    if ends_between(steps[elapsed - 1], next) { break }
    steps.push(next)
  }

  steps
}

// One stray old claim could leave a gap that no year could be projected across, or make a thin step
// that multiplies every year. Such steps at the start stay, or young years would look finished.
fn ends_between(last: Evidence, next: Evidence) -> Bool {
  is_gap = last.step.is_measurable() and not next.step.is_measurable()
  turns_thin = last.paid_claims >= min_claims and next.paid_claims < min_claims
  is_gap or turns_thin
}

pub type Label = own | partly_borrowed | borrowed

// The step that a group uses, and whose it is.
pub data Choice { evidence: Evidence, is_borrowed: Bool }

pub type Pattern { pub readonly choices: List<Choice>, pub readonly label: Label }
  // The label tells the truth about the steps.
  claim (@label == :own) == @choices.all(choice => not choice.is_borrowed)
  claim (@label == :borrowed) == @choices.all(choice => choice.is_borrowed)

// A young group may know its early steps well, and still have to borrow the later ones.
fn Pattern.choose(group: History, portfolio: [Evidence]) -> Pattern {
  require group.evidence.size == portfolio.size
  proved require portfolio.size >= 1 and never_turns_thin(portfolio)
  claim result.choices.size == portfolio.size

  // A step is the group's own just if it has enough history. Otherwise it's the portfolio's.
  claim every elapsed, choice in result.choices {
    own = group.evidence[elapsed]
    if group.paid_years >= 3 and own.paid_claims >= 30 and own.step.from > 0 and own.step.to > 0 {
      not choice.is_borrowed and choice.evidence == own
    } else {
      choice.is_borrowed and choice.evidence == portfolio[elapsed]
    }
  }

  // A group is never left without a step that the portfolio could have lent it.
  claim every elapsed, choice in result.choices {
    if portfolio[elapsed].step.is_measurable() { choice.evidence.step.is_measurable() }
  }

  // Once the portfolio has had 30 paid claims behind a step, no group uses a step with fewer.
  claim every elapsed, choice in result.choices {
    every earlier in 0..=elapsed {
      if portfolio[earlier].paid_claims >= 30 { choice.evidence.paid_claims >= 30 }
    }
  }

  choices = List.filled_by(portfolio.size, elapsed => {
    own = group.evidence[elapsed]
    if group.paid_years >= min_years
        and own.paid_claims >= min_claims
        and own.step.is_measurable() {
      Choice { evidence: own, is_borrowed: false }
    } else {
      Choice { evidence: portfolio[elapsed], is_borrowed: true }
    }
  })

  Pattern { choices, label: label_of(choices) }
}

fn label_of(choices: [Choice]) -> Label {
  if choices.all(choice => not choice.is_borrowed) { return :own }
  if choices.all(choice => choice.is_borrowed) { :borrowed } else { :partly_borrowed }
}

// The steps that a loss year still has to take, once `elapsed` years have passed.
fn Pattern.steps_after(self, elapsed: Size) -> List<Step> {
  claim result.size == max(@choices.size - elapsed, 0)
  claim every ahead, step in result { step == @choices[elapsed + ahead].evidence.step }

  if elapsed >= @choices.size { return [] }
  @choices[elapsed..].map(choice => choice.evidence.step)
}

// One building type's claims by size, and the pattern that its ordinary ones grow by. The
// projection and the loss ratios both start from this.
pub type Segment {
  pub readonly ordinary: View,
  pub readonly large: View,
  pub readonly pattern: Pattern,
  pub readonly portfolio: ProofOnly<List<Loss>>,  // every type's ordinary losses
}
  // The pattern is the method's: it's as long as the portfolio's, and each step is measured on the
  // claims that it should be, and says whose they are.
  claim method.is_step_count(@portfolio, @ordinary.as_of, @pattern.choices.size)
  claim every elapsed, choice in @pattern.choices {
    behind = method.behind(@ordinary.losses, @portfolio, @ordinary.as_of, elapsed)
    choice.evidence.is_from(behind, @ordinary.as_of, elapsed)
      and choice.is_borrowed != method.has_own_step(@ordinary.losses, @ordinary.as_of, elapsed)
  }

pub fn Segment.of(group: View, portfolio: Portfolio) -> Segment {
  proved require group.as_of == portfolio.as_of
  claim result.ordinary.as_of == group.as_of and identical(result.portfolio, portfolio.ordinary)
  claim identical(result.ordinary.losses, ordinary_of(group.losses, portfolio.large_from))
  claim identical(result.large.losses, large_of(group.losses, portfolio.large_from))
  claim result.pattern.choices.size == portfolio.evidence.size

  BySize { ordinary, large } = group.by_size(portfolio.large_from)
  history = History.of(ordinary, Triangle.of(ordinary), portfolio.evidence.size)
  pattern = Pattern.choose(history, portfolio.evidence)
  Segment { ordinary, large, pattern, portfolio: portfolio.ordinary }
}

// The steps that the method has a loss year take.
pub spec fn Segment.ratios_ahead(self, loss_year: Int) -> [Ratio] {
  method.steps_ahead(
    @ordinary.losses, @portfolio, @ordinary.as_of, @pattern.choices.size, loss_year,
  )
}

pub fn Segment.steps_after(self, elapsed: Size) -> List<Step> {
  claim identical(ratios(result), @ratios_ahead(@ordinary.as_of.year - elapsed))

  @pattern.steps_after(elapsed)
}
