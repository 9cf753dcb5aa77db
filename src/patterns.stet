// Decides, step by step, whether a group has the history for a growth pattern of its own.
part proofs/patterns

import time { Date }
import ./growth { Step }
import ./losses { Loss }
import ./method
import ./triangles { Row, Triangle, are_rows_of }
import ./views { View }

// earlier loss years with a positive total, for a group to use any step of its own
const min_years = 3

// paid claims behind a step, for a group to use that one, or the portfolio's pattern to go on to it
const min_claims = 30

// A step, and how many claims had been paid on in the column that it starts from.
pub data Evidence { step: Step, paid_claims: Int }

// Whether this is what these claims show of the step from `elapsed`.
pub spec fn Evidence.is_from(self, losses: [Loss], as_of: Date, elapsed: Int) -> Bool {
  @step.ratio() == method.ratio(losses, as_of, elapsed)
    and @paid_claims == method.paid_claims(losses, as_of, elapsed)
}

pub fn Evidence.measure(view: View, triangle: Triangle, elapsed: Size) -> Evidence {
  proved require are_rows_of(triangle.rows, view.losses, view.as_of)
  claim result.is_from(view.losses, view.as_of, elapsed) by {
    growth.rows_agree_with_claims(triangle.rows, view.losses, view.as_of, elapsed)
  }

  paid_claims = view.losses.count(loss => {
    year = loss.year() + elapsed
    year < view.as_of.year and loss.entries.any(entry => {
      entry.kind == :payment
        and entry.amount > 0
        and triangles.is_by_anniversary(entry.date, view.as_of, year)
    })
  })

  Evidence { step: Step.measure(triangle, elapsed), paid_claims }
}

// What a group's own past shows, for as many steps as the portfolio has.
pub data History { paid_years: Int, evidence: List<Evidence> }

pub fn History.of(view: View, triangle: Triangle, step_count: Size) -> History {
  proved require are_rows_of(triangle.rows, view.losses, view.as_of)
  claim result.evidence.size == step_count
  claim every elapsed, evidence in result.evidence {
    evidence.is_from(view.losses, view.as_of, elapsed)
  }

  claim result.paid_years == method.paid_years(view.losses, view.as_of) by {
    paid_years_agree(triangle.rows, view)
  }

  History {
    paid_years: triangle.rows.count(row => row.loss_year < view.as_of.year and row.latest() > 0),
    evidence: List.filled_by(step_count, elapsed => Evidence.measure(view, triangle, elapsed)),
  }
}

// The steps of the whole portfolio. Every group's pattern has this many, and may borrow any of
// them.
pub type Portfolio { pub readonly evidence: List<Evidence> }
  claim @evidence.size >= 1

  // Once a step has 30 paid claims behind it, no later one rests on fewer.
  claim every later in 0..@evidence.size {
    every earlier in 0..later {
      if @evidence[earlier].paid_claims >= 30 { @evidence[later].paid_claims >= 30 }
    }
  }

// Ends the steps where the claims behind them become too few, or one old claim's late payment would
// multiply every year. Thin steps at the start stay, or young years would look finished.
pub fn Portfolio.of(measured: [Evidence]) -> Portfolio {
  require measured.size >= 1

  // No step is altered, and the pattern only ends early where the claims fall below 30.
  spec kept = result.evidence.size
  claim kept <= measured.size and result.evidence == measured[..kept]
  claim if kept < measured.size {
    measured[kept - 1].paid_claims >= 30 and measured[kept].paid_claims < 30
  }

  for elapsed in 1..measured.size {
    had_enough = measured[elapsed - 1].paid_claims >= min_claims
    if had_enough and measured[elapsed].paid_claims < min_claims {
      return Portfolio { evidence: measured[..elapsed] }
    }
  }

  Portfolio { evidence: measured }
}

pub type Label = own | partly_borrowed | borrowed

// The step that a group uses, and whose it is.
pub data Choice { evidence: Evidence, is_borrowed: Bool }

pub type Pattern { pub readonly choices: List<Choice>, pub readonly label: Label }
  // The label tells the truth about the steps.
  claim (@label == :own) == @choices.all(choice => not choice.is_borrowed)
  claim if @label == :borrowed { @choices.all(choice => choice.is_borrowed) }

// A young group may know its early steps well, and still have to borrow the later ones.
pub fn Pattern.choose(group: History, portfolio: Portfolio) -> Pattern {
  require group.evidence.size == portfolio.evidence.size
  claim result.choices.size == portfolio.evidence.size

  // A step is the group's own just if it has enough history. Otherwise it's the portfolio's.
  claim every elapsed, choice in result.choices {
    own = group.evidence[elapsed]
    if group.paid_years >= 3 and own.paid_claims >= 30 and own.step.from > 0 and own.step.to > 0 {
      not choice.is_borrowed and choice.evidence == own
    } else {
      choice.is_borrowed and choice.evidence == portfolio.evidence[elapsed]
    }
  }

  claim (result.label == :borrowed) == result.choices.all(choice => choice.is_borrowed)

  // A group is never left without a step that the portfolio could have lent it.
  claim every elapsed, choice in result.choices {
    if portfolio.evidence[elapsed].step.is_measurable() { choice.evidence.step.is_measurable() }
  }

  // Once the portfolio has had 30 paid claims behind a step, no group uses a step with fewer.
  claim every elapsed, choice in result.choices {
    every earlier in 0..=elapsed {
      if portfolio.evidence[earlier].paid_claims >= 30 { choice.evidence.paid_claims >= 30 }
    }
  }

  choices = List.filled_by(portfolio.evidence.size, elapsed => {
    own = group.evidence[elapsed]
    if group.paid_years >= min_years
        and own.paid_claims >= min_claims
        and own.step.is_measurable() {
      Choice { evidence: own, is_borrowed: false }
    } else {
      Choice { evidence: portfolio.evidence[elapsed], is_borrowed: true }
    }
  })

  Pattern { choices, label: label_of(choices) }
}

fn label_of(choices: [Choice]) -> Label {
  if choices.all(choice => not choice.is_borrowed) { return :own }
  if choices.all(choice => choice.is_borrowed) { :borrowed } else { :partly_borrowed }
}

// The steps that a loss year still has to take, once `elapsed` years have passed.
pub fn Pattern.steps_after(self, elapsed: Size) -> List<Step> {
  claim result.size == max(@choices.size - elapsed, 0)
  claim every ahead, step in result { step == @choices[elapsed + ahead].evidence.step }

  if elapsed >= @choices.size { return [] }
  @choices[elapsed..].map(choice => choice.evidence.step)
}
