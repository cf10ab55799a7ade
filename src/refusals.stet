// The reasons why a grant or an event can't be accepted.
import time { Date }
import ./terms { Shares }

pub type Refusal =
  | tranches_dont_add_up
  | not_exercisable(exercisable: Shares)
  | window_closed(last_day: Date)

Refusal is Shown {
  fn text(self) -> Text {
    match self {
      :tranches_dont_add_up => "the tranches don't add up to the grant's shares"
      :not_exercisable(exercisable) =>
        "only {exercisable.with_noun("share", "shares")} can be exercised on that date"
      :window_closed(last_day) => "the last day to exercise was {last_day}"
    }
  }
}
