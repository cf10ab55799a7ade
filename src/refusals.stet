// The reasons why a grant or an event can't be accepted.

pub type Refusal = tranches_dont_add_up

Refusal is Shown {
  fn text(self) -> Text {
    match self {
      :tranches_dont_add_up => "the tranches don't add up to the grant's shares"
    }
  }
}
