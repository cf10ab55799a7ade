// The reasons why a grant or an event can't be accepted.
import json
import time { Date }
import ./names { NameKind }
import ./terms { Shares }

pub type Refusal =
  | id_taken
  | looks_the_same(kind: NameKind, name: Text, other_grant: Size)
  | tranches_dont_add_up
  | granted_after_death(died: Date)
  | unknown_grant
  | unknown_employee
  | unknown_milestone
  | already_on_leave
  | endless_leave_before_job(first_day: Date)
  | already_left
  | left_before_grant
  | not_exercisable(exercisable: Shares)
  | window_closed(last_day: Date)
  | decided_before_grant(granted: Date)
  | decided_after_expiry(expires: Date)
  | accelerated_after_leaving(last_day: Date)
  | accelerated_after_cancelling(cancelled: Date)
  | already_accelerated
  | extended_before_leaving
  | extension_ends_before_its_date

Refusal is Shown {
  fn text(self) -> Text {
    match self {
      :id_taken => "an earlier grant has the same id"
      :looks_the_same(kind, name, other_grant) =>
        "the {kind.name} {json.quote(name)} and one in grants[{other_grant}] look the same, "
          + "but are written differently"
      :tranches_dont_add_up => "the tranches don't add up to the grant's shares"
      :granted_after_death(died) => "the grant is dated after its employee's death on {died}"
      :unknown_grant => "no grant has that id"
      :unknown_employee => "that employee has no grant by that date"
      :unknown_milestone => "no grant has a condition with that milestone"
      :already_on_leave => "the leave begins before an earlier one has ended"
      :endless_leave_before_job(first_day) =>
        "the leave has no end, and is dated before its job's first day, {first_day}: "
          + "add `through`, or date the leave from that day"
      :already_left => "that employee had already left"
      :left_before_grant =>
        "the employee left after the vesting start, but before the grant was made"
      :not_exercisable(exercisable) =>
        "only {exercisable.with_noun("share", "shares")} can be exercised on that date"
      :window_closed(last_day) => "the last day to exercise was {last_day}"
      :decided_before_grant(granted) => "the grant wasn't made until {granted}"
      :decided_after_expiry(expires) => "the grant's last day was {expires}"
      :accelerated_after_leaving(last_day) =>
        "the employee had left: date the acceleration on the last day of service, {last_day}"
      :accelerated_after_cancelling(cancelled) => "the grant was cancelled on {cancelled}"
      :already_accelerated => "the grant has another acceleration on that date"
      :extended_before_leaving =>
        "the employee hadn't left by that date, so there's no window to extend"
      :extension_ends_before_its_date => "the extension's `through` is before its date"
    }
  }
}

// An index into one of the ledger's two lists.
pub type Place = grant(Size) | event(Size)

pub data Refused { place: Place, grant: Text? = none, reason: Refusal }

Refused is Shown {
  fn text(self) -> Text {
    var place = match @place {
      :grant(index) => "grants[{index}]"
      :event(index) => "events[{index}]"
    }

    if @grant is some(id) { place.add(", grant {json.quote(id)}") }
    "{place}: {@reason}"
  }
}
