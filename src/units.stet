// A period or a `vests` has one member, whose name is its unit. If there's a second, the JSON
// reader blames the first, so this module says what is really wrong.
import json
import ./terms { Reason }

// The unit that a field takes if it isn't in months.
type Unit = days | percent

fn unit_of(field: Str) -> Unit? {
  if field == "vests" { return :percent }
  if field is "after_sale" | "before_sale" or Reason.from_name(field) is not none { return :days }
  none
}

// Returns a better error, if the reader stopped inside such a field and it has a second member.
pub fn second_unit(source: [u8], error: json.Error) -> json.Error? {
  steps = error.path.split('.').list()
  at = try steps.find_where(step => unit_of(step) is not none)
  unit = try unit_of(steps[at])
  blamed = try steps.get(at + 1)

  options = json.Options { allow_duplicates: true, keep_deeper_raw: true }
  doc = json.parse_with(source, options) catch _ { return none }
  field = try follow(doc.root(), steps[..at + 1])
  if field.get(unit.name) is not none and field.get("months") is not none {
    return field.error("takes {unit} or months, not both")
  }

  members = try field.as_object()
  if members.count() == 1 or (blamed != unit.name and blamed != "months") { return none }
  field.error("takes {unit} or months, and nothing more")
}

// Each step is a member's name, which may have an index, as in "grants[0]".
fn follow(root: json.Node, steps: [Str]) -> json.Node? {
  var node = root
  for step in steps {
    (name, index) = step.cut('[')
    node = node.at(name)
    if index is some(digits) { node = node.item(try digits.trim_suffix("]").to_int()) }
  }

  node
}
