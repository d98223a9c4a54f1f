// Why a call on a record was refused.
part of plans

// The cases name fields and never hold their values, so they're safe to log.
pub type RecordError =
  | unexpected_field(Text)
  | unconvertible(List<Text>)
  | unconverted(List<Text>)
  | only_in_new_form(List<Text>)
  | would_lose_data(List<Text>)
  | only_in_old_form(List<Text>)

pub RecordError is Shown {
  fn text(self) -> Text {
    match self {
      :unexpected_field(name) => "code in this phase doesn't use the field {name}"
      :unconvertible(names) => "{names.join(", ")} can't be written in both forms"
      :unconverted(names) => "the old and new forms disagree in {names.join(", ")}"
      :only_in_new_form(names) => "converting would erase the only copy of {names.join(", ")}"
      :would_lose_data(names) => "going back would lose what's in {names.join(", ")}"
      :only_in_old_form(names) => "repairing would erase the only copy of {names.join(", ")}"
    }
  }
}
