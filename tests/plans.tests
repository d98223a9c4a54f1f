import expand_contract { Change, Form }
import ./helpers { as_it_is, as_they_are, plan_of }

test "a plan knows which form each field belongs to" {
  plan = plan_of([Change.rename("mail", "email")])
  expect plan.has_field(:old_form, "mail") and not plan.has_field(:new_form, "mail")
  expect plan.has_field(:new_form, "email") and not plan.has_field(:old_form, "email")
  expect not plan.has_field(each(Form.all), "id")
}

test "a plan has to change something" { expect plan_of([]) fails :no_changes }

test "a misspelled old field is refused" {
  expect plan_of([Change.rename("mial", "email")]) fails :unknown_field("mial")
}

test "a new field can't take a name that's in use" {
  expect plan_of([Change.rename("mail", "id")]) fails :field_exists("id")
  expect plan_of([Change.rename("mail", "mail")]) fails :field_exists("mail")
  expect plan_of([Change.drop("fax"), Change.rename("mail", "fax")]) fails :field_exists("fax")
}

test "no field is changed twice" {
  rename = Change.rename("mail", "email")
  expect plan_of([rename, Change.drop("mail")]) fails :field_changed_twice("mail")
  expect plan_of([rename, Change.add("email")]) fails :field_changed_twice("email")
  expect plan_of([rename, Change.rename("email", "to")]) fails :field_changed_twice("email")
  expect plan_of([Change.split("name", ["x", "x"], " ")]) fails :field_changed_twice("x")
}

test "going back is safe until old writes stop, if the old form can hold everything" {
  change = each(
    Change.rename("mail", "email"),
    Change.merge(["name", "mail"], "contact", " "),
    Change.drop("fax"),
    Change.split("name", ["title"], " "),
  )

  expect plan_of([change]).point_of_no_return() == :stop_old_writes
}

test "one change that isn't reversible brings the point of no return forward" {
  change = each(Change.split("name", ["first", "last"], " "), Change.add("tier"))
  expect plan_of([Change.drop("fax"), change]).point_of_no_return() == :switch_reads
}

test "a caller's own conversion isn't taken to be reversible unless it says so" {
  silent = each(
    Change.convert("mail", "email", as_it_is, as_it_is),
    Change.custom(["mail"], ["email"], as_they_are, as_they_are),
  )

  expect plan_of([silent]).point_of_no_return() == :switch_reads

  reversible = each(
    Change.convert("mail", "email", as_it_is, as_it_is, is_reversible: true),
    Change.custom(["mail"], ["email"], as_they_are, as_they_are, is_reversible: true),
  )

  expect plan_of([reversible]).point_of_no_return() == :stop_old_writes
}
