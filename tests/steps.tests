import expand_contract { Phase }
import ./helpers { drop_fax, plan_of, rename_mail, split_name }

test "the steps list every phase, and mark one" {
  (change, marked) =
    each((rename_mail(), Phase.stop_old_writes), (split_name(), Phase.switch_reads))
  steps = plan_of([change]).steps()
  expect steps.map(step => step.phase) == Phase.all
  expect steps.filter(step => step.is_point_of_no_return).map(step => step.phase) == [marked]
}

test "a form with no fields says so" {
  expect "{plan_of([drop_fax()])}".contains("Make room for the new form (no fields)")
}
