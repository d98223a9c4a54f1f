// The job that takes stored records toward the new form.
part of plans

// The job to run over the stored records. It converts one during backfill, and strips its old form
// during remove_old. Returns the record to store in its place, or none if there's nothing to do.
pub fn Plan.migrate(self, phase: Phase, stored: Record) -> Record? fails RecordError {
  // It never changes what code in this phase reads.
  claim if succeeds and result is some(migrated) {
    every name: Text {
      @has_field(phase.reads.other(), name) or migrated.get(name) == stored.get(name)
    }
  }

  claim if succeeds and phase == :backfill { @is_backfilled(stored, result else stored) }
  claim if succeeds and phase == :backfill and result is some(migrated) {
    every change in @changes {
      change.forms_agree(stored) or change.is_rebuildable(migrated)
    }
  }

  claim if succeeds and phase == :remove_old {
    @is_converted(phase, stored) and not @has_form(:old_form, result else stored)
  }

  claim if phase != :backfill and phase != :remove_old { succeeds and result is none }

  // It refuses a record only where it has to, and skips just those that are done.
  claim if phase == :backfill {
    if @has_only_copy(:new_form, stored) {
      fails :only_in_new_form(names) and @only_copy(:new_form, stored) == names
    } else if @has_bad_values(stored) {
      fails :unconvertible(_)
    } else {
      succeeds and (result is none) == @is_converted(phase, stored)
    }
  }

  claim if phase == :remove_old and @is_converted(phase, stored) {
    succeeds and (result is none) == not @has_form(:old_form, stored)
  }

  if phase == :backfill { return @backfill(stored) }
  if phase == :remove_old and @has_form(:old_form, stored) { return @read(phase, stored) }
  none
}

fn Plan.backfill(self, stored: Record) -> Record? fails RecordError {
  claim if succeeds and result is some(migrated) {
    every name: Text {
      @has_field(:new_form, name) or migrated.get(name) == stored.get(name)
    }
  }

  claim if succeeds { @is_backfilled(stored, result else stored) }
  claim if succeeds and result is some(migrated) {
    every change in @changes {
      change.forms_agree(stored) or change.is_rebuildable(migrated)
    }
  }

  claim if @has_only_copy(:new_form, stored) {
    fails :only_in_new_form(names) and @only_copy(:new_form, stored) == names
  } else if @has_bad_values(stored) {
    fails :unconvertible(_)
  } else {
    succeeds and (result is none) == @is_converted(:backfill, stored)
  }

  if @forms_agree(stored) { return none }
  @refuse_only_copy(:new_form, stored)

  record = @in_form(:old_form, stored)
  prove every change in @changes {
    values_of(record, change.old_fields) == values_of(stored, change.old_fields)
  } by {
    same_values(record, stored, change.old_fields)
  }

  @in_both_forms(:old_form, record, replacing: stored)
}

// Every change's forms agree afterward, and a new form that was right, or that had no old form to
// be worked out from, is as it was.
pub spec fn Plan.is_backfilled(self, before: Record, after: Record) -> Bool {
  every change in @changes {
    change.forms_agree(after)
      and if change.forms_agree(before) or change.has_only(:new_form, before) {
        values_of(after, change.new_fields) == values_of(before, change.new_fields)
      }
  }
}
