// The names that some spec functions used to have. An importer's claims may still use them, but
// nothing in this package does.
part of plans

pub spec fn Plan.is_ready(self, phase: Phase, stored: Record) -> Bool {
  @is_converted(phase, stored)
}

pub spec fn Plan.has_orphaned_values(self, form: Form, stored: Record) -> Bool {
  @has_only_copy(form, stored)
}
