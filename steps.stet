// The plan in words, for whoever carries it out.
part of plans

pub data Step { phase: Phase, instruction: Text, is_point_of_no_return: Bool }

// One step for each phase, in order.
pub fn Plan.steps(self) -> List<Step> {
  claim result.size == Phase.all.size
  claim every at, step in result {
    Int(step.phase) == at and step.is_point_of_no_return == (step.phase == @point_of_no_return())
  }

  Phase.all.map(phase => Step {
    phase,
    instruction: @instruction(phase),
    is_point_of_no_return: phase == @point_of_no_return(),
  })
}

pub data RollbackStep { phase: Phase, instruction: Text }

// One step for each phase, from this one down to original. Each says what to do in its phase,
// before asking the gate to go back from it.
pub fn Plan.rollback_steps(self, from: Phase) -> List<RollbackStep> {
  claim result.size == Int(from) + 1
  claim every at, step in result { Int(step.phase) == Int(from) - at }

  Phase.all[..Int(from) + 1].reversed()
    .map(phase => RollbackStep { phase, instruction: @rollback_instruction(phase) })
}

pub Plan is Shown {
  fn text(self) -> Text {
    var lines = List<Text>()
    for step in @steps() {
      if step.is_point_of_no_return { lines.push("--- From here on, going back loses data. ---") }
      lines.push("{step.phase.name}: {step.instruction}")
    }

    lines.join("\n")
  }
}

const same_schema = "The schema needs no change."

fn Plan.instruction(self, phase: Phase) -> Text {
  old_form = in_words("old", @old_fields)
  new_form = in_words("new", @new_fields)
  match phase {
    :original => "Read and write the {old_form else "records as they are today"}."
    :add_new => {
      schema = new_form.map(form => "Make room for the {form}, with no defaults.") else same_schema
      "{schema} Correct any records that can't be converted."
    }
    :write_both => "Write both forms, and keep reading the old one."
    :backfill => "Migrate every stored record, until none is unconverted."
    :switch_reads => "Read the new form, and keep writing both."
    :stop_old_writes => "Write only the new form."
    :remove_old => "Migrate every stored record, until none has old fields."
    :finished => old_form.map(form => "Drop the {form} from the schema.") else same_schema
  }
}

fn Plan.rollback_instruction(self, phase: Phase) -> Text {
  old_form = in_words("old", @old_fields)
  new_form = in_words("new", @new_fields)
  match phase {
    :finished =>
      old_form.map(form => "Put the {form} back in the schema, with no values.") else same_schema
    :remove_old => "Stop the migration job."
    :stop_old_writes => "Count the records, and correct any that can't be restored."
    :switch_reads => "Run the rollback job, and count, until every record is restored."
    :backfill => "Read the old form again, and keep writing both."
    :write_both => "Count the records. If any would lose data, accept that or stay here."
    :add_new => "Run the rollback job, and count, until no record has new fields."
    :original => new_form.map(form => "Once every copy is here, drop the {form} from the schema.")
      else same_schema
  }
}

// An empty form has no words, so each step that names a form has to say what to do without it.
fn in_words(age: Str, fields: Set<Text>) -> Text? {
  if fields.is_empty() { none } else { "{age} form ({fields.keys().join(", ")})" }
}
