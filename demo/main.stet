// Takes a small table of users through a plan that splits one field and renames another.
import expand_contract { Change, Phase, Plan, Record, Value }

fn user(name: Str, mail: Str) -> Record {
  Map.of_pairs([("name", :text(name)), ("mail", :text(mail))])
}

fn value_in_words(value: Value) -> Text {
  match value {
    :text(text) => text
    :int(number) => "{number}"
    :bool(flag) => "{flag}"
    :other(bytes) => bytes.size.with_noun("byte", "bytes")
  }
}

fn in_words(record: Record) -> Text {
  record.map((name, value) => "{name}={value_in_words(value)}").join(" ")
}

// In a real store, each record has to be read and replaced in one transaction.
fn migrate_all(plan: Plan, phase: Phase, edit users: List<Record>) {
  for edit stored in users {
    if plan.migrate(phase, stored) is some(migrated) { stored = migrated }
  }
}

fn main() {
  plan = Plan.new(
    ["name", "mail"],
    [
      Change.split("name", into: ["first", "last"], separator: " "),
      Change.rename("mail", to: "email"),
    ],
  )

  Console.print("{plan}\n")

  var users: List<Record> = [user("Ada King", "ada@example.org"), user("Cher", "cher@example.org")]
  var phase = Phase.original
  while phase != :finished {
    match phase.check_advance(running: [phase], counts: plan.count(phase, users)) {
      :advance(next) => {
        phase = next

        // The service goes on working in every phase. Here it loads a user, and saves her again.
        ada = plan.read(phase, users[0])
        users[0] = plan.write(phase, ada, replacing: users[0])
        Console.print("{phase.name}: Ada is stored as {users[0].keys().join(", ")}")
      }
      :wait(reason) => {
        Console.print("  waiting: {reason}")
        migrate_all(plan, phase, edit users)
      }
    }
  }

  Console.print("")
  for stored in users { Console.print(in_words(stored)) }
}
