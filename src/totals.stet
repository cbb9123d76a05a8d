// Counts what an update did, and words the lines that it prints.
import ./changes { Action }
import ./revision { Basis }
import ./update { Update }

pub type Totals {
  by_action: List<Int>,
  moved_up: Int = 0,
  settled: Int = 0,
  used_rows: Set<Size> = Set(),
}

pub fn Totals.new() -> Totals { Totals { by_action: List.filled(Action.all.size, 0) } }

pub fn Totals.add_tag(edit self, action: Action, basis: Basis) {
  @by_action[Int(action)] += 1
  match basis {
    :vocabulary => {}
    :moved_up => @moved_up += 1
    :deferred(row) => @used_rows.add(row)
    :settled(row) => {
      @used_rows.add(row)
      @settled += 1
    }
  }
}

pub fn Totals.summary(self, plan: Update) -> Text {
  objects = plan.records.size.with_noun("object", "objects")
  counts = Action.all.map(action => "{@by_action[Int(action)].with_commas()} {action.name}")
  var text = "{objects}, {tags_text(@by_action.sum())}: {counts.join(", ")}\n"
  text.add("{plan.queue.size.with_noun("item", "items")} for the curator\n")
  if plan.may_broaden { text.add("{tags_text(@moved_up)} moved up\n") }
  text
}

// Says how many tags the curator settled, and which rows governed none.
pub fn Totals.sheet_summary(self, plan: Update) -> Text {
  var text = "{tags_text(@settled)} settled by the curator\n"
  for _, ruling in plan.rulings.by_scope {
    if not @used_rows.has(ruling.row) { text.add("row {ruling.row} wasn't used\n") }
  }

  text
}

fn tags_text(count: Int) -> Text { count.with_noun("tag", "tags") }
