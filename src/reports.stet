// The three CSV files and the totals that tell the curator about an update.
import csv
import ./changes { action_of, detail_of, tag_text }
import ./problems { Problem }
import ./records { object_name }
import ./rising { add_position }
import ./sheet { AlikeTags, Likeness, likeness }
import ./totals { Totals }
import ./update { Update }
import ./vocabulary { Vocabulary }

pub data Reports {
  queue_csv: Text,
  changes_csv: Text,    // Every tag that was changed, removed or queued.
  decisions_csv: Text,  // The tags that are still queued, except foreign ones.
  summary: Text,
  sheet_summary: Text,  // This follows the summary if the curator handed back a sheet.
}

// Excel needs this mark to read a file as UTF-8.
const byte_order_mark = "\u{feff}"

pub fn Reports.new(vocabulary: Vocabulary, plan: Update) -> Reports {
  var item_numbers = Map<Problem, Int>()
  for at, item in plan.queue { item_numbers[item.problem] = at + 1 }

  var counted = Totals(), sets = Map<Likeness, AlikeTags>()
  var changed = csv.Writer.for_people(',', [:words, :words])
  changed.write_row(["object", "tag", "action", "detail"])
  for object, record in plan.records {
    name = object_name(plan.records, object)
    for position, tag in record.tags {
      revision = plan.revisions_by_object[object][position]
      action = action_of(vocabulary, tag, revision)
      counted.add_tag(action, revision.basis)
      if action == :unchanged { continue }

      detail = detail_of(vocabulary, item_numbers, revision)
      changed.write_row([name, tag_text(tag), action.name, detail])
      if revision.fate is :queue(problem) and problem is not :other_scheme(_) {
        item = item_numbers[problem]
        edit set = sets.get_or_insert_by(likeness(tag), () => AlikeTags { item, first: tag })
        add_position(edit set.objects, object)
      }
    }
  }

  queued = sets.values().sorted_by(set => set.item)
  Reports {
    queue_csv: byte_order_mark + queue_csv(vocabulary, plan),
    changes_csv: byte_order_mark + changed.take_text(),
    decisions_csv: byte_order_mark + sheet.write(queued, plan.records),
    summary: counted.summary(plan),
    sheet_summary: counted.sheet_summary(plan),
  }
}

fn queue_csv(vocabulary: Vocabulary, plan: Update) -> Text {
  var out = csv.Writer.for_people(',', [:general, :general, :general, :general, :words])
  out.write_row(["item", "objects", "problem", "description", "first objects"])
  for at, item in plan.queue {
    examples = item.tally.first.map(object => object_name(plan.records, object))
    out.write_row([
      "{at + 1}",
      "{item.tally.count}",
      item.problem.heading(),
      item.problem.description(vocabulary),
      examples.join("; "),
    ])
  }

  out.take_text()
}
