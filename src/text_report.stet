// Writes a report as tables, for people to read.
import printf
import unicode { Align }
import ./analysis { Findings, SlotFindings }
import ./ledger { Balance }
import ./report { Report }
import ./sellouts { Estimate, Loss }

table figure(estimate: Estimate) -> Text {
  :about(units)    => "{units}"
  :at_least(units) => "{units}+"
  :unknown         => "?"
}

fn hours(length: Duration) -> Text { (length.float_seconds() / 3600.0).to_fixed(1) }

// Titles are split at commas. The columns in `numbers` are aligned right.
fn section(heading: Str, titles: Str, numbers: (Int, Int), rows: [List<Text>]) -> Text {
  if rows.is_empty() { return "\n{heading}: none\n" }
  header: List<Text> = titles.split(',').map(title => "{title}")
  alignments = List.filled_by(header.size, column => {
    if numbers.0 <= column <= numbers.1 { Align.right } else { Align.left }
  })

  "\n{heading}\n{unicode.format_table([header] + rows, alignments)}"
}

fn slot_row(product: Str, slot: SlotFindings) -> List<Text> {
  [
    product,
    slot.slot,
    "{slot.opening}",
    "{slot.delivered}",
    "{slot.sold}",
    "{slot.waste()}",
    "{slot.expired}",
    "{slot.sellouts}",
    hours(slot.loss.sold_out),
    figure(slot.loss.estimate()),
  ]
}

fn slot_table(findings: Findings) -> Text {
  var rows = findings.slots.map(slot => slot_row("(all)", slot))
  for each in findings.products {
    for slot in each.slots { rows.push(slot_row(each.product, slot)) }
  }

  titles = "Product,Slot,Opening,Delivered,Sold,Waste,Unlogged,Sellouts,Hours out,Missed"
  section("Delivery slots", titles, numbers: (2, 9), rows)
}

fn demand_table(findings: Findings) -> Text {
  var rows = List<List<Text>>()
  for each in findings.products {
    rows.push([
      each.product,
      "{each.balance.sold}",
      figure(each.loss.estimate()),
      figure(each.loss.demand(each.balance.sold)),
      hours(each.loss.sold_out),
      hours(each.unclear),
    ])
  }

  section("Demand", "Product,Sold,Missed,Demand,Hours out,Hours unclear", numbers: (1, 5), rows)
}

fn basis(loss: Loss) -> Text {
  var parts = List<Text>()
  if loss.borrowed + loss.unestimated < loss.sold_out { parts.push("own hours") }
  if loss.borrowed > 0s { parts.push("store's shape") }
  if loss.unestimated > 0s {
    parts.push("nothing comparable for {hours(loss.unestimated)} h")
  }

  parts.join(", ")
}

fn sellout_table(findings: Findings) -> Text {
  var rows = List<List<Text>>()
  for each in findings.products {
    for sellout in each.sellouts {
      rows.push([
        each.product,
        sellout.slot,
        findings.period.format("%a %F %H:%M", sellout.start),
        findings.period.format("%a %H:%M", sellout.end),
        hours(sellout.loss.sold_out),
        figure(sellout.loss.estimate()),
        basis(sellout.loss),
      ])
    }
  }

  section("Sellouts", "Product,Slot,From,Until,Hours,Missed,Based on", numbers: (4, 5), rows)
}

fn remarks(balance: Balance) -> Text {
  var parts = List<Text>()
  if not balance.is_counted { parts.push("not counted") }
  if balance.missing_at_count > 0 { parts.push("{balance.missing_at_count} short at the count") }
  if balance.missing_at_count < 0 { parts.push("{-balance.missing_at_count} over at the count") }
  if balance.sold_without_stock > 0 {
    parts.push("{balance.sold_without_stock} sold without stock")
  }

  if balance.discarded_without_stock > 0 {
    parts.push("{balance.discarded_without_stock} discarded without stock")
  }

  parts.join(", ")
}

fn balance_table(findings: Findings) -> Text {
  var rows = List<List<Text>>()
  for each in findings.products {
    balance = each.balance
    rows.push([
      each.product,
      "{balance.opening}",
      "{balance.delivered}",
      "{balance.sold}",
      "{balance.discarded}",
      "{balance.closing}",
      "{balance.discrepancy}",
      remarks(balance),
    ])
  }

  titles = "Product,Opening,Delivered,Sold,Discarded,Closing,Discrepancy,Remarks"
  section("Stock balance", titles, numbers: (1, 6), rows)
}

// Stores that were left out come first, where they can't be overlooked.
fn summary(run: Report) -> Text {
  var text = "{run.first_day} to {run.last_day}: {run.reported_count().with_commas()} of "
    + "{run.stores.size.with_noun("store", "stores")} reported\n"
  for each in run.stores {
    problem = each.outcome.problem() else continue
    text += "{printf.replace_control_chars("Store {each.store} is left out: {problem}")}\n"
  }

  text
}

// Passes the text on a store at a time, since a whole chain's can be hundreds of megabytes.
pub fn write<E>(run: Report, add: fn(Str) fails E) {
  add(summary(run))
  for each in run.stores {
    :reported(findings) = each.outcome else continue
    heading = "\n== Store {printf.replace_control_chars(each.store)} ==\n"
    add(
      heading
        + demand_table(findings)
        + slot_table(findings)
        + sellout_table(findings)
        + balance_table(findings)
    )
  }
}
