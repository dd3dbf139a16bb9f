// Writes a plan as plain text for the buyer.
import unicode { Align }
import ./amounts { Money, Percent, Points, Price, whole }
import ./awards { Award }
import ./coverage { has_no_gap }
import ./orders { Order }
import ./plans { Comparison, Plan }
import ./tenders { Policy, Tender }

pub fn text(tender: Tender, plan: Plan) -> Text {
  var sections = List<Text>()
  for s, order in plan.award.orders {
    if order.is_placed() { sections.push(order_section(tender, s, order)) }
  }

  sections.push(totals_section(tender, plan.award))
  sections.push(needs_section(tender, plan.award))
  sections.push(gaps_section(tender, plan.award))
  if not plan.comparisons.is_empty() { sections.push(policies_section(tender, plan)) }
  sections.push(
    "This is the best found in {plan.steps_used.with_noun("step")}. A better award may exist.\n"
      + zero_cost_warning(tender, plan)
  )
  sections.join("\n")
}

// It's empty unless a row of the policies' table makes a policy look free.
fn zero_cost_warning(tender: Tender, plan: Plan) -> Text {
  if not plan.comparisons.any(
    row => row.added_cost == 0 and describe_gaps(tender, row).is_empty()
  ) {
    return ""
  }

  "A policy shown at 0.00 may still have a cost: no saving was found without it.\n"
}

fn order_section(tender: Tender, s: Size, order: Order) -> Text {
  supplier = tender.suppliers[s]
  var rows: List<List<Text>> = [["Part", "Packs", "Units", "Price", "Goods", "Freight"]]
  for p, line in order.lines {
    if line.units == 0 { continue }
    name = tender.parts[p].name
    quote = supplier.quotes.get(name) else panic("only what's quoted is ordered")
    rows.push([
      name,
      "{(line.units / quote.pack_size).with_commas()} x {quote.pack_size.with_commas()}",
      line.units.with_commas(),
      price(quote.unit_price(line.units)),
      money(line.goods),
      money(line.freight),
    ])
  }

  if supplier.freight > 0 {
    rows.push(["Fixed freight", "", "", "", "", money(supplier.freight)])
  }

  rows.push(["Subtotal", "", "", "", money(order.goods), money(order.freight)])
  rate = supplier.discount_rate(order.goods)
  if rate > 0 {
    rows.push(["Discount of {percent(rate)}", "", "", "", money(-order.discount)])
  }

  rows.push(["Total with freight", "", "", "", money(order.total())])
  section("Order from {supplier.name}", rows)
}

fn totals_section(tender: Tender, award: Award) -> Text {
  all_needs = tender.value_of_needs()
  var rows: List<List<Text>> = [["Supplier", "Cost", "Share of needs", "Cap"]]
  for s, order in award.orders {
    supplier = tender.suppliers[s]

    // There's no share to show if nothing is needed, or next to nothing.
    share = awards.value_of(tender, order).mul_div(whole, all_needs, :ceiling)
    rows.push([
      supplier.name,
      money(order.total()),
      share.map(it => "{Points.units(it)}%") else "",
      supplier.share_cap.map(cap => percent(cap)) else "",
    ])
  }

  rows.push(["Total", money(award.cost())])
  section("Totals", rows)
}

fn needs_section(tender: Tender, award: Award) -> Text {
  var rows: List<List<Text>> = [["Part", "Need", "Bought", "Surplus", "Uncovered"]]
  for p, part in tender.parts {
    bought = award.coverage[p].bought
    amounts = [part.need, bought, max(0, bought - part.need), award.coverage[p].uncovered]
    rows.push([part.name] + amounts.map(units => units.with_commas()))
  }

  section("Needs", rows)
}

const all_is_well =
  "Every need is covered, every contract is honored, and every critical part has a second source.\n"

pub fn gaps_section(tender: Tender, award: Award) -> Text {
  claim (result == all_is_well) == every part in award.coverage { has_no_gap(part) }

  if award.is_complete() { return all_is_well }

  var out = ""
  for p, part in tender.parts {
    coverage = award.coverage[p]
    if coverage.uncovered > 0 {
      out.add("  {part.name}: the need is uncovered by {coverage.uncovered.with_noun("unit")}\n")
    }

    for s, owed in coverage.owed {
      if owed == 0 { continue }
      supplier = tender.suppliers[s].name
      out.add("  {part.name}: the contract with {supplier} is short by {owed.with_noun("unit")}\n")
    }

    if coverage.missing_sources > 0 { out.add("  {part.name}: there's no second source\n") }
  }

  "What this award lacks\n" + out
}

fn policies_section(tender: Tender, plan: Plan) -> Text {
  var rows: List<List<Text>> = [["Policy", "Adds about"]]
  for comparison in plan.comparisons {
    name = if comparison.lifted is [policy] {
      describe(tender, policy)
    } else {
      "All of these together"
    }

    rows.push([name, money(comparison.added_cost), describe_gaps(tender, comparison)])
  }

  "What each policy adds to the cost\n" + indented(rows, [:left, :right, :left])
}

fn describe(tender: Tender, policy: Policy) -> Text {
  match policy {
    :contract(s, p) => "Contract with {tender.suppliers[s].name} for {tender.parts[p].name}"
    :supplier_cap(s) => "Share cap on {tender.suppliers[s].name}"
    :part_cap(p) => "Share cap for {tender.parts[p].name}"
    :second_source(p) => "Second source for {tender.parts[p].name}"
    :own_limit(p) => "Limit on suppliers for {tender.parts[p].name}"
    :limit_in_all => "Limit on suppliers in all"
    :limit_per_part => "Limit on suppliers per part"
    :smallest_share => "Smallest share"
  }
}

// Cost alone would flatter a policy that saves money by leaving something unbought. And it would
// blame one for a saving that comes from giving something up.
fn describe_gaps(tender: Tender, comparison: Comparison) -> Text {
  added = comparison.added_gaps
  var changes = List<Text>()
  for (label, change) in [
    ("uncovered units", added.uncovered),
    ("units short of contracts", added.owed),
    ("missing sources", added.missing_sources),
  ] {
    if change != 0 {
      changes.push("{label} {if change > 0 { "+" } else { "" }}{change.with_commas()}")
    }
  }

  if comparison.wider_gaps.first() is some(p) {
    others = comparison.wider_gaps.size - 1
    more = if others > 0 { " and {others.with_commas()} more" } else { "" }
    changes.push("without it, a wider gap on {tender.parts[p].name}{more}")
  }

  changes.join(", ")
}

// A table of names, followed by up to five columns of numbers.
fn section(title: Str, rows: [List<Text>]) -> Text {
  "{title}\n" + indented(rows, [:left, :right, :right, :right, :right, :right])
}

fn indented(rows: [List<Text>], alignments: [Align]) -> Text {
  unicode.format_table(rows, alignments).lines().map(line => "  {line.trim_end()}\n").join("")
}

fn money(amount: Money) -> Text { amount.text().with_commas() }

fn price(amount: Price) -> Text { amount.text().with_commas() }

fn percent(share: Percent) -> Text { "{share.text().without_trailing_zeros()}%" }
