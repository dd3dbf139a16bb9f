// Writes a plan's orders as CSV, for the buyer's purchasing system to import.
import ./amounts { Money }
import ./awards { is_lawful }
import ./orders { Order, bill }
import ./plans { Plan }
import ./tenders { Tender }

data Row { kind: Kind, amount: Money }
type Kind = goods(part: Size, units: Int) | discount | freight

const header = "supplier,kind,part,packs,units,price,amount\n"

// The import rejects anything extra, so this says nothing of what the award lacks.
pub fn csv(tender: Tender, plan: Plan) -> Text {
  var out: Text = header
  for s, order in plan.award.orders {
    for row in rows_of(order) { out.add(row_text(tender, s, row)) }
  }

  out
}

spec fn adds_up(order: Order) -> Bool {
  order.goods == order.lines.sum(line => line.goods)
    and every line in order.lines { line.units > 0 or line.goods == 0 }
}

pub proof fn amounts_add_up(tender: Tender, plan: Plan) {
  require is_lawful(tender, plan.award)

  claim every order in plan.award.orders {
    rows_of(order).sum(row => row.amount.units) == bill(order)
  }
}

fn rows_of(order: Order) -> List<Row> {
  // The buyer's purchasing system gets the total that the report shows.
  claim if adds_up(order) { result.sum(row => row.amount.units) == bill(order) }

  // Each line that's ordered has one row, and no row orders anything else.
  claim every p, line in order.lines {
    result.count_of(Row { kind: :goods(p, line.units), amount: line.goods }) == Int(line.units > 0)
  }

  claim every row in result {
    if row.kind is :goods(p, units) {
      p < order.lines.size and units == order.lines[p].units and row.amount == order.lines[p].goods
    }
  }

  var rows = List<Row>()
  for p, line in order.lines {
    invariant if adds_up(order) {
      rows.sum(row => row.amount.units) == order.lines[..p].sum(done => done.goods.units)
    }

    invariant every at, other in order.lines {
      rows.count_of(Row { kind: :goods(at, other.units), amount: other.goods })
        == Int(at < p and other.units > 0)
    }

    if line.units > 0 {
      rows.push(Row { kind: :goods(p, line.units), amount: line.goods })
    }
  }

  if order.discount != 0 { rows.push(Row { kind: :discount, amount: -order.discount }) }
  if order.freight != 0 { rows.push(Row { kind: :freight, amount: order.freight }) }
  rows
}

fn row_text(tender: Tender, s: Size, row: Row) -> Text {
  supplier = tender.suppliers[s]
  details: Text = match row.kind {
    :goods(p, units) => {
      name = tender.parts[p].name
      quote = supplier.quotes.get(name) else panic("only what's quoted is ordered")
      "goods,{field(name)},{units / quote.pack_size},{units},{quote.unit_price(units)}"
    }
    :discount => "discount,,,,"
    :freight => "freight,,,,"
  }

  "{field(supplier.name)},{details},{row.amount}\n"
}

// A name never has a line break. The csv library would also quote one that starts with a byte-order
// mark, which the import's format doesn't allow.
fn field(name: Str) -> Text {
  if not name.has(',') and not name.has('"') { return name }
  "\"{name.replace(`"`, `""`)}\""
}
