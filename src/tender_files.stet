// Reads a tender from JSON, and finds the quote that's at fault if there is one.
part of tenders

data TenderFile {
  parts: List<Part>,
  suppliers: List<Supplier>,
  second_source_share: Percent = default_source_share,
  max_suppliers: SupplierLimit? = none,
  max_suppliers_per_part: SupplierLimit? = none,
  smallest_share: Percent = 0,
}

TenderFile is Json

// An unknown field is refused, since a misspelled cap would otherwise be dropped without a word.
pub fn from_json(text: [u8]) -> Tender {
  file = json.decode_strict<TenderFile>(text) catch e {
    part = part_at_fault(text, e) else fail e
    fail TenderError.bad_quote(part, e)
  }

  limits = Limits {
    max_suppliers: file.max_suppliers,
    max_suppliers_per_part: file.max_suppliers_per_part,
    smallest_share: file.smallest_share,
  }

  Tender.new(file.parts, file.suppliers, file.second_source_share, limits)
}

// If the error is in a quote, returns that quote's part. The error's path cuts a long name short
// and leaves its escapes in, so this finds the first quote that's wrong, where the reading stopped.
fn part_at_fault(text: [u8], error: json.Error) -> Text? {
  [_, field, _, ..] = error.path.split('.').list() else return none
  if json.unquote("\"{field}\"") != "quotes" { return none }

  options = json.Options { allow_duplicates: true, keep_deeper_raw: true }
  file = json.parse_with(text, options) catch _ { return none }
  for supplier in try first_member(file.root(), "suppliers")?.as_list() {
    var parts = Set<Text>()
    for quote in try first_member(supplier, "quotes")?.as_object() {
      _ = quote.value.decode_strict<Quote>() catch _ { return quote.name }
      if not parts.add(quote.name) { return quote.name }
    }
  }

  none
}

// If a name is repeated, `Node.at` finds the last, which the reading never reached.
fn first_member(object: json.Node, name: Str) -> json.Node? {
  for member in try object.as_object() {
    if member.name == name { return member.value }
  }

  none
}
