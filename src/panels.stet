// A panel is a set of suppliers that an award may order from. Both the sketches and the contest
// look for a good one, by changing a supplier at a time.
import ./tenders { Tender }

pub type Panel { is_member: List<Bool> }

// Drops a supplier, adds one, or does both.
pub data Change { leaver: Size? = none, newcomer: Size? = none }

// The most members that the limit in all allows.
pub fn max_size(tender: Tender) -> Size {
  min(tender.limits.max_suppliers else Int.max_value(), tender.suppliers.size)
}

pub fn Panel.of(supplier_count: Size, is_member: fn(Size) -> Bool) -> Panel {
  Panel { is_member: List.filled_by(supplier_count, s => is_member(s)) }
}

pub fn Panel.has(self, supplier: Size) -> Bool { @is_member[supplier] }

pub fn Panel.size(self) -> Size { @is_member.count(it => it) }

// These two give the suppliers' positions, in order.
pub fn Panel.members(self) -> List<Size> { @suppliers().filter(s => @has(s)) }
pub fn Panel.outsiders(self) -> List<Size> { @suppliers().filter(s => not @has(s)) }

fn Panel.suppliers(self) -> List<Size> { List.filled_by(@is_member.size, s => Size(s)) }

pub fn Panel.after(self, change: Change) -> Panel {
  var changed = copy self
  if change.leaver is some(s) { changed.is_member[s] = false }
  if change.newcomer is some(s) { changed.is_member[s] = true }
  changed
}
