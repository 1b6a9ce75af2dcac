// A project's patterns, blocks and choices are each known by an id, whatever their order.

pub trait HasId { own_id(self) -> Int }

pub fn next_in<T: HasId>(items: [T]) -> Int { (items.map(item => item.own_id()).max() else 0) + 1 }

pub fn are_distinct<T: HasId>(items: [T]) -> Bool {
  Set.of(items.map(item => item.own_id())).size == items.size
}

// Nothing changes if the item has gone.
pub fn change<T: HasId>(edit items: List<T>, id: Int, make_change: fn(edit T)) {
  if edit items.first_where(item => item.own_id() == id) is some(item) { make_change(edit item) }
}

pub fn remove<T: HasId>(edit items: List<T>, ids: [Int]) {
  items.retain(item => not ids.has(item.own_id()))
}
