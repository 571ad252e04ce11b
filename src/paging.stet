// Pages of a list that has been worked out whole. A list of stored rows is paged by `db.page`.

pub type Count = Int where 1 <= it <= 500

pub fn page<T>(items: [T], offset: Size, limit: Count) -> [T] {
  items.first_items(offset + limit)[min(offset, items.size)..]
}
