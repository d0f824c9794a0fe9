// Last month's and this month's, of anything that each bill has.
pub table Side | title: Str {
  earlier      | "Last month's bill"
  later        | "This month's bill"
}

pub data Both<T> { earlier: T, later: T }

pub fn Both.map<T, U>(self, change: fn(T) -> U) -> Both<U> {
  Both { earlier: change(@earlier), later: change(@later) }
}

// Puts each bill's value together with another of that bill's.
pub fn Both.zip<T, U, V>(self, others: Both<U>, join: fn(T, U) -> V) -> Both<V> {
  Both { earlier: join(@earlier, others.earlier), later: join(@later, others.later) }
}

// Gives each bill's value to a function, and then the other bill's.
pub fn Both.map_with_other<T, U>(self, change: fn(T, T) -> U) -> Both<U> {
  Both { earlier: change(@earlier, @later), later: change(@later, @earlier) }
}
