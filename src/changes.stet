// Going through the rows that a change has edited.
import server/store { Indexes, Place, SavedKey, Table }

// Calls `visit` with the key, the old row and the new row of each one that was added, edited or
// removed. The store has no plain loop for that, so this gives `all_changes` a test that every row
// passes.
pub inline fn for_each_change<K: SavedKey, V: Copy + Owned + Equal, In: Place<V>, By: Indexes<K, V>>(
  before: Table<K, V, In, By>,
  after: Table<K, V, In, By>,
  visit: fn(K, V?, V?),
) {
  _ = after.all_changes(before, (key, was, now) => {
    visit(key, was, now)
    true
  })
}
