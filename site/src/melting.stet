// Melting the album's towns, and bringing them back to their places.
import ./rules/record { Record }
import ./saving

// The album as of the latest melt, with each town that this tab has melted still in its place.
var order_with_melted: List<Record> = []

// Any other record of the same town goes with it.
pub fn melt(saved: Record) {
  var order = copy saving.album
  for other in @order_with_melted { put_back(edit order, other, @order_with_melted) }
  @order_with_melted = order
  melted = saved.replay()
  saving.change(it => it.album.retain(other => not melted.is_of(other)))
}

pub fn bring_back(saved: Record) {
  order = @order_with_melted
  saving.change(it => put_back(edit it.album, saved, order))
}

// Puts a town that's missing ahead of those that come after it in `order`.
fn put_back(edit towns: List<Record>, missing: Record, order: [Record]) {
  if towns.has(missing) { return }
  older = order[(order.find(missing) else panic("the town was never in the album"))..]
  towns.insert(towns.find_where(other => older.has(other)) else towns.size, copy missing)
}
