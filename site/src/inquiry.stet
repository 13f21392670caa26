// The suggestions for the open job.
import ./desk
import ./rules/suggestions

const batch_size = 5

var limit: Size = batch_size

pub live found = desk.comparison.map(
  it => suggestions.suggest(desk.items, it.ledger.unexplained, it.scales, @limit)
)

pub fn show_more() { @limit += batch_size }
