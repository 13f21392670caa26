// The suggestions for the open job, and which of them is on the drawing.
import ./desk
import ./rules/ledger

const batch_size = 5

var limit: Size = batch_size
var pointed_at: Size = 0

pub live found = desk.comparison.map(it => it.suggest(@limit))

pub live drawn_index: Size = if @pointed_at < (@found?.best.size else 0) { @pointed_at } else { 0 }
pub live drawn_lines = (@found?.best.get(@drawn_index)?.items else []).map(ledger.missing_line)

pub fn point_at(index: Size) { @pointed_at = index }

pub fn show_more() { @limit += batch_size }
