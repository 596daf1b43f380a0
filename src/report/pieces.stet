// Makes the text of a long report on all cores.
import parallel

const items_per_piece = 1024

// Writes the text for items 0 to count - 1, and returns it in order.
pub fn in_pieces(count: Size, add: pure fn(Int, edit Text)) -> List<Text> {
  parallel.filled_by(count.ceil_div(items_per_piece), piece => {
    var text = ""
    first = piece * items_per_piece
    for i in first..min(first + items_per_piece, count) { add(i, edit text) }
    text
  })
}
