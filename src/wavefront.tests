import ./models { FewWords, ids }

type SmallTile = TileSize where it <= 5

test "each line of the grid is the edge of one large tile that ends there" (
  book_words: List<FewWords>,
  heard_words: List<FewWords>,
  height: SmallTile,
  width: SmallTile,
) {
  (book, heard) = (ids(book_words), ids(heard_words))
  (top, left) = (cell.outer_edge(heard.size), cell.outer_edge(book.size))
  (top_side, left_side) = (Side { words: heard, borders: top }, Side { words: book, borders: left })
  grid = fill(top_side, left_side, height, width, 4)
  expect fill_alone(top_side, left_side, height, width) == grid

  for line in 0..=book.size.ceil_div(height) {
    expect grid.above(line) == far_edges(book.first_items(line * height), heard).0
  }

  for line in 0..=heard.size.ceil_div(width) {
    expect grid.left_of(line) == far_edges(book, heard.first_items(line * width)).1
  }

  expect grid.bottom() == far_edges(book, heard).0
  expect grid.right() == far_edges(book, heard).1
}

fn far_edges(book: [WordId], heard: [WordId]) -> (List<Border>, List<Border>) {
  var bottom = cell.outer_edge(heard.size), right = cell.outer_edge(book.size)
  tile.fill(book, heard, edit bottom, edit right)
  (bottom, right)
}
