import json
import ./edits { fresh_id }

test "any book is read back from its file as it was" (saved: Book) {
  expect json.decode<Book>(json.pretty(json.encode(saved))) == saved
}

test "an opened book's ids are all different, and so is the next one" (saved: Book) {
  opened = saved.with_distinct_ids()
  var ids: List<Int> = [fresh_id(opened)]
  for song in opened.songs {
    ids.push(song.id)
    for block in song.blocks { ids.push(block.id) }
  }

  expect Set.of(ids).size == ids.size
  expect opened.with_distinct_ids() == opened
}
