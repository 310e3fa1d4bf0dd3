fn read(shops: Str, categories: Str, rest: Str = "") -> Config? {
  json.try_decode<Config>(`{"shops":{` + shops + `},"categories":{` + categories + `}` + rest + `}`)
}

const north = `"north":{"space":9}`
const books = `"books":{}`

test "only the shops and the categories are required" {
  config = read(north, books) else panic("it's valid")
  expect config.shops["north"].space == 9 and config.categories["books"].size == 1
  expect config.cage_wait() == 4h and config.chances == 3
  expect config.cage_size == 60 and config.recent_days == 28 and config.auction_from == 50.00
  expect not config.categories["books"].appraise
}

test "a config that couldn't work is refused" {
  expect read(each("", `"North":{"space":9}`, `"north":{"space":-1}`), books) is none
  expect read(north, each("", `"books":{"size":0}`, `"sofas":{"size":61}`)) is none
  expect read(north, books, each(`,"chances":0`, `,"auction_from":-1`)) is none
}

test "a category's own shelf_days wins, and with neither there's no limit" {
  categories = `"books":{},"toys":{"shelf_days":0},"coats":{"shelf_days":30}`
  (rest, general) = each((`,"shelf_days":14`, some(14)), ("", none))
  config = read(north, categories, rest) else panic("it's valid")
  expect config.shelf_days_for("toys") == 0 and config.shelf_days_for("coats") == 30
  expect config.shelf_days_for(each("books", "dropped")) == general
}

test "shelf_days is a whole number from 0" {
  field = `"shelf_days":` + each("-1", "1.5", `"7"`)
  expect read(north, books, ",{field}") is none and read(north, `"books":{` + field + `}`) is none
}
