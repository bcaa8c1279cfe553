import ./columns { texts, verdicts }
import ./dataset { Dataset }
import ./suspects

fn pairs(count: Size, pair: fn(Int) -> (Text, Text)) -> List<List<Text>> {
  List.filled_by(count, n => {
    (left, right) = pair(n)
    [left, right]
  })
}

// Ten towns, with two postcodes each and six records for each postcode.
fn addresses() -> List<List<Text>> { pairs(120, n => ("P{n % 20}", "Town {n % 10}")) }

fn judged(rows: [List<Text>]) -> List<Text> { verdicts(Dataset.new(["key", "town"], copy rows)) }

test "a postcode that turns up in every town is a suspect, though it looks ordinary" {
  rows = addresses() + pairs(8, n => ("P77", "Town {n}")) + [["P77", ""]]
  expect judged(rows) == [
    "P77: has 8 different values of town in the 8 records where that isn't blank, while 20 of the 20 "
      + "other values with two or more such records keep to one in over two thirds of them",
  ]
}

test "a common postcode that keeps to its town isn't a suspect" {
  expect judged(addresses() + pairs(60, _ => ("P77", "Town 3"))).is_empty()
}

test "a big city isn't a suspect for having many postcodes of its own" {
  villages = pairs(120, n => ("P{n % 20}", "Village {n % 20}"))
  city = pairs(90, n => ("Q{n % 30}", "City"))
  expect judged(villages + city + pairs(30, n => ("Q{n}", ""))).is_empty()
}

test "variety means nothing where all the values have it" {
  expect judged(pairs(700, n => ("P{n % 7}", "Town {n % 10}"))).is_empty()
}

fn customers() -> List<List<Text>> { pairs(100, n => ("212-407-{3100 + n}", "Town {n % 10}")) }

test "a phone number that strangers share is a suspect where the others are unique" {
  found = judged(customers() + pairs(6, n => ("212-407-8163", "Town {n}")))
  expect found.size == 1
  expect found[0].starts_with("212-407-8163: has 6 different values of town in the 6 records")
  expect found[0].contains("while 100 of 100 other values are used only once")
}

// Of 800 people, the last hundred share a phone number.
fn contacts() -> List<List<Text>> {
  pairs(800, n => {
    ("Person {n}", if n < 700 { "{200 + n}-555-{n.zero_pad(4)}" } else { "212-407-8163" })
  })
}

fn contacts_in(towns: Size) -> Dataset {
  var rows = contacts()
  for n, edit row in rows { row.push("Town {n % towns}") }
  Dataset.new(["name", "phone", "town"], rows)
}

test "a shared phone number is missed if its companions are each used once, or are fewer than five" {
  expect verdicts(Dataset.new(["name", "phone"], contacts())).is_empty()
  expect verdicts(contacts_in(towns: 4)).is_empty()

  expected = """
    phone = "212-407-8163" in 100 records (score 3)
      - has 10 different values of town in the 100 records where that isn't blank, while 700 of 700 other values are used only once
      - spikes above 10 of its neighbors, which have at most 1 record each
    """
  expect texts(suspects.find(contacts_in(towns: 10), [])) == [expected]
}

test "a regular customer isn't a suspect for buying varied things" {
  var rows = customers() + pairs(6, _ => ("212-407-8163", "Town 3"))
  for n, edit row in rows { row.push("Item {n % 7}") }
  expect verdicts(Dataset.new(["phone", "town", "item"], rows)).is_empty()
}

test "a shared phone number isn't excused because two of its sixty strangers are both Jr" {
  var rows = customers() + pairs(60, n => ("212-407-8163", "Town {n % 10}"))
  for n, edit row in rows {
    row.push(if n < 9 { ["Jr", "Sr", "III"][n % 3] } else { "" })
  }

  for n in [100, 101] { rows[n][2] = "Jr" }
  found = verdicts(Dataset.new(["phone", "town", "suffix"], rows))
  expect found.size == 1 and found[0].starts_with("212-407-8163: has 10 different values of town")
}

type Visits = Int where 10 <= it <= 80
type Choice = Int where 0 <= it < 3

// The last column is optional. These are its cells in the first of the visits, and the rest are
// blank.
fn visits_with_notes(visits: Size, notes: [Choice]) -> List<Text> {
  var rows = customers() + pairs(visits, n => ("212-407-8163", "Town {n % 10}"))
  for n, edit row in rows {
    choice: Int? = if n < 100 { n % 3 } else { notes.get(n - 100) }
    row.push(if choice is some(number) { "Note {number}" } else { "" })
  }

  verdicts(Dataset.new(["phone", "town", "note"], rows)).map(line => Text(line.cut(':').0))
}

test "nothing in just a few of a shared value's records excuses it" (
  visits: Visits,
  notes: List<Choice>,
) {
  expect visits_with_notes(visits, notes.first_items(4)) == ["212-407-8163"]
}

test "a regular customer is known by a detail in five of their records, or in most of them" {
  (visits, filled) = each((40, 5), (40, 20), (7, 4), (5, 3))
  expect visits_with_notes(visits, List.filled(filled, 0)).is_empty()
  expect visits_with_notes(visits, []) == ["212-407-8163"]
}

test "a regular customer isn't a suspect for placing most of the orders" {
  expect visits_with_notes(40, List.filled(40, 0)).is_empty()
}

type Orders = Int where 0 <= it <= 400

test "no regular customer is a suspect, however many orders each has placed" (
  orders: (Orders, Orders, Orders),
) {
  var rows = pairs(200, n => ("212-407-{3100 + n}", "Customer {n}"))
  for regular, count in [orders.0, orders.1, orders.2] {
    rows.append(pairs(count, _ => ("212-407-816{regular}", "Regular {regular}")))
  }

  for n, edit row in rows { row.push("Item {n % 7}") }
  expect verdicts(Dataset.new(["phone", "name", "item"], rows)).is_empty()
}

test "strangers aren't a regular for sharing a country or a sex with many others" {
  (visits, sex) = each((6, "F"), (6, "M"), (80, "F"))
  var rows = customers() + pairs(visits, n => ("212-407-8163", "Town {n % 10}"))
  for n, edit row in rows {
    row.extend(["US", if n >= 100 { sex } else if n < 60 { "F" } else { "M" }])
  }

  found = verdicts(Dataset.new(["phone", "town", "country", "sex"], rows))
  expect found.size == 1 and found[0].starts_with("212-407-8163: ")
}

test "strangers may pay the same amount" {
  rows = pairs(100, n => ("{n}.37", "Town {n % 10}")) + pairs(9, n => ("49.50", "Town {n}"))
  expect judged(rows).is_empty()
}

test "sources aren't companions" {
  rows = addresses() + pairs(8, n => ("P77", "Town {n}"))
  expect verdicts(Dataset.new(["key", "town"], rows, source_column: "town")).is_empty()
}
