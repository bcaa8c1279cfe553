import json

fn visits() -> Dataset {
  text = """
    clinic,age,weight
    north,99,70
    south,99,99
    north,41,
    """
  Dataset.from_csv(text, "clinic")
}

fn record_of(cells: [(Str, Str)]) -> Record {
  Frozen.of(Map.of(cells, ((column, value)) => (Text(column), Text(value))))
}

// Its record agrees with any, so that isn't why it could be refused.
fn bare_change(row: Size, column: Str, value: Str, source: Str) -> Change {
  Change { row, column, value, source, record: record_of([]) }
}

test "a confirmed value is blanked in its own column, and each change is listed" {
  cleaned = visits().clean([Confirmation { column: "age", value: "99" }])
  expect cleaned.dataset.rows == [["north", "", "70"], ["south", "", "99"], ["north", "41", ""]]

  first = record_of([("clinic", "north"), ("weight", "70")])
  second = record_of([("clinic", "south"), ("weight", "99")])
  expect cleaned.changes == [
    Change { row: 0, column: "age", value: "99", source: "north", record: first },
    Change { row: 1, column: "age", value: "99", source: "south", record: second },
  ]
}

test "a confirmation for one source leaves the others alone" {
  cleaned = visits().clean([Confirmation { column: "age", value: "99", source: "south" }])
  expect cleaned.dataset.rows == [["north", "99", "70"], ["south", "", "99"], ["north", "41", ""]]
}

fn sparing(spared: [Text]) -> Confirmation { Confirmation { column: "age", value: "99", spared } }

test "a confirmation leaves the sources that it spares alone, unless another one doesn't" {
  expect visits().clean([sparing(["north", "east"])]).changes.map(change => change.row) == [1]
  expect visits().clean([sparing(["north"]), sparing(["south"])]).changes.size == 2
}

test "a confirmation that only meets cells that it spares is unmatched, though another blanks them" {
  cleaned = visits().clean([sparing(["north", "south"]), sparing([])])
  expect cleaned.changes.size == 2 and cleaned.unmatched == [sparing(["north", "south"])]
}

test "sources can't be spared in a batch that doesn't name them" {
  expect Dataset.from_csv("age\n99\n").clean([sparing(["north"])]) fails :no_source_column
}

fn answers() -> Dataset {
  Dataset.from_csv("site,age\nnorth,N/A\nnorth,n/a\nsouth,N/A\nsouth,n/a\nsouth,n/A\n", "site")
}

fn both_spellings() -> Confirmation {
  Confirmation { column: "age", value: "N/A", other_spellings: ["n/a"] }
}

fn rows_blanked_by(confirmation: Confirmation) -> List<Size> {
  answers().clean([confirmation]).changes.map(change => change.row)
}

test "a confirmation is for just the spellings that it lists, and each is restored as it was" {
  cleaned = answers().clean([both_spellings()])
  expect cleaned.changes.map(change => change.value) == ["N/A", "n/a", "N/A", "n/a"]
  expect cleaned.dataset.restore(cleaned.changes) == answers()
}

test "a source that's named or spared is so for every spelling" {
  expect rows_blanked_by(Confirmation { ..both_spellings(), source: "south" }) == [2, 3]
  expect rows_blanked_by(Confirmation { ..both_spellings(), spared: ["south"] }) == [0, 1]
}

test "one spelling can be spared in one source, in a batch that names them" {
  spared_spellings: List<SparedSpelling> = [SparedSpelling { value: "N/A", source: "south" }]
  confirmation = Confirmation { ..both_spellings(), spared_spellings }
  expect rows_blanked_by(confirmation) == [0, 1, 3]
  expect Dataset.from_csv("age\nN/A\n").clean([confirmation]) fails :no_source_column
}

test "confirmations that match no value change nothing" {
  cleaned = visits().clean([
    Confirmation { column: "age", value: "99.0" },
    Confirmation { column: "age", value: "99", source: "east" },
    Confirmation { column: "age", value: "99", source: "" },
    Confirmation { column: "weight", value: "" },
  ])

  expect cleaned.dataset == visits() and cleaned.changes.is_empty()
}

test "a confirmation that can't apply is refused" {
  expect visits().clean([Confirmation { column: "Age", value: "99" }]) fails :unknown_column("Age")
  expect visits()
    .clean([Confirmation { column: "clinic", value: "north" }]) fails :is_source_column("clinic")

  unsourced = Dataset.from_csv("age\n99\n")
  expect unsourced.clean([
    Confirmation { column: "age", value: "99", source: "north" },
  ]) fails :no_source_column
}

test "some changes can be undone and the rest kept, and undoing one twice does no harm" {
  cleaned = visits().clean([Confirmation { column: "age", value: "99" }])
  partly = cleaned.dataset.restore(cleaned.changes[1..])
  expect partly.rows.map(row => row[1]) == ["", "99", "41"]
  expect partly.restore(cleaned.changes) == visits()
}

test "a change that no longer fits is refused, so nothing is overwritten" {
  change = each(
    bare_change(2, "age", "99", "north"),
    bare_change(2, "weight", "99", "south"),
    bare_change(2, "weight", "", "north"),
    bare_change(3, "weight", "99", "north"),
    bare_change(2, "height", "99", "north"),
    bare_change(2, "clinic", "north", "north"),
  )

  expect visits().restore([change]) fails Conflict { .. }
}

test "two changes that disagree about a cell are refused" {
  first = bare_change(2, "weight", "99", "north")
  expect visits().restore([first, Change { ..first, value: "0" }]) fails Conflict { .. }
}

// With so few words, generated cells, sources and confirmations often coincide.
table Word | cell: Str {
  blank    | ""
  nines    | "99"
  zero     | "0"
}

data Wish {
  is_left: Bool,
  value: Word,
  source: Word?,
  sparing: Sparing,
  other_value: Word?,
  spared_value_and_source: (Word, Word)?,
}

// A generated list would nearly always spare every source.
type Sparing = nobody | one(Word) | two(Word, Word)

fn Wish.spared(self) -> List<Word> {
  match @sparing {
    :nobody => []
    :one(word) => [word]
    :two(first, second) => [first, second]
  }
}

fn dataset_of(records: [(Word, Word, Word)]) -> Dataset {
  rows: List<List<Text>> = records.map(((left, source, right)) => {
    [Text(left.cell), Text(source.cell), Text(right.cell)]
  })

  Dataset.new(["left", "source", "right"], rows, "source")
}

fn Wish.confirmation(self) -> Confirmation {
  var confirmation = Confirmation {
    column: if @is_left { "left" } else { "right" },
    value: @value.cell,
    source: @source?.cell,
    spared: @spared().map(word => Text(word.cell)),
  }

  if @other_value is some(word) { confirmation.other_spellings.push(word.cell) }
  if @spared_value_and_source is some((value, source)) {
    confirmation.spared_spellings.push(SparedSpelling { value: value.cell, source: source.cell })
  }

  confirmation
}

test "exactly the confirmed cells are blanked" (
  records: List<(Word, Word, Word)>,
  wishes: List<Wish>,
) {
  cleaned = dataset_of(records).clean(wishes.map(wish => wish.confirmation()))
  var expected = copy records, changed = 0
  for wish in wishes {
    for edit record in expected {
      if wish.source is some(source) and source != record.1 { continue }
      if wish.spared().has(record.1) { continue }
      edit cell = if wish.is_left { record.0 } else { record.2 }
      if wish.spared_value_and_source == (cell, record.1) { continue }
      if (cell == wish.value or cell == wish.other_value) and cell != :blank {
        cell = :blank
        changed += 1
      }
    }
  }

  expect cleaned.dataset == dataset_of(expected)
  expect cleaned.changes.size == changed
}

test "the unmatched are the confirmations that would change nothing by themselves" (
  records: List<(Word, Word, Word)>,
  wishes: List<Wish>,
) {
  dataset = dataset_of(records)
  confirmations = wishes.map(wish => wish.confirmation())
  var expected = List<Confirmation>()
  for confirmation in confirmations {
    if dataset.clean([confirmation]).dataset == dataset { expected.push_unique(confirmation) }
  }

  expect dataset.clean(confirmations).unmatched == expected
}

test "saved changes undo the cleaning" (records: List<(Word, Word, Word)>, wishes: List<Wish>) {
  original = dataset_of(records)
  cleaned = original.clean(wishes.map(wish => wish.confirmation()))
  reloaded = Dataset.from_csv(cleaned.dataset.to_csv(), "source")
  changes = json.decode<List<Change>>(json.encode(cleaned.changes))
  expect reloaded.restore(changes) == original
  expect reloaded.restore(changes.reversed()) == original
}

fn patients() -> Dataset {
  text = """
    site,name,age,phone
    north,Ann,999,000
    north,Bo,,614-207-4410
    north,Cy,41,000
    """
  Dataset.from_csv(text, "site")
}

fn fake_age(source: Str? = none) -> Confirmation {
  Confirmation { column: "age", value: "999", source }
}

fn saved_and_read(changes: [Change]) -> List<Change> {
  json.decode<List<Change>>(json.encode(changes))
}

test "a value isn't put into the record that has taken its own record's place" {
  cleaned = patients().clean([fake_age()])
  order: List<Int> = each([1, 0, 2], [1, 2])
  moved = Dataset.new(cleaned.dataset.columns, order.map(row => cleaned.dataset.rows[row]), "site")
  changes = each(cleaned.changes, saved_and_read(cleaned.changes))
  expect moved.restore(changes) fails Conflict { change: Change { row: 0, column: "age", .. } }
}

fn fake_phone(source: Str? = none) -> Confirmation {
  Confirmation { column: "phone", value: "000", source }
}

// Edits the table as its CSV file.
fn Dataset.retyped(self, before: Str, after: Str) -> Dataset {
  Dataset.from_csv(@to_csv().replace(before, after), "site")
}

test "two cleanings can be undone in either order, or together" {
  first = patients().clean([fake_age()])
  second = first.dataset.clean([fake_phone()])
  (a, b) = each((first.changes, second.changes), (second.changes, first.changes))
  expect second.dataset.restore(a).restore(b) == patients()
  expect second.dataset.restore(a + b) == patients()
}

test "a cell that the cleaning blanked may be filled in before another is restored" {
  cleaned = patients().clean([fake_age(), fake_phone()])
  later = cleaned.dataset.retyped("Ann,,", "Ann,,614-555-0101")
  expect later.restore(cleaned.changes.filter(change => change.column == "age")).rows == [
    ["north", "Ann", "999", "614-555-0101"],
    ["north", "Bo", "", "614-207-4410"],
    ["north", "Cy", "41", ""],
  ]
}

test "other records may be edited, and rows and columns added, but not the change's own record" {
  cleaned = patients().clean([fake_age()])
  text = """
    site,name,age,phone,ward
    north,Ann,,000,A
    north,Bob,,614-207-4410,B
    north,Cy,41,000,C
    north,Di,52,,D
    """
  later = Dataset.from_csv(text, "site")
  expect later.restore(cleaned.changes) == later.retyped("Ann,,", "Ann,999,")
  expect later.retyped("Ann", "Anne").restore(cleaned.changes) fails Conflict { .. }
}

test "columns are compared by name, so they may be dropped or moved" {
  changes = patients().clean([fake_age()]).changes
  later = Dataset.from_csv("age,site,name\n,north,Ann\n", "site")
  expect later.restore(changes).rows == [["999", "north", "Ann"]]
  expect later.retyped("Ann", "Bo").restore(changes) fails Conflict { .. }
}

test "a record whose source was blanked or dropped is another source's" {
  later =
    each(Dataset.from_csv("site,name,age\n,Ann,\n", "site"), Dataset.from_csv("name,age\nAnn,\n"))

  expect later.restore(patients().clean([fake_age()]).changes) fails Conflict { .. }
}

test "a record also disagrees by a value that the same list has just put back" {
  first = Dataset.from_csv("name,age\nAnn,999\n").clean([fake_age()])
  second = Dataset.from_csv("name,age\nBo,\n").clean([Confirmation { column: "name", value: "Bo" }])
  expect second.dataset.restore(second.changes + first.changes) fails Conflict {
    change: Change { column: "age", .. },
  }
}

test "a saved change holds its record, and one without a record doesn't load" {
  start = `[{"row":0,"column":"age","value":"999","source":"north"`
  expect json.encode(patients().clean([fake_age()]).changes)
    == start + `,"record":{"site":"north","name":"Ann","phone":"000"}}]`
  expect json.decode<List<Change>>(start + "}]") fails json.Error { .. }
}

type Edit = swap_rows(Spot, Spot) | delete_row(Spot) | type_in(Spot, is_left: Bool, Word)
type Spot = Int where 0 <= it < 4

fn edited(take records: List<(Word, Word, Word)>, edits: [Edit]) -> List<(Word, Word, Word)> {
  for step in edits {
    match step {
      :swap_rows(a, b) => if max(a, b) < records.size { records.swap(a, b) }
      :delete_row(row) => if row < records.size { records.remove(row) }
      :type_in(row, is_left, word) => if row < records.size {
        if is_left { records[row].0 = word } else { records[row].2 = word }
      }
    }
  }

  records
}

fn records_of(dataset: Dataset) -> List<(Word, Word, Word)> {
  dataset.rows.map(row => (word_of(row[0]), word_of(row[1]), word_of(row[2])))
}

fn word_of(cell: Str) -> Word {
  Word.all.first_where(word => word.cell == cell) else panic("every cell is a word")
}

fn differ(a: Word, b: Word) -> Bool { a != :blank and b != :blank and a != b }

// Works out what restoring should give from the three tables, without a change list.
fn restored_slowly(
  original: [(Word, Word, Word)],
  cleaned: [(Word, Word, Word)],
  take later: List<(Word, Word, Word)>,
) -> Dataset? {
  for row, was in original {
    left = cleaned[row]
    if left == was { continue }
    edit now = try later.get(row)

    // Each cell was either blanked or kept, so either way the original has what it must agree with.
    if now.1 != was.1 or differ(now.0, was.0) or differ(now.2, was.2) { return none }
    if left.0 != was.0 { now.0 = was.0 }
    if left.2 != was.2 { now.2 = was.2 }
  }

  dataset_of(later)
}

fn restored(dataset: Dataset, changes: [Change]) -> Dataset? {
  dataset.restore(changes) catch _ { return none }
}

test "after any edits, changes are refused just if one of their records is no longer the same" (
  records: [(Word, Word, Word); 4],
  wishes: List<Wish>,
  edits: List<Edit>,
) {
  cleaned = dataset_of(records).clean(wishes.map(wish => wish.confirmation()))
  later = edited(records_of(cleaned.dataset), edits.first_items(each(1, 2, edits.size)))
  changes = each(cleaned.changes, saved_and_read(cleaned.changes).reversed())
  expect restored(dataset_of(later), changes)
    == restored_slowly(records, records_of(cleaned.dataset), later)
}

test "a misspelled confirmation is accepted, and is listed as unmatched" {
  fake_name = Confirmation { column: "name", value: "999" }
  cleaned = patients()
    .clean([fake_age("North"), fake_phone(), fake_phone("north"), fake_name, fake_age("North")])
  expect cleaned.dataset == patients().retyped(",000", ",")
  expect cleaned.unmatched == [fake_age("North"), fake_name]
}

test "a confirmation that matched is unmatched in the cleaned copy" {
  cleaned = patients().clean([fake_age("north")])
  expect cleaned.unmatched.is_empty()

  again = cleaned.dataset.clean([fake_age("north")])
  expect again.changes.is_empty() and again.unmatched == [fake_age("north")]
}
