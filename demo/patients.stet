// Makes up a patient register from three clinics, for the demo and the tests.

import disguised { Dataset }
import random { Rng }
import time { Date }

const columns: List<Text> = ["clinic", "id", "born", "phone", "postcode", "town", "pulse", "email"]
const clinics: List<Text> = ["Harbor", "Hillside", "Midtown"]
const towns: List<Text> = ["Ashby", "Brayton", "Corley", "Denholm", "Elwick", "Farlow", "Gosford"]

// Every value is real, though some are far more common than others.
pub fn honest(count: Size, seed: Int) -> Dataset {
  var rng = random.new(seed)
  Dataset.new(columns, List.filled_by(count, id => patient(id, edit rng)), "clinic")
}

// The same patients, as entered by staff who each have a way around a required field.
pub fn with_disguises(count: Size, seed: Int) -> Dataset {
  var rng = random.new(seed + 1), rows = copy honest(count, seed).rows
  for edit row in rows {
    if row[0] == "Harbor" and rng.chance(0.1) { row[2] = "1970-01-01" }
    if row[0] != "Midtown" and rng.chance(0.05) { row[3] = "999-999-9999" }
    if row[0] == "Midtown" and rng.chance(0.05) { row[3] = "614-207-4410" }  // The front desk's.
    if row[0] == "Hillside" and rng.chance(0.08) { row[4] = "43017" }  // The form's first choice.
    if rng.chance(0.03) { row[6] = "0" }
    if row[0] == "Harbor" and rng.chance(0.02) { row[7] = "asdf@asdf.com" }
  }

  Dataset.new(columns, rows, "clinic")
}

fn patient(id: Size, edit rng: Rng) -> List<Text> {
  born = Date { year: 1935, month: 1, day: 1 }.plus_days(rng.below(80 * 365))
    else panic("it's before 2016")

  // The first towns are the largest.
  town = min(rng.below(towns.size), rng.below(towns.size))
  [
    clinics[rng.below(clinics.size)],
    "{id + 1}",
    "{born}",
    "{rng.between(201, 989)}-{rng.between(200, 998)}-{rng.below(10_000).zero_pad(4)}",
    "{43_001 + 10 * town + rng.below(4)}",
    towns[town],
    "{45 + rng.below(21) + rng.below(21) + rng.below(21)}",
    "patient{id + 1}@mail.example",
  ]
}
