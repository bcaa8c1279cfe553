// Finds values that were entered only to get past a required field, such as birthdays on January 1
// and phone numbers made of nines, and blanks the ones that you confirm.

pub module

// No table, declaration, confirmation or change list can make a call panic or run forever.
must not panic
must terminate

import ./src/dataset
import ./src/declared
import ./src/evidence
import ./src/patterns
import ./src/spellings
import ./src/suspects

pub type Dataset = dataset.Dataset
pub type DatasetError = dataset.DatasetError

pub type Legitimate = declared.Legitimate
pub type Suspect = suspects.Suspect
pub type Spelling = spellings.Spelling
pub type SourceUse = suspects.SourceUse
pub type Owner = suspects.Owner
pub type SourceSearch = suspects.SourceSearch
pub type SourceSize = suspects.SourceSize
pub type Evidence = evidence.Evidence
pub type Sign = evidence.Sign
pub type Strength = patterns.Strength
pub type Pattern = patterns.Pattern
pub type Misfit = evidence.Misfit
pub type Expected = evidence.Expected
pub type Range = evidence.Range
pub type Spike = evidence.Spike
pub type Tally = evidence.Tally
pub type NewYearSpike = evidence.NewYearSpike
pub type DayTally = evidence.DayTally
pub type Companions = evidence.Companions
pub type Norm = evidence.Norm

pub type Confirmation = dataset.Confirmation
pub type SparedSpelling = dataset.SparedSpelling
pub type Change = dataset.Change
pub type Record = dataset.Record
pub type Cleaned = dataset.Cleaned
pub type CleanError = dataset.CleanError
pub type Conflict = dataset.Conflict

// Returns the values that look like disguises, ranked by score and then by how many records hold
// them. It changes nothing: pass the suspects that you confirm to `Dataset.clean`.
pub fn find_suspects(records: Dataset, legitimate: [Legitimate] = []) -> List<Suspect>
    fails DatasetError {
  // No suspect is legitimate or merely common. Its score is exact, and so are its counts: in all,
  // by source and inside each piece of evidence.
  claim if succeeds {
    every suspect in result { suspects.is_sound(suspect, records, legitimate) }
  }

  // They're in order, and none is listed twice.
  claim if succeeds {
    suspects.is_ranked(result) and suspects.has_no_repeats(result)
  }

  claim succeeds == declared.can_apply(legitimate, records)

  suspects.find(records, legitimate)
}

// Returns the same suspects, ranked together with each source's own: those that `find_suspects`
// would return if that source's records were the whole table. A source with fewer than 30 records
// isn't judged alone, and is listed as too small.
pub fn find_suspects_by_source(records: Dataset, legitimate: [Legitimate] = []) -> SourceSearch
    fails DatasetError {
  // The same holds of every suspect as above. For a source's own, the counts are that source's.
  claim if succeeds {
    every suspect in result.suspects { suspects.is_sound_by_source(suspect, records, legitimate) }
  }

  // They're in order, and no cell belongs to two of them.
  claim if succeeds {
    suspects.is_ranked(result.suspects) and suspects.has_no_overlaps(result.suspects)
  }

  claim if succeeds { suspects.lists_too_small(result.too_small, records) }
  claim succeeds == (records.source_column is not none and declared.can_apply(legitimate, records))

  suspects.find_by_source(records, legitimate)
}
