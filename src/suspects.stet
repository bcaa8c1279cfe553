// The types that the searches return. This module's parts find suspects, write their text and
// confirm them.

part search, search_rules, counting, by_source, by_source_rules, candidates
part wording
part confirming, confirming_rules

import ./dataset { Confirmation, Dataset, DatasetError, SparedSpelling }
import ./declared { Declared, Legitimate, can_apply, is_declared }
import ./escaping { escaped }
import ./evidence { Evidence, is_enough, points_of, records, score }
import ./exactness { are_exact }
import ./examine
import ./profile { Profile, profile_of }
import ./spellings { Spelling, folded, leader_first, records_in, records_of, spellings_in }
import ./spellings {
  are_counted, fold_to, gives, group_is_whole, in_any_spelling, is_group, is_rest_in_order, lowered,
}

// Of this source's `records`, `count` hold the suspect.
pub data SourceUse { source: Text, count: Int, records: Int }

// The source whose `records` were judged alone. Other sources hold the value in `elsewhere`
// records, in any spelling.
pub data Owner { source: Text, records: Int, elsewhere: Int }

// A value that probably stands for "missing" in one column, where `count` records hold it in some
// spelling. The sources are those that use it, heaviest first. The evidence is for `value` as it's
// written, and the score adds up its strength.
pub data Suspect {
  column: Text,
  value: Text,
  count: Int,
  score: Int,
  evidence: List<Evidence>,
  sources: List<SourceUse>,

  // A source's own suspect has an owner, and the next three lists are empty. The whole table's
  // has none.
  owner: Owner? = none,

  // The sources whose own suspect it would have been, heaviest first. Only the search by source
  // looks for them.
  stands_out_in: List<Text> = [],

  // The sources that hold a spelling that was declared legitimate there, heaviest first. Those
  // records aren't in `count` or `sources`, though the evidence doesn't leave them out.
  legitimate_in: List<SourceUse> = [],

  // Every source where all its spellings were declared legitimate, by name, including those that
  // don't hold it. A declaration is for one spelling, so each `Spelling` has its own list, and this
  // is what those have in common. A confirmation spares these sources outright, and any others
  // spelling by spelling.
  spared: List<Text> = [],

  // The first is `value`, and the rest are heaviest first. Their counts add up to `count`.
  spellings: List<Spelling> = [],
}

pub data SourceSize { source: Text, records: Int }

// The suspects are ranked. The sources that were too small to judge alone are in order of name.
pub data SourceSearch { suspects: List<Suspect>, too_small: List<SourceSize> }
