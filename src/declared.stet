// The values that the user knows to be real.

import ./dataset { Dataset, DatasetError, position_of }

// A value that's known to be real. Without a column, it's legitimate in all of them, and likewise
// without a source.
pub data Legitimate { value: Text, column: Text? = none, source: Text? = none }

// The sources that were named for each value and column. As in a declaration, none means all.
internal type Declared { sources: Map<(Text, Text?), Set<Text?>> }

internal fn Declared.new(legitimate: [Legitimate], dataset: Dataset) -> Declared
    fails DatasetError {
  var sources = Map<(Text, Text?), Set<Text?>>()
  for declared in legitimate {
    // Otherwise the value that it was meant to protect would be flagged.
    if declared.column is some(name) { _ = position_of(name, dataset.columns) }
    if declared.source is not none and dataset.source_column is none { fail :no_source_column }

    sources.get_or_insert((declared.value, declared.column), Set()).add(declared.source)
  }

  Declared { sources }
}

// Whether a declaration names just this source, or with none, names no source.
internal fn Declared.has(self, column: Str, value: Str, source: Str?) -> Bool {
  (@sources.get((value, none)) is some(anywhere) and anywhere.has(source))
    or (@sources.get((value, column)) is some(here) and here.has(source))
}

// Returns every source that's named for this value, whether or not it holds it.
internal fn Declared.sources_for(self, column: Str, value: Str) -> Set<Text> {
  var named = Set<Text>()
  if @sources.get((value, none)) is some(anywhere) { add_named(edit named, anywhere) }
  if @sources.get((value, column)) is some(here) { add_named(edit named, here) }
  named
}

fn add_named(edit named: Set<Text>, sources: Set<Text?>) {
  for source in sources {
    if source is some(name) { named.add(name) }
  }
}

// Whether the declaration is about this value in this column, in some source at least.
internal spec fn Legitimate.is_about(self, column: Text, value: Text) -> Bool {
  @value == value and (@column is none or @column == column)
}

internal spec fn is_declared(
  legitimate: [Legitimate],
  column: Text,
  value: Text,
  source: Text?,
) -> Bool {
  any declared in legitimate {
    declared.is_about(column, value) and declared.source == source
  }
}

pub spec fn can_apply(legitimate: [Legitimate], dataset: Dataset) -> Bool {
  every declared in legitimate {
    (if declared.column is some(name) { dataset.columns.has(name) })
      and (declared.source is none or dataset.source_column is not none)
  }
}
