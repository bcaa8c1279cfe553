// The values that the user knows to be real.

import ./dataset { Dataset, DatasetError, column_named }

// A value that's known to be real. Without a column, it's legitimate in all of them, and likewise
// without a source.
pub data Legitimate { value: Text, column: Text? = none, source: Text? = none }

// The sources that were named for each value and column. As in a declaration, none means all.
internal type Declared {
  sources: Map<(Text, Text?), Set<Text?>>,
  pub readonly given: ProofOnly<List<Legitimate>>,
}
  claim are_sources_in(@sources, @given)

internal fn Declared.new(legitimate: [Legitimate], dataset: Dataset) -> Declared
    fails DatasetError {
  claim succeeds == can_apply(legitimate, dataset)
  claim if succeeds { result.given == legitimate }

  var sources = Map<(Text, Text?), Set<Text?>>()
  for done, declared in legitimate {
    invariant are_sources_in(sources, legitimate[..done]) and can_apply(legitimate[..done], dataset)

    // Otherwise the value that it was meant to protect would be flagged.
    if declared.column is some(name) and column_named(name, dataset.columns) is none {
      fail :unknown_column(name)
    }

    if declared.source is not none and dataset.source_column is none { fail :no_source_column }

    sources.get_or_insert((declared.value, declared.column), Set()).add(declared.source)
  }

  Declared { sources, given: proof_only(legitimate) }
}

// Whether a declaration names just this source, or with none, names no source.
internal fn Declared.has(self, column: Str, value: Str, source: Str?) -> Bool {
  claim result == is_declared(@given, column, value, source)

  (@sources.get((value, none)) is some(anywhere) and anywhere.has(source))
    or (@sources.get((value, column)) is some(here) and here.has(source))
}

// Returns every source that's named for this value, whether or not it holds it.
internal fn Declared.sources_for(self, column: Str, value: Str) -> Set<Text> {
  claim every source: Text {
    result.has(source) == is_declared(@given, column, value, source)
  }

  var named = Set<Text>()
  if @sources.get((value, none)) is some(anywhere) { add_named(edit named, anywhere) }
  if @sources.get((value, column)) is some(here) { add_named(edit named, here) }
  named
}

fn add_named(edit named: Set<Text>, sources: Set<Text?>) {
  claim every source: Text {
    named.has(source) == ((old named).has(source) or sources.has(source))
  }

  for source in sources {
    invariant every name: Text {
      named.has(name) == ((old named).has(name) or (sources.has(name) and not _rest.has(name)))
    }

    if source is some(name) { named.add(name) }
  }
}

// Whether the declaration is about this value in this column, in some source at least.
internal spec fn Legitimate.is_about(self, column: Text, value: Text) -> Bool {
  @value == value and (@column is none or @column == column)
}

internal spec fn is_declared(
  legitimate: [Legitimate],
  column: Text,
  value: Text,
  source: Text?,
) -> Bool {
  any declared in legitimate {
    declared.is_about(column, value) and declared.source == source
  }
}

pub spec fn can_apply(legitimate: [Legitimate], dataset: Dataset) -> Bool {
  every declared in legitimate {
    (if declared.column is some(name) { dataset.columns.has(name) })
      and (declared.source is none or dataset.source_column is not none)
  }
}

spec fn are_sources_in(sources: Map<(Text, Text?), Set<Text?>>, legitimate: [Legitimate]) -> Bool {
  every value: Text, column: Text?, source: Text? {
    (sources.get((value, column)) is some(named) and named.has(source))
      == any declared in legitimate {
        declared.value == value and declared.column == column and declared.source == source
      }
  }
}
