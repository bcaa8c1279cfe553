// Turns a suspect into the confirmation that blanks its records.

part of suspects

// Returns a confirmation of its spellings, to pass to `clean`. Unless you name a source, it's for
// the suspect's owner, or if it has none, for every source but those where a spelling is
// legitimate. If you name one of its `sources`, it spares the spellings that are legitimate there.
// Naming any other overrides the declarations.
pub fn Suspect.confirm(self, source: Str? = none) -> Confirmation {
  claim result.column == @column and result.value == @value
  claim every value: Text {
    result.other_spellings.has(value) == (value != @value and gives(@spellings, value))
  }

  claim if source is some(named) {
    result.source == source
      and result.spared.is_empty()
      and are_spared_in_named(named, result.spared_spellings, self)
  } else {
    result.source == @owner?.source
      and result.spared == @spared
      and are_spared_in_mixed(result.spared_spellings, self)
  }

  other_spellings = @spellings.map(spelling => spelling.value).filter(value => value != @value)
  if source is some(named) {
    spared_spellings = @spared_in_named_source(named)
    return Confirmation {
      column: @column,
      value: @value,
      source,
      other_spellings,
      spared_spellings,
    }
  }

  Confirmation {
    column: @column,
    value: @value,
    source: @owner?.source,
    spared: @spared,
    other_spellings,
    spared_spellings: @spared_in_mixed_sources(),
  }
}

// Returns the spellings that are legitimate in the source that the user named. If the suspect
// counts no record there, naming it overrides the declarations, so none is spared.
fn Suspect.spared_in_named_source(self, source: Text) -> List<SparedSpelling> {
  claim are_spared_in_named(source, result, self)

  real = @spellings.filter(spelling => spelling.spared.has(source))
  if real.is_empty() or not @sources.any(use => use.source == source) { return [] }
  real.map(spelling => SparedSpelling { value: spelling.value, source })
}

// Returns the legitimate spellings of each mixed source, which is one where only some of them are.
// `spared` already covers the sources where they all are.
fn Suspect.spared_in_mixed_sources(self) -> List<SparedSpelling> {
  claim are_spared_in_mixed(result, self)

  spared_for_all = Set.of(@spared)
  var listed = List<SparedSpelling>()
  for done, spelling in @spellings {
    for at, source in spelling.spared {
      invariant every one: SparedSpelling {
        listed.has(one)
          == (not @spared.has(one.source)
            and (is_spared_by(@spellings[..done], one)
              or (one.value == spelling.value and spelling.spared[..at].has(one.source))))
      }

      if not spared_for_all.has(source) {
        listed.push(SparedSpelling { value: spelling.value, source })
      }
    }
  }

  listed
}
