# Notes

## Open questions
- **Is a spike "frequency alone"?** The spec lists spikes among the things to look for, and also says
  that frequency alone never condemns a value. We take the safer reading: a spike supports other
  evidence, and never makes a suspect by itself. So a default that looks like any other value, and
  that no other column exposes, is missed.
- **What is a source?** The spec doesn't say. Here it's the text in one column that the caller names,
  such as the clinic or the feed that a record came from.
- **When are two values the same?** Only when their text is identical. `N/A` and `n/a`, or `0` and
  `0.0`, are counted, declared legitimate and confirmed separately, since `NA` may be Namibia where
  `na` is a disguise.

## Rules that must always hold
1. A value is never flagged just because it's common.
2. A value that I declared legitimate is never flagged.
3. Nothing is blanked unless I confirmed it, and everything that I confirmed is blanked.
4. A confirmation that I limited to one source leaves every other source's records alone.
5. The change list gives me back exactly the data that I started with.
6. Every count that I'm shown as evidence is exact.
