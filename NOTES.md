# Notes

## Open questions about the spec
- **Is a family's weight a cap on its percentage?** It's taken as relative to the other families
  that are present. When one is missing, the others keep their weights and their percentages rise.
- **How few families are too few?** Fewer than two, unless the center asks for more. The same
  minimum holds for each group when the models split.
- **Should a split hour still have one overall position?** It has none, since the middle of two
  branches is a place where no model takes the storm. Each group gets its own.
- **Should an older run count for less?** It counts as much as a new one, and is marked.
- **Where do tracks come from?** The spec names no source or format, so each model has an HTTP feed
  of JSON files.

## Rules that must always hold
1. Each model contributes at most one run: the newest sound one that came in time.
2. Related models together never count for more than their family's weight.
3. No combined position is given from too few independent families.
4. A forecast that arrives after the cutoff never changes the issued draft.
5. The draft comes out at the cutoff at the latest, whatever the feeds do.
6. An older run only stands in after it's moved to the observed position, and the draft says so, and
   why.
7. Models that head different ways are never averaged together.
