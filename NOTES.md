# Notes

## Open questions
- **Do eruptions belong in the trials that set the thresholds?** The spec says that those trials
  contain no acceleration, and an eruption bends the sea's curve. So they're left out. An eruption
  can therefore hide acceleration or be mistaken for it, and the report gives the true acceleration
  both with and without eruptions.
- **Is a slowing rise an acceleration?** Here it isn't: only a rise that speeds up is detected.

## Rules that must always hold
1. No heat appears or vanishes. What came in, less what was radiated, is in the ocean or melted ice.
2. No water appears or vanishes. What the glaciers and the land lose, the ocean gains, and no
   glacier group loses more ice than it has.
3. The listed contributions add up to the total rise, in every month.
4. A month has readings from exactly the missions that were measuring then. A month with no mission
   is left empty, and is never filled in.
5. Thresholds come only from trials with no acceleration, and those are never the trials that are
   counted. They raise no more false alarms than were asked for.
6. The result for a record's length uses nothing that was measured later.
7. The same study and seed always give the same numbers.
