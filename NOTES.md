# Notes

## Open questions about the spec
- **What is a night?** We took it literally: a generation passes at midnight in the game's time zone. So that a game also fits in one lesson, the teacher can end a generation early, and can pause the midnights.
- **How private is a goal?** Classmates never see it. The teacher sees it once the game is over, for the debrief, and not before, since the teacher's screen is often on the wall.
- **Is spread a matter of chance?** We assumed not, so that a class can work out why a change arrived when it did.
- **What do "distinctive" and "understood" mean?** Both compare the way that two neighborhoods talk today. The thresholds are our guess, and the team may want to tune them.

## Rules that must always hold
1. My neighborhood says each word exactly as its adopted changes produce it, in the order that it adopted them. Nothing that it has adopted is ever undone, repeated or reordered.
2. A change reaches my neighborhood only if one of us launched it, or from a place that we have contact with and that already had it.
3. No accent scores better for staying close to the original words.
4. The words that are listed as sounding alike are exactly those that do.
5. My classmates never see my goal, and nobody outside the class sees our game.
6. Each night passes exactly one generation, even if the server restarts or the teacher clicks twice.
7. Nobody gets more launches than I do, or launches in a neighborhood that isn't theirs.
