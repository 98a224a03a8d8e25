# Notes

## Open questions
- **Should it read the dates that cameras put inside pictures (EXIF)?** SPEC.md names only names, neighbors, occasions and file times, so it doesn't.
- **When two clues conflict, should the range cover both?** For now the stronger clue decides, the date is marked "probably", and the conflict is shown.
- **Is an occasion "a date that she supplies"?** For now it beats every date in a name, but not a date that she gives to the picture itself.

## Rules that must always hold
1. A date that I give a picture always wins.
2. A date that could be day first or month first keeps both readings until other evidence settles it.
3. When clues disagree, I'm shown the disagreement.
4. A picture known only by its year is never given a day.
5. The day that my files were copied is never passed off as the day of a picture.
6. If the clues are true, the real date is inside the range that I'm given.
7. My pictures are never changed.
