# Notes

## Open questions
None.

## Rules that must always hold
1. A winner is never announced if some ratings of the remaining listings could take the win away.
   With searches.csv, that's the win on the score that's weighted by searches.
2. Nothing that `judge` shows or prints, even the result or an error, says which version has a
   listing. Until I ask for the result, no screen shows a count of searches, and every screen would
   be the same if the two versions changed places, whatever the counts.
3. Two sittings that differ only in which ratings I give show the same screens, until one of them is
   settled.
4. I rate a query and listing once, and that rating counts for both versions. My key rates the pair
   on the screen, undo takes back my latest rating, and no other one changes.
5. A higher position counts for more, and I'm asked first about the listing whose weight differs
   most between the versions, times its query's searches. I'm never asked about one that can't
   change its query's own score, nor, while the winner is open, about a query with 0 searches.
6. Unless I undo, "At most" covers every question before the sitting next stops.
7. A query that's reported as worse is worse however the rest is rated, and no query that could be
   worse is left out of the report.
8. The listing that's named as a worse query's biggest loss has been rated for that query, and no
   other rated listing cost the query more.
9. For the same ratings, the counts of searches never change which queries are reported as worse or
   maybe worse, or a query's "Biggest loss" line.
10. The warnings about exports and searches.csv never change a score, a question or the winner.
11. A rating that the screen has accepted is never lost, even if the program is killed.
12. A key that's pressed after the folder was replaced writes nothing.
13. A study that's accepted never stops on a number that's too large.

## Other rules
### The files
- Any kind of space around a query or an id doesn't count. Ids are otherwise compared exactly, as
  queries are.
- Headings may have any capitals from A to Z, and any kind of space around them. A file with two
  headings for a column that's read is refused.
- Other columns are ignored and never shown. Two of them are refused only if their headings are
  exactly the same, and not empty.
- A results file is refused if it's empty, isn't UTF-8, names an unknown listing, or gives a query a
  listing twice, a position twice, a position over 10,000 or a gap in its positions. Two listings
  can't share an id.
- `judge` does name a results file that's missing or can't be opened.
- A query that's in only one results file counts as one for which the other version found nothing.
- A link can't lead out of the folder, a searches.csv that's a broken link is refused, and ratings
  can't be saved if ratings.json is a link.

### searches.csv
- A row's count is a whole number from 0 to 1,000,000,000. A query's rows add up, and may come to
  more.
- The file is refused if it can't be read, has a bad row, lacks a query that's in the results or
  gives them all 0, or if a version's score with every rating 3 would be over 10^18. If it lacks
  several queries, the first in order of query is named.
- Counts aren't saved. If they change, the ratings are reused, and the winner may open again.
- The result and `report` say how many rows may be miscounted, and give the first one's line. Such a
  row's query is in neither results file, and either has an LF or a CR inside, or would match one
  but for capitals from A to Z, byte-order marks, zero-width spaces and the spaces around it, even
  behind those. It's counted even if it has 0 searches, or repeats another row.

### The questions
- A version that can no longer lose, but can still tie, hasn't won. The questions go on until it's
  sure to finish ahead, or the score is sure to be a tie.
- Of two pairs that can move the score equally, the one whose weight differs more is asked about
  first. After that they go in order of query, and then of listing id. So after `k`, the queries
  with 0 searches come last.
- No screen before the result names a version or gives a score. "At most" counts the unrated pairs
  that can move the final difference, or after `k`, an undecided query's own.
- A query is undecided until it's known to be better, worse or the same. So the screen may count
  more undecided queries than the report lists as maybe worse.
- After seeing the result, start another sitting and press `k` to decide the remaining queries. An
  earlier sitting's ratings can be changed only by editing ratings.json between sittings.

### The report
- Its rows go by the low end of the range times the searches, and then by the low end, the high end
  and the query. One search is singular, even in "Together: 1 of 1 search".
- Only a query that's known to be worse has a biggest loss. A listing's points are its rating times
  its weight in the new version, less the same in the old, so the loss can be more than the query's
  own. The line ends with "not in new" if the new version lacks the pair.
- Of two listings that cost a query equally, the first by id is named. Ids are ordered as text, as
  for the questions, so "10" comes before "9".
- In a query, a title or an id, each control character becomes U+FFFD, and the invisible marks of
  text direction are left out.
- The warnings about exports are in the result too. They give each file's deepest position, or how
  many of its queries the other lacks, and take in even a query with 0 searches.

### Saving
- A rating is kept even when neither version finds its pair any more.
- A rating or an undo that can't be saved, as when the folder is gone, isn't accepted. The screen
  stays as it was, with a warning until the sitting moves on. If the disk failed at the save's last
  step, ratings.json may hold the change anyway. The next save replaces it, but after quitting
  first, it stands.
- Even an exact copy of the folder counts as another folder, and then neither one is changed.
- A damaged ratings.json is refused and left as it is, even if it's damaged during a sitting.
- If something else adds or changes a saved rating during a sitting, ratings and undo are refused,
  and the screen says to start again. A rating for the pair on the screen is just replaced, and ones
  that were removed are put back.

### The terminal
- In a short window, the question is cut off from the bottom, to leave room for a warning and the
  keys. A query that's too long for the window is cut off, and doesn't scroll.
- A result that was seen is printed again on quitting. Quitting earlier prints nothing.
- The exit code is 1 for a bad file, a busy folder or no terminal, 2 for a bad command line, and 130
  after Ctrl-C.
