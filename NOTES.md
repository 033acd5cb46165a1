# Notes

## Open questions
None.

## Rules that must always hold
1. A winner is never announced if some ratings of the remaining listings could take the win away.
   With searches.csv, that's the win on the score that's weighted by searches.
2. Nothing that `judge` shows or prints, even the result or an error, says which version has a
   listing. Until I ask for the result, no screen shows a count of searches, and every screen would
   be the same if the two versions changed places, whatever the counts.
3. Two sittings that differ only in which ratings I give show the same screens, until one of them is
   settled.
4. I rate a query and listing once, and that rating counts for both versions. My key rates the pair
   on the screen, undo takes back my latest rating, and no other one changes.
5. A higher position counts for more, and I'm asked first about the listing whose weight differs
   most between the versions, times its query's searches. I'm never asked about one that can't
   change its query's own score, nor, while the winner is open, about a query with 0 searches.
6. Unless I undo, "At most" covers every question before the sitting next stops.
7. A query that's reported as worse is worse however the rest is rated, and no query that could be
   worse is left out of the report.
8. The listing that's named as a worse query's biggest loss has been rated for that query, and no
   other rated listing cost the query more.
9. For the same ratings, the counts of searches never change which queries are reported as worse or
   maybe worse, or a query's "Biggest loss" line.
10. The warnings about exports and searches.csv never change a score, a question or the winner.
11. A rating that the screen has accepted is never lost, even if the program is killed.
12. A key that's pressed after the folder was replaced writes nothing.
13. A study that's accepted never stops on a number that's too large.

## Other rules
### The files
- Queries and ids are compared exactly, apart from any kind of space around them.
- Other columns are ignored and never shown. Two of them are refused only if their headings are
  exactly the same, and not empty.
- A results file is refused if it's empty, isn't UTF-8, names an unknown listing, or gives a query a
  listing twice, a position twice, a position over 10,000 or a gap in its positions. Two listings
  can't share an id.
- `judge` does name a results file that's missing or can't be opened.
- A query that's in only one results file counts as one for which the other version found nothing.
- A link can't lead out of the folder, a searches.csv that's a broken link is refused, and ratings
  can't be saved if ratings.json is a link.

### searches.csv
- The limit of 1,000,000,000 searches is for one row, and a query's rows may add up to more.
- If the file lacks several queries, the first in order of query is named.
- A row that may be miscounted is counted even if it has 0 searches, or repeats another. Spaces
  around its query don't count, even behind an invisible character. A line break is an LF or a CR,
  and one at either end of a query is just a space.

### The questions
- A version that can no longer lose, but can still tie, hasn't won. The questions go on until it's
  sure to finish ahead, or the score is sure to be a tie.
- Of two pairs that can move the score equally, the one whose weight differs more is asked about
  first. After that they go in order of query, and then of listing id. So after `k`, the queries
  with 0 searches come last.
- A query is undecided until it's known to be better, worse or the same. So the screen may count
  more undecided queries than the report lists as maybe worse.
- After seeing the result, start another sitting and press `k` to decide the remaining queries. An
  earlier sitting's ratings can be changed only by editing ratings.json between sittings.

### The report
- Its rows go by the low end of the range times the searches, and then by the low end, the high end
  and the query. One search is singular, even in "Together: 1 of 1 search".
- Ids are ordered as text, both for the questions and for the biggest loss, so "10" comes before
  "9".
- In a query, a title or an id, each control character becomes U+FFFD, and the invisible marks of
  text direction are left out.
- The positions' weights and the warnings about exports take in even a query with 0 searches.

### Saving
- A rating follows its query and listing id, so it's reused when the results or the listing's text
  change, and kept when neither version finds the pair any more.
- A rating or an undo that can't be saved, as when the folder is gone, isn't accepted. The screen
  stays as it was, with a warning until the sitting moves on. If the disk failed at the save's last
  step, ratings.json may hold the change anyway. The next save replaces it, but after quitting
  first, it stands.
- A damaged ratings.json is refused and left as it is, even if it's damaged during a sitting.
- If something else adds or changes a saved rating during a sitting, ratings and undo are refused,
  and the screen says to start again. A rating for the pair on the screen is just replaced, and ones
  that were removed are put back.

### The terminal
- In a short window, the question is cut off from the bottom, to leave room for a warning and the
  keys. A query that's too long for the window is cut off, and doesn't scroll.
- A result that was seen is printed again on quitting. Quitting earlier prints nothing.
- The exit code is 1 for a bad file, a busy folder or no terminal, 2 for a bad command line, and 130
  after Ctrl-C.
