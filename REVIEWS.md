# Reviews

## 2027-01-08: independent review
The built program was tried on a real terminal, with odd CSV (headings, quotes, control characters,
Unicode, files cut short or given twice), links, files and folders replaced in use, pastes, signals,
small windows, a failing sync, a 1 MB description and a million results a version.

### Bugs, all now fixed
1. **A key erases ratings that the sitting never read.** Start a sitting on example/, copy a backup
   with four ratings to ratings.json, and press `1`. The four should be kept, but one is left, with
   no warning. If the folder is replaced by a copy, a second reviewer also gets past the lock, and
   one key of the first took their settled study from nine ratings to two. That breaks rule 6.
2. **A space that isn't ASCII makes one query into two.** Give both versions the same result for
   "chef", with a no-break or ideographic space after it in old.csv. NOTES.md says that spaces around
   a query don't count, so it's a tie with nothing to ask. The program asks twice about what looks
   like one pair, and after two 3s reports that "chef" got worse.
3. **In a short window, a failed save gives no warning.** At 80 by 12, press `3` while saves fail.
   NOTES.md promises a warning, but the screen doesn't change. The line of keys is missing too.

### Put to the owner, and since settled
The first three were fixed, and the owner chose to keep the rest. This is what the review found.

1. **The margin on the screen lets a reviewer work out the versions.** Rating 3, reading the margin
   and pressing `u` shows which side a listing is on. Told only that the example's first listing is
   the old search's, a script that read just the screen made either version win in eight ratings.
   Anyone who knows the live search could do the same. Showing the margin only in the result is
   recommended. That would leave two weak hints: when it settles, and the count of undecided queries.
2. **An export that's cut short, or less deep, counts as a worse search, with no warning.** With the
   example's new.csv cut to two rows, three queries "got worse". One ranking that's exported 10 deep
   and 20 deep gives the deeper file the win. A search can really find less, so the program can't
   refuse this, but the report could give each file's depth and number of queries.
3. **A column that's headed `Description` or `Company` is silently ignored,** so the reviewer rates
   by the title alone. Headings could be matched whatever their case.
4. **A held key rates listings that nobody has read.** A burst of 3s settled the example, and after
   quitting they can't be undone. A Delete key whose code arrived in two parts, 0.3 s apart, also
   counted as a 3. Ignoring keys just after a new question would help, but would stop typing ahead.
5. **A rating that's "Not saved" can still count.** With the folder's sync failing, `3` and then `q`
   left the rating in the report, as NOTES.md says. The warning could say "may not be saved".
6. **Links are refused.** A listings.csv that links out of the folder can't be read, and a linked
   ratings.json is never saved. Both give an error, and nothing is lost. Following links would let
   studies share files, but a planted link could then reach others.
7. **A very long query can't be read in full.** At 80 by 24 it's cut off after about 850 characters,
   and leaves the listing one row. It could scroll, as the listing does.

### What the claims permit
- Blindness means that swapping the versions changes nothing, which permitted the first point above.
  Another claim now rules that out.
- Each of these slips passed `stet prove`, and was caught by tests: exchanging old.csv and new.csv,
  saving the ratings over old.csv, taking a lock that lets others in, and rating twice at one key.
- A key took 10.4 ms for one version's listings and 10.3 ms for the other's, with a spread of 1 ms
  over 300 keys, so its timing gave no hint.
- An overflow would take some 30 billion results.

## 2027-01-08: second review, after searches.csv and the biggest loss
`report` matched a separate model on 3,000 random studies, with ties, odd ids and counts from 0 to
1,000,000,000. The built program was also tried with odd counts and CSV, control characters in
queries, titles and ids, a 1 MB title, a million rated pairs, and scores on both sides of 10^18. On a
real terminal, it was tried with `k` and undo, long results, resizing, Ctrl-Z, a second reviewer,
links, and ratings.json damaged, removed or replaced during a sitting.

### Bugs
One was found, and it's minor. No score or rating is affected.

1. **After `k` and undo, "At most 1 question to go" is followed by eleven.** For "chef", with 5
   searches, old.csv has a and new.csv has b. For "nurse", with 0, old.csv has c, d, e, f, g and
   new.csv has h, i, j, k, l. Press `1`, `2`, `k` and `u`. The screen says "At most 1 question to go".
   Press `2`, and it goes straight on to "At most 10 questions to go", with no offer of the result.
   Answering `2` each time, all ten are asked. "At most" has to cover the questions that come before
   the sitting next stops, so it should have said 11, or stopped after one.

### For the owner to decide
Each of these follows README.md or NOTES.md, and could still hurt someone.

1. **A query with 0 searches can change the winner, by its depth.** "chef" has 1,000 searches. Old
   has a (rated 3) and b (0), and new has c (2) and d (2). "nurse" has 0 searches, and the same
   results in both files. With two results for "nurse", old wins by 2,000 and "chef" got worse. With
   four, new wins by 2,000 and nothing got worse. Neither report warns. NOTES.md says that such a
   query counts toward the weights, but README.md says that it "has no say in the winner". Either
   the weights could leave it out, or README.md could say so.
2. **A count that's partly lost can reverse the winner, with no warning.** "chef" loses 3 points a
   search and has 5,000 searches, and "nurse" gains 3 and has 900, so old wins by 12,300. New wins
   in each of these cases, and only the totals and counts in the report give a hint:
   - searches.csv has `chef,10` and `Chef,5000`, as a raw log might. The report could warn of a row
     that differs from a query only in its capitals.
   - The file is cut short in its last row, at `chef,50`. It could warn of a missing last line break.
   - The headings are `query,searches,note`, and the row is `chef,5,000`, which is read as 5.
3. **A listing that's new under an old id keeps the old rating.** With a rated 3 for "chef" and then
   retitled, the study stays settled, and reports "Biggest loss: -3 on Reptile Keeper (a), rated 3".
   That matters if the exports number their listings afresh each time. Saving the title with the
   rating would let the program notice.
4. **An export that loses just its last row loses the comparison.** With the same two results for
   each of two queries, and new.csv's last row gone, old wins with no warning, and a good listing is
   blamed as "not in new". The report could count the queries that have fewer results in one file.
5. **Queries that look the same can count as two.** "café" with its accent encoded in two ways, or
   "head chef" with a no-break space inside, is reported as worse though both versions found the same.
   The report does warn of queries in one file only, but doesn't name them.
6. **A rating that something else writes during a sitting can be lost in two ways.** `u` erases one
   for the pair on the screen, where NOTES.md says only that it's "replaced". And a ratings.json that
   was put in place during a save was overwritten. Neither gave a warning.

### What the claims permit
- The number of questions to go is proved to count certain pairs, and not to be a limit on what's
  asked. That permits the bug above.
- No claim says what the report holds. It could leave out a worse query, or take its winner from the
  score that isn't weighted, with every claim still true. The tests compare both with the model.
- The claim about saving leaves out the pair on the screen even for an undo, as in point 6.

## 2027-01-08: third review, where the second didn't look
On a real terminal, 900 random sittings matched a separate model in their saved ratings and winner.
They were typed ahead, with `k`, undo, restarts, and counts that changed between sittings. The built
program was also tried with:
- 3,500 keys in one burst, 100 kills while rating, a closed terminal, a file that can't grow, and
  piping `report` into `judge`.
- Mouse, keypad and Alt keys, a terminal's own replies, scrolling between questions, narrow windows,
  and descriptions of 100,000 lines or one 1 MB word.
- A hand-edited ratings.json, with repeated, unknown and missing fields and odd numbers.
- Byte-order marks, other encodings and line endings, stray quotes, 100,000 columns, odd folder
  names, and every Unicode character in queries, titles and ids, through the report and a save.

### Bugs
No new one was found. The second review's "At most 1 question to go" is still there.

### For the owner to decide
Each of these follows README.md or NOTES.md, or isn't covered there, and could hurt someone. In the
first two, "chef" loses 3 points a search and has 5,000 searches or more, and "nurse" gains 3 and
has 900, so old should win.

1. **A searches.csv with a slightly wrong name is ignored.** Named `Searches.csv`, `searches.CSV` or
   `searches.csv.csv`, it gives "The two searches tied". The only hint is that the "Weighted by"
   line is missing. The report could say when it isn't weighted, or warn of such a name.
2. **Two more ways to lose a count and reverse the winner.** With `chef,10` and `chef,5000` in
   searches.csv, new wins by 2,670 with no warning in each of these cases:
   - A log that doesn't escape quotes has `"head cook,3` on the line before `chef,5000`, and
     `sous cook",2` on the line after. That's valid CSV for one query of three lines, so even the
     file's total leaves out the 5,000. A query with a line break could bring a warning.
   - The second "chef" has a byte-order mark before it, as when files are joined, or a zero-width
     space after it. Neither can be seen, and neither is trimmed.
3. **A sitting doesn't notice that its study has been replaced.**
   - Exchange old.csv and new.csv during a sitting, as if mending a mix-up. Its result says "The old
     search did better", and `report` straight afterward says new. NOTES.md says only of the counts
     that they're read at the start.
   - After two ratings, move the folder aside and put a fresh study under its name. The next key
     saves all three ratings in the fresh study, and the moved one never gets the third. The fresh
     one had two of the same pairs, and so reported a winner before anyone had opened it.
4. **An undo that's "Not saved" can still remove a rating from a result that's then seen.** For
   "chef", old has a and new has b. Press `3` and `0`, and then `u` with the folder's sync failing.
   The screen warns and stays settled. Enter clears the warning and gives old the win, with 2 of 2
   pairs rated. After `q`, `report` has 1 of 2, and no winner. NOTES.md allows this, though rule 6
   says that an accepted rating is never lost. Saving again before the result would close the gap.
5. **Columns with other usual names are dropped without a word.** With `job_description` and
   `salary` in listings.csv, the reviewer rates by the title alone. Running `report` first, as
   README.md advises, doesn't show that. It could list the columns that were ignored.
6. **An error from `judge` can say which version has a listing,** as in `new.csv: the query "chef"
   has the listing "head-chef" twice`. That matters only if the reviewer starts the program and
   the ids can be matched to titles. It isn't among README.md's "hints that remain".

## Since the third review
The second review's bug is fixed, and so is the third's point 6. A report now says when it isn't
weighted, and warns of doubtful counts (the third's points 1 and 2, and the capitals in the second's
point 2). A replaced folder is refused (the third's point 3). README.md gives the limits that remain
of those points.
