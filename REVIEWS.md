# Reviews

## 2027-01-08: independent review
The built program was tried on a real terminal, with odd CSV (headings, quotes, control characters,
Unicode, files cut short or given twice), links, files and folders replaced in use, pastes, signals,
small windows, a failing sync, a 1 MB description and a million results a version.

### Bugs, all now fixed
1. **A key erases ratings that the sitting never read.** Start a sitting on example/, copy a backup
   with four ratings to ratings.json, and press `1`. The four should be kept, but one is left, with
   no warning. If the folder is replaced by a copy, a second reviewer also gets past the lock, and
   one key of the first took their settled study from nine ratings to two. That breaks rule 6.
2. **A space that isn't ASCII makes one query into two.** Give both versions the same result for
   "chef", with a no-break or ideographic space after it in old.csv. NOTES.md says that spaces around
   a query don't count, so it's a tie with nothing to ask. The program asks twice about what looks
   like one pair, and after two 3s reports that "chef" got worse.
3. **In a short window, a failed save gives no warning.** At 80 by 12, press `3` while saves fail.
   NOTES.md promises a warning, but the screen doesn't change. The line of keys is missing too.

### Put to the owner, and since settled
The first three were fixed, and the owner chose to keep the rest. This is what the review found.

1. **The margin on the screen lets a reviewer work out the versions.** Rating 3, reading the margin
   and pressing `u` shows which side a listing is on. Told only that the example's first listing is
   the old search's, a script that read just the screen made either version win in eight ratings.
   Anyone who knows the live search could do the same. Showing the margin only in the result is
   recommended. That would leave two weak hints: when it settles, and the count of undecided queries.
2. **An export that's cut short, or less deep, counts as a worse search, with no warning.** With the
   example's new.csv cut to two rows, three queries "got worse". One ranking that's exported 10 deep
   and 20 deep gives the deeper file the win. A search can really find less, so the program can't
   refuse this, but the report could give each file's depth and number of queries.
3. **A column that's headed `Description` or `Company` is silently ignored,** so the reviewer rates
   by the title alone. Headings could be matched whatever their case.
4. **A held key rates listings that nobody has read.** A burst of 3s settled the example, and after
   quitting they can't be undone. A Delete key whose code arrived in two parts, 0.3 s apart, also
   counted as a 3. Ignoring keys just after a new question would help, but would stop typing ahead.
5. **A rating that's "Not saved" can still count.** With the folder's sync failing, `3` and then `q`
   left the rating in the report, as NOTES.md says. The warning could say "may not be saved".
6. **Links are refused.** A listings.csv that links out of the folder can't be read, and a linked
   ratings.json is never saved. Both give an error, and nothing is lost. Following links would let
   studies share files, but a planted link could then reach others.
7. **A very long query can't be read in full.** At 80 by 24 it's cut off after about 850 characters,
   and leaves the listing one row. It could scroll, as the listing does.

### What the claims permit
- Blindness means that swapping the versions changes nothing, which permitted the first point above.
  Another claim now rules that out.
- Each of these slips passed `stet prove`, and was caught by tests: exchanging old.csv and new.csv,
  saving the ratings over old.csv, taking a lock that lets others in, and rating twice at one key.
- A key took 10.4 ms for one version's listings and 10.3 ms for the other's, with a spread of 1 ms
  over 300 keys, so its timing gave no hint.
- An overflow would take some 30 billion results.
