# Reviews

## 2027-01-08: independent review
The built program was tried on a real terminal, with odd CSV (headings, quotes, control characters,
Unicode, files cut short or given twice), links, files and folders replaced in use, pastes, signals,
small windows, a failing sync, a 1 MB description and a million results a version.

### Bugs
1. **A key erases ratings that the sitting never read.** Start a sitting on example/, copy a backup
   with four ratings to ratings.json, and press `1`. The four should be kept, but one is left, with
   no warning. If the folder is replaced by a copy, a second reviewer also gets past the lock, and
   one key of the first took their settled study from nine ratings to two. That breaks rule 6.
2. **A space that isn't ASCII makes one query into two.** Give both versions the same result for
   "chef", with a no-break or ideographic space after it in old.csv. NOTES.md says that spaces around
   a query don't count, so it's a tie with nothing to ask. The program asks twice about what looks
   like one pair, and after two 3s reports that "chef" got worse.
3. **In a short window, a failed save gives no warning.** At 80 by 12, press `3` while saves fail.
   NOTES.md promises a warning, but the screen doesn't change. The line of keys is missing too.
