# Which Search Did Better

A blind judging queue for two versions of a job search. It shows one query and one listing, and you
rate the fit with a key. It asks first about what matters most, stops once the winner can't change,
and reports the queries that got worse.

    stet build
    tmp/main judge example     # rate listings
    tmp/main report example    # print the result so far

| Key | What it does |
|-|-|
| `0` `1` `2` `3` | Rates the listing: no fit, weak, good or great |
| Arrows, Page Up, Page Down | Scroll a long listing or result |
| `u` | Undoes this sitting's last rating |
| `k` | Once the winner is settled, keeps rating until every query is decided too |
| Enter | Once the winner is settled, shows the result and ends this sitting's rating |
| `q` | Quits. Each rating is already saved, and the next sitting carries on |

With sensible ratings, the example is settled after about nine questions:

    The new search did better.
    Final difference, new minus old: +9 to +240
    Pairs rated: 9 of 29

    Queries that got worse: 0 of 6

    Queries that may be worse, and need more ratings: 3 of 6
      -36 to +24  cdl driver
      -15 to +15  warehouse
       -3 to +51  remote python developer

`report` names the versions, so keep it from the reviewer until they've finished.

## Your own results
Put three UTF-8 CSV files in a folder, as in example/. The ratings are saved there, in ratings.json.

| File | Columns |
|-|-|
| listings.csv | `id` and `title`, and any of `company`, `location`, `pay` and `description` |
| old.csv, new.csv | `query`, `position` (from 1) and `listing` (an id) |

## The score
A version's score is the sum of each result's rating times its position's weight. The weights are
squares, counted up from the lowest position in either file, so with ten results a query they're
100, 81, 64, … 4, 1. Export both versions to the same depth, and only as deep as people look.

The best and worst final difference come from giving every unrated pair the rating that most helps
one version, and then the other. While you rate, they're shown for "the leader", who isn't named.
The verdict is about these queries and your ratings. It isn't a test of statistical significance.

## What's proved
These hold for any results and ratings. They start from the rows that were read from the files, and
stop at what a sitting hands to the screen, or at the numbers that the report is worded from.
- **Blindness.** Two sittings whose versions have changed places hand the screen the same questions,
  margins and counts until the result is asked for. That holds from any saved ratings, and after any
  rating, undo, `k` or Enter, given that each save works for both or fails for both. The screen's
  code reads no file for itself.
- **The winner.** However the rest is rated, the difference stays within the best and worst, a
  declared winner has the higher score, and a declared tie stays one. Some ratings reach the best
  and some the worst. A sitting offers the result only when the winner can't change, and unless `k`
  was pressed, as soon as that's so.
- **The score.** A higher position has more weight, and a pair's one rating counts for both versions.
- **The questions.** While the winner is open, a sitting asks about the unrated pair whose weight
  differs most between the versions, with ties going by query and listing id. It never asks about
  one that both place alike. The listing that it gives the screen is that pair's, and the margin and
  counts are up to date.
- **Rating and undo.** A rating goes to the pair that's being asked about, and undo takes back this
  sitting's latest. Neither changes another rating, and nothing changes once the result is seen.
  The screen rates, undoes, keeps rating or reveals only at that action's key, and a rating is the
  digit that was pressed.
- **The queries.** One that's classed as worse is worse however the rest is rated, and any that could
  end up worse is classed as worse or as maybe worse. After `k` the questions come from the undecided
  queries, in the same order, until there are none. No query is then classed as maybe worse.
- **Saving.** A rating or an undo takes effect only if the new ratings were saved, and is refused
  only if that save failed. Nothing else writes a file. A sitting takes the folder's lock before it
  reads the saved ratings, and starts from all that it read.

## What's checked at run time
- A bad row or a damaged ratings.json is refused as it's read.
- The sums aren't proved to fit in a whole number, though the limit on positions keeps them far
  inside one. An overflow would stop the program, and the proofs say nothing of a run that stops.

## What's only tested
- That the screen draws what it's handed and each key works. Generated sittings, with `k`, undo,
  restarts and failed saves, are compared after each key with a model that tries every rating.
- That the drawing is blind too, including the warning after a failed save. Such sittings are played
  twice, with the versions swapped, and every screen before the result has to match.
- The report's words, ranges, counts and order, against the same model.
- Reading the CSV files, and that ratings.json reads back as it was written.
- That an accepted rating survives a kill, a power cut or a failing disk, in simulation, and that a
  second reviewer in the same folder is turned away.

Nothing checks whether the time that a key takes could hint at a version.

Measured by hand, 100,000 results a version load in 0.2 s and take 25 ms a key. A million take 2 s,
0.2 s a key and 560 MB.
