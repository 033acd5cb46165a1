# Which Search Did Better

A blind judging queue for two versions of a job search. It shows one query and one listing, and you
rate the fit with a key. It asks first about what matters most, stops once the winner can't change,
and reports the queries that got worse.

    stet build
    tmp/main judge example     # rate listings
    tmp/main report example    # print the result so far

| Key | What it does |
|-|-|
| `0` `1` `2` `3` | Rates the listing: no fit, weak, good or great |
| Arrows, Page Up, Page Down | Scroll a long listing or result |
| `u` | Undoes this sitting's last rating |
| `k` | Once the winner is settled, keeps rating until every query is decided too |
| Enter | Once the winner is settled, shows the result and ends this sitting's rating |
| `q` | Quits. Each rating is already saved, and the next sitting carries on |

With sensible ratings, the example is settled after about nine questions:

    The new search did better.
    Final difference, new minus old: +9 to +240
    Pairs rated: 9 of 29

    Queries that got worse: 0 of 6

    Queries that may be worse, and need more ratings: 3 of 6
      -36 to +24  cdl driver
      -15 to +15  warehouse
       -3 to +51  remote python developer

`report` names the versions, so keep it from the reviewer until they've finished.

## Your own results
Put three UTF-8 CSV files in a folder, as in example/. The ratings are saved there, in ratings.json.

| File | Columns |
|-|-|
| listings.csv | `id` and `title`, and any of `company`, `location`, `pay` and `description` |
| old.csv, new.csv | `query`, `position` (from 1) and `listing` (an id) |

## The score
A version's score is the sum of each result's rating times its position's weight. The weights are
squares, counted up from the lowest position in either file, so with ten results a query they're
100, 81, 64, … 4, 1. Export both versions to the same depth, and only as deep as people look.

The best and worst final difference come from giving every unrated pair the rating that most helps
one version, and then the other. While you rate, they're shown for "the leader", who isn't named.
The verdict is about these queries and your ratings. It isn't a test of statistical significance.

## What's proved
These hold for any results and ratings, once they've been read from the files.
- However the rest is rated, the difference stays within the best and worst, a declared winner has
  the higher score, and a declared tie stays one. A sitting offers the result only when one of those
  is declared.
- A higher position has more weight, and a pair's one rating counts for both versions.
- The queue picks an unrated pair whose weight differs most between the versions, and never one that
  both place alike. It doesn't run out while the winner is open.
- A query that's classed as worse is worse however the rest is rated, and any that could end up
  worse is classed as worse or as maybe worse.
- The step that changes the ratings takes effect only if its save succeeded.

## What's only tested
- Blindness. Generated sittings are played twice, with the versions swapped, and every screen before
  the result has to match. Only the formula for the leader's margin is proved to treat both alike.
- That the questions stop as soon as the winner can't change, and that the report's words follow the
  verdicts. Both are compared with trying every rating of small studies.
- Reading the files, the keys, undo, and which queries `k` asks about.
- That an accepted rating survives a kill, a power cut or a failing disk, in simulation, and that a
  second reviewer in the same folder is turned away.

Measured by hand, 100,000 results a version load in 0.2 s and take 25 ms a key. A million take 2 s,
0.2 s a key and 560 MB.
