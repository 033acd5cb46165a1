# Which Search Did Better

This program tells a job board which of two versions of its search gives better results. It shows a
reviewer one query and one listing at a time, without saying which version found it, and the
reviewer rates the fit with a key. It asks first about what matters most, stops once the winner
can't change, and reports the queries that got worse.

## Running a comparison
**1. Export the results.** Put these UTF-8 CSV files in a folder, as in example/.

| File | Columns |
|-|-|
| listings.csv | `id` and `title`, and any of `company`, `location`, `pay` and `description` |
| old.csv, new.csv | `query`, `position` (from 1) and `listing` (an id) |
| searches.csv, if you want it | `query` and `searches` |

To follow along, build the program and copy the example:

    stet build
    mkdir tmp/plain
    cp example/*.csv tmp/plain

**2. Check the files.** Run `report` before anyone rates. It says what's wrong with a file, and
warns if the exports differ in their depth or their queries. `judge` won't say what's wrong with a
results file, since that could show which version has a listing.

    tmp/main report tmp/plain

**3. Rate the listings.** One run of `judge` is a sitting. Each rating is saved at once, in the
folder's ratings.json, and the next sitting carries on from there.

    tmp/main judge tmp/plain

| Key | What it does |
|-|-|
| `0` `1` `2` `3` | Rates the listing: no fit, weak, good or great |
| Arrows, Page Up, Page Down | Scroll a long listing or result |
| `u` | Undoes this sitting's last rating. If that opens the winner again, it cancels `k` |
| `k` | Once the winner is settled, keeps rating until every query is decided too |
| Enter | Once the winner is settled, shows the result and ends this sitting's rating |
| `q` | Quits |

Press `0` `0` `1` `3` `3` `1` `3` `3` `3`, and the screen says "It's settled." Then press Enter to
see the result, and `q` to quit.

**4. Read the report.**

    tmp/main report tmp/plain

It prints this:

    The new search did better.
    Final difference, new minus old: +9 to +240
    Not weighted by searches: there's no searches.csv
    Pairs rated: 9 of 29

    Queries that got worse: 0 of 6

    Queries that may be worse, and need more ratings: 3 of 6
      -36 to +24  cdl driver
      -15 to +15  warehouse
       -3 to +51  remote python developer

A pair is a query and a listing. Each range runs from the worst to the best that the unrated pairs
could make it.

A version's score is the sum of each result's rating times its position's weight. The weights are
squares, counted up from the deepest position in either file, so with ten results a query they're
100, 81, 64, … 4, 1.

## Weighing queries by their searches
Every query counts alike, unless the folder has a file named exactly searches.csv. Each query's part
of the score is then multiplied by its searches, so the winner and the order of the questions follow
your traffic. Try it on a fresh copy of the example:

    mkdir tmp/weighted
    cp example/*.csv tmp/weighted
    cat > tmp/weighted/searches.csv <<END
    query,searches
    warehouse,5000
    cdl driver,2000
    night shift nurse,1000
    part time barista,600
    remote python developer,399
    entry level accountant,1
    plumber,3000
    END
    tmp/main judge tmp/weighted

Press `1` `3` `0` `0` and `q`, and then run:

    tmp/main report tmp/weighted

The report begins:

    The winner isn't settled yet.
    Final difference, new minus old: -199,397 to +75,400
    Weighted by searches: 9,000 of the 12,000 in searches.csv
    Pairs rated: 4 of 29

    Queries that got worse: 1 of 6
      -10  5,000 searches  warehouse
        Biggest loss: -15 on Forklift Operator (405), rated 3, old position 2, new position 3
      Together: 5,000 of 9,000 searches

"plumber" is in neither results file, so it adds only to the 12,000. A query's own points are always
those of a single search. "Biggest loss" names the rated listing that cost the query most, with or
without searches.csv. A sitting's result leaves that line out.

## Limits
- **A listing's id has to stay the same between exports,** because a rating follows the id. If the
  id is given to another job, that job gets the rating.
- **Export both versions to the same depth,** and only as deep as people look. An export that's cut
  short looks like a worse search, and there's no warning if a query merely has fewer results.
- **A query with 0 searches can still change the winner.** Its ratings have no say, but its depth
  counts toward the weights, and that can reverse the winner.
- **A damaged count can change the winner.** Queries are compared exactly, so `Chef,5000` doesn't
  count for "chef", and the report warns of that. It can't warn of a last row that's cut short at
  `chef,50`, of `chef,5,000` spilling into a spare column, or of stray quotes in a spare column that
  hide the rows between them.
- **Leave the folder alone during a sitting.** A change to a CSV file takes effect only at the next
  sitting. While another folder has taken its name, ratings and undo are refused. A folder or a
  ratings.json that's replaced in the middle of a save can go unnoticed.
- **Every key counts,** even a held one. You can type ahead, but you can also rate by accident.
- **Keep `report` from anyone who may still rate,** since it can say which version has a listing.
- **Some hints remain.** A reviewer who recognizes a listing from the live search could learn about
  the others from the order of the questions, from when the winner settles, which `u` lets them
  probe, from the undecided queries and their questions, or from the numbers in an earlier result.
- **The verdict is about these queries and ratings.** It isn't a test of statistical significance.
- **A large study is slower.** Measured by hand, 100,000 results a version load in 0.2 s and take
  25 ms a key. A million take 2 to 3 s, 0.2 to 0.4 s a key and up to 900 MB.

NOTES.md has the finer rules.

## What's proved
These hold for any results, ratings and counts of searches. `stet prove` checks them.
- **Blindness.** If the versions changed places, you'd get the same questions until you asked for
  the result. While the winner is open, they depend on which pairs are rated, and not on the ratings
  that you gave. `judge` never calls the code that gives `report` its full text, or the details
  of a mistake in a results file.
- **The winner.** However the rest is rated, the final difference stays within its range, a declared
  winner has the higher score, and a declared tie stays one. A sitting offers the result as soon as
  the winner can't change, unless you've pressed `k`, and never before.
- **The score.** A higher position has more weight, and a pair's one rating counts for both
  versions. If searches.csv is accepted, no ratings take either score over 10^18.
- **The questions.** While the winner is open, you're asked about the unrated pair that can move the
  difference most, and never about one that can't move it. Unless you undo, "At most" covers every
  question before the sitting next stops.
- **Rating and undo.** The digit that you press rates the pair that's being asked about, and undo
  takes back this sitting's latest rating. Neither changes another rating, and nothing changes once
  the result is seen.
- **The queries.** One that's found to be worse is worse however the rest is rated, and any that
  could end up worse is classed as worse or maybe worse. Each worse query has a biggest loss, and no
  other rated listing cost it more. The counts of searches change none of this. After `k`, the
  questions go on until every query is decided.
- **Saving.** A sitting starts from all the saved ratings, and moves on from a rating or an undo
  only once that's saved. Before each save, it checks the folder and reads the ratings again. It
  keeps all that it finds, except for the pair on the screen and the one being undone. Nothing else
  writes a file.

## What's only tested
The proofs cover working out the answers. `stet test --scripts` tests the rest:
- **Reading the files** is tested, including which version is called old, finding each query's
  count, and that good files are accepted. A bad row or a damaged ratings.json is refused as it's
  read.
- **The screen and the report** are compared with a slow model that tries every rating. Other tests
  cover the listings' titles, the warnings, and that no text can send codes to the terminal.
- **That the drawing is blind** is tested by playing sittings again with the versions swapped, other
  ratings or other counts. Tests also check that the result names no listing, and that `judge`
  refuses any damaged results file in the same words.
- **That an accepted rating survives** a kill, a power cut or a failing disk is tested in
  simulation. So are turning away a second reviewer, and telling a replaced folder from the first.
- **That the sums fit in a whole number** is tested on the largest scores, and checked as the
  program runs. An overflow would stop it, and the proofs say nothing of a run that stops.

Nothing checks whether the time that a key takes could hint at a version.
