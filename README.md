# Which Search Did Better

A blind judging queue for two versions of a job search. It shows one query and one listing, and you
rate the fit with a key. It asks first about what matters most, stops once the winner can't change,
and reports the queries that got worse.

    stet build
    tmp/main judge example     # rate listings
    tmp/main report example    # print the result so far

| Key | What it does |
|-|-|
| `0` `1` `2` `3` | Rates the listing: no fit, weak, good or great |
| Arrows, Page Up, Page Down | Scroll a long listing or result |
| `u` | Undoes this sitting's last rating. If that opens the winner again, it cancels `k` |
| `k` | Once the winner is settled, keeps rating until every query is decided too |
| Enter | Once the winner is settled, shows the result and ends this sitting's rating |
| `q` | Quits. Each rating is already saved, and the next sitting carries on |

Every key counts, even a held one, so you can type ahead. If you rate a listing by accident, `u`
takes it back.

With sensible ratings, the example is settled after about nine questions:

    The new search did better.
    Final difference, new minus old: +9 to +240
    Not weighted by searches: there's no searches.csv
    Pairs rated: 9 of 29

    Queries that got worse: 0 of 6

    Queries that may be worse, and need more ratings: 3 of 6
      -36 to +24  cdl driver
      -15 to +15  warehouse
       -3 to +51  remote python developer

`report` can say which version has a listing, so keep it from anyone who may still rate.

## Why a query got worse
Under each query that got worse, `report` names the rated listing that cost it most. A sitting's
result is the report without these lines, and names no listing.

    Queries that got worse: 1 of 6
      -10  warehouse
        Biggest loss: -15 on Forklift Operator (405), rated 3, old position 2, new position 3

- A listing's points are its rating times its weight in the new version, less its rating times its
  weight in the old. They're those of a single search, even with searches.csv. Other listings may
  have gained, so the loss can be more than the query's own.
- An unrated listing is never named, so more ratings can change the line.
- The line ends with "not in new" if the new version doesn't have the listing for that query.
- A query that only may be worse has no such line.

## Your own results
Put your UTF-8 CSV files in a folder, as in example/. The ratings are saved there, in ratings.json.

| File | Columns |
|-|-|
| listings.csv | `id` and `title`, and any of `company`, `location`, `pay` and `description` |
| old.csv, new.csv | `query`, `position` (from 1) and `listing` (an id) |
| searches.csv, if you want it | `query` and `searches` |

Headings may have any capitals from A to Z, and any kind of space around them. A file with two
headings for one of these columns is refused.

A sitting reads the CSV files when it starts, so a change to one takes effect at the next sitting.
While the folder's name leads to a different folder, even an exact copy, ratings and undo are refused
and neither folder changes. That's checked at each key, so it can miss a folder that's replaced in
the middle of a save.

Run `report` once before anyone rates. If a results file has a mistake, `report` says what it is.
`judge` says only that there is one, since the details could show which version has a listing.

A broken export can also look like a worse search, so the result and `report` warn if the files
differ in their deepest position, or if either has a query that the other lacks:

    Check the exports. Deepest position: old 4, new 2.
    Check the exports. Queries in one file only: old 5, new 0.

A search can really find less, so nothing is refused and no score changes. A query that merely has
fewer results in one file goes unnoticed.

## Weighing queries by their searches
Every query counts alike, unless the folder has a file named exactly searches.csv. The third line of
the result and of `report` says whether one was used. To try one on a copy of the example:

    cp -r example tmp/weighted
    cat > tmp/weighted/searches.csv <<END
    query,searches
    warehouse,3000
    cdl driver,2000
    night shift nurse,1000
    part time barista,600
    remote python developer,399
    entry level accountant,1
    plumber,3000
    warehouse,2000
    END
    tmp/main judge tmp/weighted

The winner and the order of the questions then follow your traffic. Each query's own range is still
that of a single search. After `1`, `3`, `0` and `0`, `report` begins:

    The winner isn't settled yet.
    Final difference, new minus old: -199,397 to +75,400
    Weighted by searches: 9,000 of the 12,000 in searches.csv
    Pairs rated: 4 of 29

    Queries that got worse: 1 of 6
      -10  5,000 searches  warehouse
        Biggest loss: -15 on Forklift Operator (405), rated 3, old position 2, new position 3
      Together: 5,000 of 9,000 searches

- A count is a whole number from 0 to 1,000,000,000, and a query's rows add up. A query that's in
  neither results file, like "plumber", adds only to the file's total.
- A query with 0 searches has no say in the winner, and isn't asked about until that's settled. Then
  `k` asks about it, and the report lists it if it's worse or may be.
- Counts aren't saved. If you change them, the ratings are reused, and the winner may open again.
- The file is refused if it can't be read, has a bad row, lacks a query that's in the results or
  gives them all 0, or if a version's score with every rating 3 would be over 10^18.

Queries are compared exactly, so `Chef,5000` doesn't count for "chef". The result and `report` warn
of such rows, and no score changes:

    Check searches.csv. Rows that may be miscounted: 1, the first on line 4.

That counts each row whose query is in neither results file, and either has a line break inside, as
stray quotes can cause, or would match one but for capitals from A to Z, byte-order marks and
zero-width spaces.

Other damage can look like a good row, and change the winner with no warning. A last row that's cut
short at `chef,50` counts as 50, and `chef,5,000` counts as 5 if it spills into a spare column.
Stray quotes in a spare column can hide the rows between them.

## The score
A version's score is the sum of each result's rating times its position's weight. The weights are
squares, counted up from the lowest position in either file, so with ten results a query they're
100, 81, 64, … 4, 1. Export both versions to the same depth, and only as deep as people look. With
searches.csv, each query's part of the score is multiplied by its searches.

The best and worst final difference come from giving every unrated pair the rating that most helps
one version, and then the other. Only the result and `report` give them. The verdict is about these
queries and your ratings. It isn't a test of statistical significance.

## The hints that remain
No screen before the result names a version, or gives a score or a count of searches. But a reviewer
who recognizes a listing from the live search could still learn something about the others from:
- **When it settles.** That depends on the ratings, and `u` lets them try others.
- **The count of undecided queries,** once the winner is settled. After `k`, the queries that are
  asked about and the number of questions to go depend on the ratings too.
- **The order of the questions.** The first listings are those that the versions place most
  differently, and with searches.csv, tend to be for the busiest queries. The order doesn't say
  which version placed them higher.
- **An earlier `report` or result,** if they've seen one. A result names no listing, but a reviewer
  who remembers their ratings may work some out from its numbers. Someone else should check the
  exports.

## What's proved
These hold for any results, ratings and counts of searches. The proofs cover working out the
answers. Reading the files, drawing the screen and putting the report together are only tested. That
includes which version gets called old and which new, finding each query's count, and that the
report prints the winner, numbers and queries that were worked out.
- **Blindness.** If the versions changed places, you'd get the same questions and counts until you
  asked for the result. While the winner is open, they depend on which pairs are rated, and not on
  the ratings that you gave. The hints above remain. The only warning that a key can bring up is
  about saving, and its wording is only tested. `judge` never calls the code that gives `report` its
  full text, or the details of a mistake in a results file.
- **The winner.** However the rest is rated, the final difference stays within its range, a declared
  winner has the higher score, and a declared tie stays one. Each end of the range can really be
  reached. A sitting offers the result only once the winner can't change. It does so right away,
  unless you've pressed `k`.
- **The score.** A higher position has more weight, and a pair's one rating counts for both
  versions. The winner goes by the score that's weighted by searches. If searches.csv is accepted,
  no ratings take either version's score over 10^18. That good counts are accepted is only tested.
- **The questions.** While the winner is open, you're asked about the unrated pair whose difference
  in weight, times its query's searches, is largest, and never about one that both versions place
  alike or whose query has 0 searches. The question comes with that pair's listing. "Questions to
  go" counts the unrated pairs that can move the score. Unless you undo, it covers every question
  before the sitting next stops, even after `k`.
- **Rating and undo.** A rating is the digit that you pressed, and goes to the pair that's being
  asked about. Undo takes back this sitting's latest. Neither changes another rating, and nothing
  changes once the result is seen. Each action needs its own key. An undo cancels `k` just when it's
  saved and opens the winner again.
- **The queries.** One that's reported as worse is worse however the rest is rated, and any that
  could end up worse is reported as worse or maybe worse. The counts of searches change no query's
  range. After `k` you're asked about the undecided queries, in the same order, until none is left
  in doubt.
- **The biggest loss.** Each query that's reported as worse has one, and no other query does. The
  listing has been rated for that query, no other rated listing cost the query more, and a tie goes
  to the first id. Its rating, points and positions are right, and the counts of searches change
  none of this. Finding its title, and putting the line under the right row, are only tested.
- **Saving.** A sitting starts from all the saved ratings, and moves on from a rating or an undo
  only once that's saved. It reads the ratings again before each save, and keeps all that it finds,
  except for the pair on the screen and the one being undone. An outside change that's made during
  the save can still be lost. Nothing is saved unless a check has just found that the folder hasn't
  been replaced. That the check tells folders apart is only tested. A rating or an undo is refused
  only if that check, reading or saving fails, or if the file has a rating that the sitting doesn't
  know. Nothing but saving the ratings writes a file.

## What's checked at run time
- A bad row or a damaged ratings.json is refused as it's read.
- The running sums aren't proved to fit in a whole number, though the limits on positions and scores
  keep them inside one, and the largest scores are tested. An overflow would stop the program, and
  the proofs say nothing of a run that stops.

## What's only tested
- That the screen draws what it's handed and each key acts just once. Generated sittings, with `k`,
  undo, restarts and failed saves, are compared after each key with a model that tries every rating.
- That the drawing is blind too, including the warning after a failed save. Such sittings are played
  twice, with the versions swapped, and every screen before the result has to match. They're also
  played with other ratings, and have to match until one is settled.
- That no screen before the result shows a count of searches. Sittings are played again with all the
  counts multiplied, and have to match.
- That no other key breaks blindness. Each key that the screen listens for, even one that's added
  later, and each on a US keyboard, is pressed with the versions both ways round.
- That the result names no listing. It has to stay the same when the listings trade places.
- That `judge` refuses any damaged results file in the same words.
- The report's words, ranges, counts, order, biggest losses and warnings about exports, against the
  same model.
- The warning about rows of searches.csv, on generated logs.
- That a title or an id can't break its line, or send codes to the terminal.
- Reading the CSV files, and that the ratings go to ratings.json and read back as they were written.
- That an accepted rating survives a kill, a power cut or a failing disk, in simulation, and that a
  second reviewer in the same folder is turned away.

Nothing checks whether the time that a key takes could hint at a version.

Measured by hand, 100,000 results a version load in 0.2 s and take 25 ms a key. A million take 2 s,
0.2 s a key and 460 to 900 MB, depending on the queries and ratings. A million rows of searches.csv
add up to a second to the load.
