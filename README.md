# While the Scaffold Stands

A cathedral has two hundred defects and money for a few. You're the committee: give each repair a
year from 2027 to 2031, or defer it. Every price depends on the scaffold that your earlier verdicts
have paid for, and deferred repairs come back when new scaffold makes them cheap.

It's a web page with no server, written in Stet. Stet's pages are experimental, and this one has been
tried only in Chromium. The cathedral, its survey and its prices are made up.

    stet run --watch    # serves it at http://127.0.0.1:8080
    stet release        # writes the site to site/dist

## Using it

- **Decide** has the drawing and the queue. Point at a year to see the scaffold that the repair would
  need, and click to choose it. Pick any pin to take it out of turn or to change its verdict. The
  keys are 1 to 5 for the years, D to defer, and S to take the suggestion.
- **Register** lists every defect, to search, filter and sort.
- **Program** has each year's jobs, scaffold and budget. It can be printed, or downloaded as CSV.

The plan is kept in your browser. Each change can be undone until you reload, or change the plan in
another tab.

## The rules, and how they're checked

These are proved, in site/src/rules:

- **A bay is charged once a year, with the levels beneath it.** A year's scaffold has exactly the
  levels that its jobs need, from the ground up, and its price counts each of them once.
- **The costs add up exactly.** A year's bill has just the repairs that were given that year. Their
  shares add up to the price of the scaffold, and work and shares add up to the year's total. No
  share is more than the job's scaffold would cost alone.
- **A dangerous defect is never suggested for deferral.** The suggestion is always 2027, whatever
  the budget, and nothing else is queued ahead of it.
- **No other suggestion overspends.** The year that's suggested has enough left for the price that's
  quoted.
- **A deferred repair returns** exactly when, in some year, it has a quarter or less of its scaffold
  left to pay for, and that's less than the amount recorded when it was deferred.

These are only tested:

- that a year's total rises by exactly what was quoted, that a level is split evenly among its jobs,
  and that a deferral records the right amounts, each on generated plans
- how prices rise with waiting, which year is suggested for a repair that isn't dangerous, and that
  following every suggestion gets this survey's dangerous and urgent repairs done in time
- all that the page shows and does, including the drawing, the five-year totals, the download,
  saving and Undo. Page tests compare its figures with answers worked out by hand.

The printed layout has been looked at, and has no test. To check the rest, run
`stet prove --thorough` and `stet test --thorough --scripts`.

## Where the brief was silent

- A bay is 5 m wide and a level is 4 m high. The first level costs £600 a year, and each one above
  costs £100 more than the last. Work up to 2 m needs no scaffold.
- Each year of waiting adds 0, 4, 10 or 25% of the estimate to the work.
- A quote has only the scaffold that a repair adds. The program then splits each level evenly among
  all the jobs that use it, so a job's share can differ from its quote, though the total can't.
- The committee may overspend, and may put off a dangerous defect after a warning. The program lists
  each dangerous repair that isn't planned for 2027, and each urgent one that isn't by 2028.
- A necessary repair is suggested if, in some year, its scaffold is cheap or costs no more than the
  work. A desirable one needs cheap scaffold. Suggestions keep money back for pressing repairs, but
  they take one repair at a time, and don't find the best possible program.
- The plan opens with 33 repairs that the last committee deferred, so that the first scaffold has
  something to bring back.

## The code

In site/src, rules/ has plain functions and their claims, and committee.stet has the state. drawing/
draws the cathedral, and meeting/, register.stet and program/ are the three screens. The defects are
in survey.csv. The page has no way to enter another survey, since the drawing is of this building.

It uses Stet's look, data tables, zoomable, undo, tabs, dialogs, tooltips, shortcuts and icons. It
leaves out toasts: verdicts come quickly, and their notices would pile up over the queue, so one line
above the drawing reports the latest. The queue is a plain list and not a data table, since its order
is one of the rules.
