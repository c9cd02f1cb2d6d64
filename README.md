# While the Scaffold Stands

A cathedral has two hundred defects and money for a few. You're the committee: give each repair a
year from 2027 to 2031, or defer it. Every price depends on the scaffold that your earlier verdicts
have paid for, and deferred repairs come back when new scaffold makes them cheap.

It's a web page with no server, written in Stet. Stet's pages are experimental, and this one has been
tried only in Chromium. The cathedral, its survey and its prices are made up.

    stet run --watch    # serves it at http://127.0.0.1:8080
    stet release        # writes the site to site/dist

## Using it

- **Decide** has the drawing and the queue. Point at a year to see the scaffold that the repair would
  need, and click to choose it. Pick any pin to take it out of turn or to change its verdict. The
  keys are 1 to 5 for the years, D to defer, and S to take the suggestion.
- **Register** lists every defect, to search, filter and sort. The search matches what a row shows,
  such as "25%", apart from its height and prices.
- **Program** has each year's jobs, scaffold and budget, what to defer if it's over, and the changes
  since the survey. It can be printed, and its jobs can be downloaded as CSV. On paper, a year's sum
  names its year, and is on the same page as its last job.

A budget is whole pounds from £0 to £999,999,999, with or without the £ and the commas. It's saved
when you press Enter or leave its field. The plan is kept in your browser, and each change can be
undone until you reload, or change the plan in another tab. Undo and Redo have no limit but the
browser's memory, of which 5,000 verdicts on a survey of 300 defects take about 60 MB.

In high contrast, the chosen year, verdict and row of the queue have a thick frame. A bar is solid for
the work, and hatched for the scaffold.

### When a budget is raised

Each deferred repair that isn't in the queue comes back if its suggestion was Defer just before the
raise, and is a year just after. An urgent one also comes back if the raise moves its suggestion from
another year to the raised one. It then awaits a verdict in its usual place, as if it had never had
one. The page says how many came back, and one Undo takes back the raise and its returns together.

- Each is judged by itself, with only the budget changed, so the money may not cover them all.
- Any other repair that's already suggested a year stays deferred, as a danger always does.
- Lowering or repeating a budget changes no verdict. Undo and Redo restore a plan just as it was,
  even if that raises a budget.
- Money that's freed by changing a verdict brings nothing back. A repair that it would pay for is
  then suggested a year already, so a later raise leaves it deferred too, unless it's urgent and
  moves to the raised year. Pick it by hand.
- A raise counts even if it only takes back a lowering.

### When a year is over its budget

Program gives it a list, "Suggested for deferral". A year that's within its budget, even exactly,
has none.

1. Its repairs are taken out one at a time until it's within its budget: the least urgent first, then
   the slowest to worsen, then the one whose going now saves the most, then the highest number.
   **A danger is never listed, even if the year stays over,** and whichever year it's in. If its
   dangers alone cost too much, all its other repairs are listed, and the page says that it would
   still be over.
2. Going back from the last to the first, each one that the year can pay for after all is kept.

The rest are listed in the order they were taken. Each shows what it saves once those above it have
gone, which is its work and any scaffold that comes down with it. Under the list is what the year
would then cost, and its balance. Picking a title puts that repair on the table.

**Defer these** defers them as if by hand, in that order, as one step of Undo, and the year says how
many went. The list follows the plan, in any tab, and changes no verdict or other suggestion by
itself. It isn't printed or downloaded.

- An overspent year that has only dangers has the heading and the reason, but no list or button.
- If the list changes just as the button is pressed, as it can when a budget has been typed but not
  entered, nothing is deferred. The new list needs a press of its own.
- Afterward the first repair in the queue is on the table, as it is after a deferral by hand.

### Keeping the survey up to date

- **Add a defect** from Decide or Register. It takes the next number, from 201 to 300, awaits a
  verdict, and goes on the table. Any after No. 300 is refused.
- **Amend** the repair that's on the table. Anything but its number can change.
- **Strike out** the repair that's on the table. It loses its verdict, leaves the queue, drawing,
  counts, program and download, and has no money kept for it. It keeps its number and its row in the
  register, where **Restore** puts it on the table to await a verdict.

A defect needs a title of 1 to 80 characters once trimmed, a part, an urgency and a worsening, and
may have a remedy of up to 200. Its place is in whole meters: from and to within 0 to 120, with from
less than to, and a height of 0 to 64. Its estimate is £0 to £9,999,999 at 2027's prices, typed as a
budget is. The form draws its pin and scaffold, but **nothing checks that the place is on stonework,
or in the part that's named.** Pins at the same spot can each be picked.

- A planned repair keeps its year at the new price, even if that overspends. But if its urgency
  rises, and its year is late for the new urgency, it awaits a verdict again. Either way, the form
  says beforehand exactly what that year will cost.
- A deferred repair, returned or not, awaits a verdict afresh if its urgency rises, its estimate
  falls, or the bays or levels of scaffold that it needs change. Otherwise its deferral stands.
- Scaffold that an amendment adds brings deferred repairs back as a verdict's does, and scaffold
  that's no longer needed comes down. Money that's freed brings nothing back.
- Striking out a danger, or lowering its urgency, asks first.
- No change to a defect changes another repair's year or a budget, and no two share a number.

Program lists the "Changes since the survey" by number, each defect once: as struck out, else added,
else amended, with what differs. The register marks those that are added or amended. One that's
amended back to what was surveyed is no longer amended. Each change, with its returns, is one step of
Undo and is saved with the plan. Start over restores the original survey.

- Work up to 2 m needs no bays, so a deferred repair that moves along the ground stays deferred.
- A rise or a fall is measured from just before the amendment, and not from what was surveyed.
- A defect that's struck out has to be restored before it can be amended. Undoing an addition, or
  starting over, frees its number.
- A pin within 2 m of one with a lower number is drawn aside, with a line to its place.
- An open form follows another tab's changes, apart from the fields that have been typed in.
- Characters are Unicode code points, so some emoji count as several.

## Limits

- On tight budgets, lesser repairs can be suggested money that would have done an urgent one in time.
- An urgent repair that only 2029 or later can pay for holds lesser ones out of 2027 until it has a
  verdict. Deciding it first avoids this.
- Copies of the page on one site share one plan, even from different folders. So an old copy can
  erase changes to the survey.

## The rules, and how they're checked

### Proved

These hold for any survey and plan, within the limits under "Where the proofs stop". Prices are
proved against rules/costs.stet, which counts the levels one by one as the brief does.

#### Prices

- **A bay is charged once a year, with the levels beneath it.** A year's scaffold has exactly the
  levels that its jobs need, from the ground up, and its price counts each of them once. The bays
  that Program lists for the year are those same ones, none twice, and add up to that price.
- **The costs add up exactly.** Each year's bill has just the repairs that were given that year, at
  that year's price for the work. Their shares add up to the price of the scaffold, and work and
  shares add up to the year's total. No share is more than the job's scaffold would cost alone. The
  five-year totals take in every year, and each planned repair once.
- **A quote is kept.** When a repair goes into a year, that year's total rises by exactly what was
  quoted.

#### Verdicts and suggestions

- **A verdict changes no budget and no other repair's verdict,** though its scaffold can bring a
  deferred repair back to the queue.
- **A deferred repair returns** whenever a verdict makes its scaffold cheaper, and leaves a quarter
  or less of it to pay for. It's in the queue exactly while some year is that cheap, and cheaper than
  when it was deferred, and the first such year is named. If scaffold came down after the deferral,
  "cheaper" can be measured from the higher price that this left.
- **A dangerous defect is never suggested for deferral.** The suggestion is always 2027, whatever
  the budget, and nothing else is ahead of it in the queue.
- **No other suggestion overspends,** or takes what 2027 needs for a danger that has no year, even
  a deferred one.
- **A repair is suggested a year exactly when** it's worth doing in one that has money to spare. If
  the reason given is that the year is the cheapest that's in time, or the first with money to spare,
  that's true. How much is kept back for pressing repairs, and so isn't spare, is only tested: the
  proof wouldn't catch keeping back too much, or too little for an urgent repair.
- **Following all suggestions** ends, empties the queue, and keeps the budgets and the years already
  chosen. It defers only what's suggested for deferral, and gives a danger no verdict but 2027. A
  year that it gives any other repair ends within its budget.
- **The list of repairs at risk** has just the dangerous ones that aren't planned for 2027, and the
  urgent ones that aren't by 2028.

#### Budgets

- **Changing a budget** changes no other budget and no repair's year. So, for the same defects, it
  changes no price and no year's total.
- **A raise brings back exactly** the deferred repairs outside the queue whose suggestion it turns
  from Defer to a year, and the urgent ones whose suggestion it moves from another year to the raised
  one. They're left with no verdict, none is a danger, and some year can pay for each. Every other
  verdict is untouched, as all are if a budget is lowered or repeated.
- **A year has a list for deferral exactly when it's over its budget.** The list has only that year's
  repairs, each once, and never a danger. It brings the year within its budget, unless only dangers
  would be left. Each saving is what the year's cost falls by, once those above it have gone.
- **No listed repair could be kept,** with the others deferred, without the year being over. None is
  listed if dropping less urgent ones would have been enough. Which of equally urgent repairs go,
  and the list's order, are only tested.
- **"Defer these"** leaves the year costing exactly what was said, which is less by the sum of the
  savings. Each listed repair is deferred, and no other verdict, budget or defect changes. Nothing
  changes if the list is out of date. That this is the same as deferring each by hand is only tested.

#### Changes to the survey

- **No two defects share a number,** whatever has been added, amended or struck out. A new defect
  gets the next number and no verdict, until a hundred have been added.
- **Adding, amending, striking out or restoring a defect** changes no budget and no other repair's
  verdict. The last three change no other defect. One that's struck out loses its verdict and leaves
  the survey.
- **An amended repair loses its verdict exactly** as "Keeping the survey up to date" says, and
  otherwise keeps it untouched. One that becomes dangerous is left in 2027 or with no verdict.
  Scaffold that an amendment adds brings deferred repairs back, as a verdict's does.
- **The form's total is kept.** After an amendment, the year that the repair had costs exactly what
  the form said.
- **"Changes since the survey"** has just the defects that are added, amended or struck out, each
  once, in the register's order. What it calls them, and the differences that it lists, are only
  tested.

#### Asking first

- **These wait for a yes in a dialog:** giving a danger a later year, deferring it, striking it out,
  making it less urgent, and Start over. Undo, Redo and another tab can bring back such a change
  without asking again. The dialog's words are only tested, and so is that nothing else replaces the
  whole plan.

### Where the proofs stop

- **How the page uses the rules is only tested.** That includes pricing the survey as it now stands,
  passing on the repair, year, budget or list that was chosen, and showing and saving the answer.
- **The committee's changes to the survey aren't proved to outlast** a change of budget, another
  added defect, following all suggestions, or putting a repair back in the queue. The first two are
  tested.
- The proofs take the size of a bay and a level, each year's budget, each rate of worsening and each
  urgency's due year as the code has them. Tests pin those.
- A sum that overflowed, or an index out of range, would stop that step at run time. The proofs say
  nothing about such a step.
- The proof that the page asks first relies on Stet's experimental model of a page.

### Checked at run time

A budget or a defect that's typed in, and a plan that's read from the browser, have to fit their
types. A plan that doesn't gives way to a fresh one, and the page says so. Its text is kept in the
browser's storage as `plan.unread`. A bad row in the survey stops the build.

### Only tested

- that a level is split evenly among its jobs, on generated scaffolds
- the money that's kept back for urgent repairs, and that an overdue one isn't held back by it, by
  examples, and on generated plans where one year has all the money
- that none is kept for an urgent repair that's deferred, or that no year can pay for, on generated
  plans
- the reason that's given for a deferral, and the queue's order after the dangers
- that following all suggestions gives the same plan as taking them one by one, and gets the
  dangerous and urgent repairs done in time, both on this survey
- that an overspent year's list is the one that its two steps give, against a slow model on
  generated years
- that the download has each planned repair once and adds up to the bills, on generated plans
- all that the page shows and does, including the drawing, saving and Undo. Page tests compare its
  figures with answers worked out by hand.
- that Undo and Redo give back each of 5,001 changes in turn
- that every budget can be typed with or without its £ and commas, on generated budgets
- what the form for a defect accepts and refuses, at each limit
- that no pin covers another, on generated surveys and with 300 at one spot
- that a search finds just the rows that show its word, for each word of the part, urgency,
  worsening and verdict columns
- that in forced colors, light and dark, words can be read, bars show and what's chosen is marked, by
  pictures of each screen. That's Chromium's emulation, and not Windows itself.
- that the printed program has all its figures, within the width of A4
- that each printed sum names its year and is with its last job, for years of 1 to 40 jobs on A4

To check all this, run `stet prove --thorough` and `stet test --thorough --scripts`.

## Where the brief was silent

- A bay is 5 m wide and a level is 4 m high. The first level costs £600 a year, and each one above
  costs £100 more than the last. Work up to 2 m needs no scaffold.
- Each year of waiting adds 0, 4, 10 or 25% of the estimate to the work.
- A quote has only the scaffold that a repair adds. The program then splits each level evenly among
  all the jobs that use it, so a job's share can differ from its quote, though the total can't.
- The committee may overspend, and may put off a dangerous defect after a warning. The program lists
  each dangerous repair that isn't planned for 2027, and each urgent one that isn't by 2028.
- An urgent repair is always worth doing. A necessary one is in a year when its scaffold is cheap or
  costs no more than the work, and a desirable one needs cheap scaffold. Suggestions keep money back
  for the pressing repairs in the queue, even those that can only be late. But they take one repair
  at a time, and don't find the best possible program.
- Money is kept back in 2027 for a danger even if the committee has deferred it, so other repairs,
  even urgent ones, may be suggested later or not at all. The committee can still spend it by hand.
  None is kept for an urgent repair that's deferred.
- Nor is any kept for an urgent repair that no year can pay for. That's judged by its own quotes, with
  2027 first paying for every danger that has no year. It stays in the queue, and counts again as
  soon as some year can pay for it. A danger always keeps its money.
- A repair that has a year gets the suggestion that it would if it hadn't. So it can be asked to make
  way for an urgent repair that its own money would pay for.
- Following all suggestions works through the queue only. It leaves a deferred danger deferred unless
  it returns, and then it goes in 2027.
- The plan opens with 33 repairs that the last committee deferred, so that the first scaffold has
  something to bring back.
- The plan is saved at each change, but a browser that's killed can lose the last minute.
- A double click on a pin picks its repair and zooms in, as it would anywhere on the drawing.

## The code

In site/src, rules/ has plain functions and their claims, with the longer proofs in rules/proofs/.
committee.stet has the state, and app.stet has the claims about asking first. drawing/ draws the
cathedral, and meeting/, register.stet and program/ are the three screens. form/ is where a defect is
added or amended. The surveyor's defects are in survey.csv, and a plan keeps only how its own differ.
The page has no way to load another survey, since the drawing is of this building. The scripts in
test/ check what a page test can't see, and need Python 3 and Chromium.

It uses Stet's look, data tables, zoomable, undo, tabs, dialogs, tooltips, shortcuts and icons. It
leaves out toasts: verdicts come quickly, and their notices would pile up over the queue, so one line
above the drawing reports the latest, and what came of a budget or of "Defer these" is said in its
year. The queue is a plain list and not a data table, since its order is one of the rules, and so is
the list of changes. The form reads its own fields, since its drawing and total follow each key.
