# While the Scaffold Stands

This page helps a committee plan five years of repairs to a cathedral that has two hundred defects,
and money for a few. You give each repair a verdict, which is either a year from 2027 to 2031 or a
deferral. Every price depends on the scaffold that your earlier verdicts have paid for, and deferred
repairs come back when new scaffold makes them cheap. What comes out is a program for each year.

The cathedral, its survey and its prices are made up. The page is written in Stet and has no server,
so your plan is kept in your browser.

## Starting it

Run this in the project's folder, and open http://127.0.0.1:8080.

    stet run --watch

To publish the page, run `stet release`, which writes the site to site/dist.

## Planning a program

This example begins from the opening plan, so press **Start over** if you've changed anything.

1. No. 110, a dangerous gable cross, is on the table, which means that it's the repair being decided.
   Click its price for **2027**. The page says "No. 110 goes in 2027, and adds £27,600. Its scaffold
   brings back 2 deferred repairs."
2. Click the pin of No. 112, the rose window below the cross. It would cost £45,400 in 2028, but only
   £34,000 in 2027, where it can use the cross's scaffold. Give it **2027** too. That year now has 2
   jobs for £61,600.
3. Press **Follow all suggestions** to decide the rest. The program has 48 repairs for £678,884, and
   sharing scaffold saves £355,300.
4. Press **See the program** for each year's jobs, scaffold and budget. 2027 costs £299,850, and has
   £150 left. From here you can print the program or download it.

## What's proved, and what's only tested

The arithmetic and the rules about dangers are proved for any survey and any plan. A bay of scaffold
is charged once a year, with the levels beneath it. The costs add up exactly to each year's total. A
dangerous defect is never suggested for deferral. It's also proved when a deferred repair comes back,
and what each kind of change leaves alone. Under "The rules", each subject ends with exactly what's
proved of it, and no other rule there is proved.

These things are only tested:

- How the page uses the rules is tested against answers that were worked out by hand, including the
  example above. That covers pricing the survey as it now stands, passing on what was chosen, and
  drawing, showing, saving and undoing the answer.
- The split of a level among its jobs, the money that's kept back for urgent repairs, the order of a
  list for deferral, the download, the typing of a budget and the spacing of pins are tested on
  generated inputs. The proofs wouldn't catch keeping back too much, or too little for an urgent
  repair.
- The reason that's given for a deferral, and the queue's order after the dangers, are tested by
  examples.
- Tests show that the committee's changes to the survey outlast a change of budget, another added
  defect, following all suggestions, and putting a repair back in the queue.
- Scripts try the built page in Chromium. They print years of 1 to 40 jobs on A4, undo and redo 5,001
  changes, and check each screen in Chromium's emulation of high contrast.

The proofs take the size of a bay and a level, each year's budget, each rate of worsening and each
urgency's due year as the code has them, and tests pin those. They say nothing about a step that's
stopped by an overflow or an index out of range. The proof that the page asks first relies on Stet's
experimental model of a page. Whatever is typed in or read from the browser is checked at run time.

To check all this, run these commands, which need Python 3 and Chromium.

    stet prove --thorough
    stet test --thorough --scripts

## The rules

### Prices

A bay is 5 m wide and a level is 4 m high. The first level costs £600 a year, and each one above costs
£100 more than the last. Work up to 2 m needs no scaffold. Each year of waiting adds 0, 4, 10 or 25%
of the estimate to the work.

A quote has only the scaffold that a repair adds. The program then splits each level evenly among all
the jobs that use it, so a job's share can differ from its quote.

**Proved:**

- A year's scaffold has exactly the levels that its jobs need, from the ground up, and its price
  counts each once. The bays that are listed for the year are those same ones, none twice, and add up
  to that price.
- A year's bill has just the repairs that were given that year, at that year's price for the work.
  Their shares add up to the price of the scaffold, and work and shares add up to the year's total.
  No share is more than the job's scaffold would cost alone.
- The five-year totals take in every year, and each planned repair once.
- When a repair goes into a year, that year's total rises by exactly what was quoted.

### Verdicts and the queue

The queue has the repairs that await a verdict, and those that have come back. A danger is due in 2027
and an urgent repair by 2028, and these two kinds are called pressing. The committee may put them off,
and may overspend.

**Proved:**

- A verdict changes no budget and no other repair's verdict.
- Nothing is ahead of the dangers in the queue.
- The list of repairs at risk has just the pressing ones that aren't planned by the year they're due.

### Suggestions

An urgent repair is always worth doing. A necessary one is worth doing in a year when its scaffold is
cheap or costs no more than the work, and a desirable one only when it's cheap. Scaffold is cheap when
a quarter or less of it is left to pay for.

Money isn't spare if it's kept back for a pressing repair, though the committee can spend it by hand.
It's kept for each urgent repair in the queue, even one that can only be late, and an overdue repair
isn't held back by it. None is kept for an urgent repair that's deferred. Nor is any kept for one that
no year can pay for, judged by its own quotes, with 2027 first paying for every danger that has no
year. That one stays in the queue, and counts again as soon as some year can pay for it.

A repair that has a year is judged as if it hadn't. So it can be asked to make way for an urgent
repair that its own money would pay for.

Following all suggestions gives the same plan as taking them one by one, and from the opening plan it
gets the pressing repairs done in time. It works through the queue only, so it leaves a deferred
danger alone unless that comes back.

**Proved:**

- A danger is always suggested 2027, whatever the budget.
- No other suggestion overspends, or takes what 2027 needs for a danger that has no year, even a
  deferred one.
- Any other repair is suggested a year exactly when it's worth doing in one that has money to spare.
  If the reason given is that the year is the cheapest that's in time, or the first with money to
  spare, that's true. How much is spare beside the urgent repairs is only tested.
- Following all suggestions ends, empties the queue, and keeps the budgets and the years already
  chosen. It defers only what's suggested for deferral, and gives a danger no verdict but 2027. A year
  that it gives any other repair ends within its budget.

### When a deferred repair comes back

New scaffold or a raised budget can bring a repair back. The plan opens with 33 repairs that the last
committee deferred, so that the first scaffold has something to bring back.

A raise counts even if it only takes back a lowering. Each repair is judged by itself, with only the
budget changed, so the money may not cover them all. They take their usual places in the queue, and
the page says how many there are.

Money that's freed by changing a verdict or a defect brings nothing back. A repair that it would pay
for is then suggested a year already, so a later raise can miss it too. Pick it by hand.

**Proved:**

- A deferred repair comes back whenever a verdict or an amendment makes its scaffold cheaper, and
  leaves it cheap. It's in the queue exactly while some year is cheap, and cheaper than when it was
  deferred, and the first such year is named. If scaffold came down after the deferral, "cheaper" can
  be measured from the higher price that this left.
- A raise brings back exactly the deferred repairs outside the queue whose suggestion it turns from
  Defer to a year, and the urgent ones whose suggestion it moves from another year to the raised one.
  They're left with no verdict, none is a danger, and some year can pay for each. Every other verdict
  is untouched, as all are if a budget is lowered or repeated.

### Budgets, and the list for deferral

A budget is whole pounds from £0 to £999,999,999, with or without the £ and the commas. It's saved
when you press Enter or leave its field.

An overspent year's list, "Suggested for deferral", is made in two steps.

1. Its repairs are taken out one at a time until it's within its budget: the least urgent first, then
   the slowest to worsen, then the one whose going now saves the most, then the highest number.
2. Going back from the last to the first, each one that the year can pay for after all is kept.

The rest are listed in the order they were taken, above what the year would then cost and its balance.
If its dangers alone cost too much, all its other repairs are listed, and the page says that it
would still be over. A year that has only dangers gets the heading and the reason, but no rows or
button. The list follows the plan, in any tab, and changes no verdict or other suggestion by itself.
It isn't printed or downloaded.

**Defer these** defers them as if by hand, in that order. The year says how many went, and the first
repair in the queue goes on the table. If the list changes just as the button is pressed, as it can
when a budget has been typed but not entered, the new list needs a press of its own.

**Proved:**

- Changing a budget changes no other budget and no repair's year. So, for the same defects, it changes
  no price and no year's total.
- A year has a list exactly when it's over its budget. The list has only that year's repairs, each
  once, and never a danger, whichever year that is. It brings the year within its budget, unless only
  dangers would be left.
- Each saving is what the year's cost falls by, in work and scaffold, once those above it have gone.
- No listed repair could be kept, with the others deferred, without the year being over. None is
  listed if dropping less urgent ones would have been enough.
- "Defer these" leaves the year costing exactly what was said, which is less by the sum of the
  savings. Each listed repair is deferred, and no other verdict, budget or defect changes. Nothing
  changes if the list is out of date.

### Changes to the survey

You can **Add a defect** from Decide or Register, and it goes on the table. You can **Amend** anything
but the number of the repair that's on the table, or **Strike out** that repair. It then leaves the
queue, drawing, counts, program and download, and has no money kept for it. It keeps its number and
its row in the register, where **Restore** puts it on the table to await a verdict. It can't be amended
until then.

A defect needs a title of 1 to 80 characters once trimmed, a part, an urgency and a worsening, and may
have a remedy of up to 200. Characters are Unicode code points, so some emoji count as several. Its
place is in whole meters: from and to within 0 to 120, with from less than to, and a height of
0 to 64. Its estimate is £0 to £9,999,999 at 2027's prices, typed as a budget is. The form draws its
pin and scaffold, and follows another tab's changes, apart from the fields that have been typed in.

"Changes since the survey" calls a defect struck out, else added, else amended, with what differs. The
register marks those that are added or amended. One that's amended back to what was surveyed is no
longer amended.

**Proved:**

- No two defects share a number. A new one gets the next from 201 to 300, and no verdict. Any after
  No. 300 is refused.
- Adding, amending, striking out or restoring a defect changes no budget and no other repair's
  verdict. The last three change no other defect. One that's struck out loses its verdict and leaves
  the survey.
- An amended repair keeps its year at the new price, even if that overspends. But if its urgency
  rises, and its year is late for the new urgency, it awaits a verdict again. Either way, that year
  then costs exactly what the form said.
- An amended repair that's deferred, whether or not it has come back, awaits a verdict afresh if its
  urgency rises, its estimate falls, or it needs other bays or levels. Otherwise its deferral stands,
  as when it moves along the ground. A rise or a fall is measured from just before the amendment.
- A repair that becomes dangerous is left in 2027 or with no verdict.
- "Changes since the survey" has just the defects that are added, amended or struck out, each once, in
  the register's order.

### Asking first

Start over goes back to the opening plan and the original survey. The dialogs' words are only tested,
and so is that no other action clears the plan.

**Proved:** giving a danger a later year, deferring it, striking it out, making it less urgent, and
Start over each wait for a yes in a dialog. Undo, Redo and another tab can bring back such a change
without asking again.

### Saving and Undo

The plan is saved at each change, with its changes to the survey. A saved plan that can't be read
gives way to a fresh one, and the page says so. Its text is kept in the browser's storage as
`plan.unread`.

Each change is one step of Undo, together with the repairs that it brings back, and so is "Defer
these". Every step can be undone until you reload, or change the plan in another tab. Undo and Redo
restore a plan just as it was, even if that raises a budget. Undoing an addition, or starting over,
frees its number.

### The screens

- **Decide** has the drawing and the queue. Point at a year to see the scaffold that the repair would
  need. The keys are 1 to 5 for the years, D to defer, and S to take the suggestion.
- Pick any pin to take its repair out of turn or to change its verdict. A double click also zooms in.
  A pin within 2 m of one with a lower number is drawn aside, with a line to its place, so that each
  can be picked.
- **Register** lists every defect by number, to search, filter and sort. The search matches what a row
  shows, such as "25%", apart from its height and prices.
- **Program** has the years, the repairs at risk and the changes since the survey. Picking a title in
  one of its tables puts that repair on the table. Its jobs are downloaded as CSV. It prints within
  the width of A4, where a year's sum names its year and is on the same page as its last job.
- In high contrast, the chosen year, verdict and row of the queue have a thick frame. A bar is solid
  for the work, and hatched for the scaffold.

## Limits

- Suggestions take one repair at a time, and don't find the best possible program. On tight budgets,
  lesser repairs can be suggested money that would have done an urgent one in time.
- An urgent repair that only 2029 or later can pay for still holds lesser ones out of 2027 until it
  has a verdict. Deciding it first avoids this.
- Nothing checks that a defect's place is on stonework, or in the part that's named.
- The page can't load another survey, since the drawing is of this building.
- Copies of the page on one site share one plan, even from different folders. So an old copy can erase
  changes to the survey.
- A browser that's killed can lose the last minute of changes.
- Undo is limited only by the browser's memory, of which 5,000 verdicts on 300 defects take about
  60 MB.
- Stet's pages are experimental, and this one has been tried only in Chromium.

## The code

These are all in site/src.

| Where | What it has |
|-|-|
| rules/ | Plain functions and their claims, with the longer proofs in rules/proofs/ |
| survey.csv, survey.stet | The surveyor's defects, where a bad row stops the build, and the opening plan |
| committee.stet | The saved plan, and what's worked out from it |
| state/ | What isn't saved: Undo, the repair on the table, the drawn year, and the minute, which says what the last change did |
| actions/ | Each way to change the plan, and the questions that are asked first |
| app.stet | The page's frame, and the claims about asking first |
| meeting/, register.stet, program/ | The screens Decide, Register and Program |
| form/, drawing/ | The form for a defect, and the cathedral |

In rules/, start with plan.stet. Prices are proved against costs.stet, which counts the levels one by
one, and is kept apart from the code that it checks. advice.stet makes a suggestion, and reserve.stet
keeps money back from it. budgeting.stet has what a raise does, and deferral_list.stet an overspent
year's list. A change to the survey is called a revision: revisions.stet keeps and lists them, and
revise_plan.stet has what they do to the verdicts.

A module's tests are beside it. The page tests share helpers.tests, and those that cross screens are
in raises.tests and money_kept_back.tests. The scripts in test/ check what a page test can't see.

The page uses Stet's look, data tables, zoomable, undo, tabs, dialogs, tooltips, shortcuts and icons.
It leaves out toasts: verdicts come quickly, and their notices would pile up over the queue, so one
line above the drawing reports the latest, and what came of a budget or of "Defer these" is said in
its year. The queue is a plain list and not a data table, since its order is one of the rules, and so
is the list of changes. The form reads its own fields, since its drawing and total follow each key.
