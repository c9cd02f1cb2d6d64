# Reviews

## 2027-01-09, at 2b56157

I drove the built page in Chromium. Over about 500 random verdicts, budgets, amendments and Undos,
its quotes, totals, queue and deferral lists matched a model written apart from the code, as did 60
presses of "Defer these". I followed all suggestions under about 400 sets of budgets. I also tried a
raise's returns, odd budgets and titles, the download, a printed PDF, double clicks, touch, keys
behind dialogs, a second tab (frozen, or left and gone back to), full storage, a saved plan cut
short, and 300 urgent defects, where no step took a second. I found one small bug.

### Bug: Undo stops after 300 changes

- **Input:** From the opening plan, give No. 112 2028. Without reloading, make 300 more changes, such
  as giving No. 30 2029 and 2030 in turn. Then press Undo until it's disabled.
- **Right answer:** the opening plan. README.md says that "each change can be undone until you
  reload, or change the plan in another tab". One pass through the queue is already 188 changes.
- **What it did:** Undo is disabled after 300 presses, and No. 112 is still in 2028. Nothing says
  that an earlier change has been forgotten.

### For the owner to decide

README.md names each of these gaps. Each case starts from the opening plan.

1. **Lesser repairs can be suggested money that would have done an urgent one in time.** Set 2027 to
   £140,000 and 2028 to £80,000, and follow all suggestions. 2028 spends £15,784 on Nos. 137, 142
   and 180, which are necessary or desirable. The urgent No. 200, "Buttress sinking", needs £14,080
   there, and goes late, in 2030. Defer those three and it fits, with 2028 at £77,685. Ten of the
   sets of budgets ended like this, all with No. 200.
2. **Putting a budget back may not bring back what "Defer these" took out.** Give Nos. 130, 112 and
   133 2028, set it to £30,000, press "Defer these", and set it to £170,000 again. The page says "No
   deferred repair came back". The urgent Nos. 112 and 130 stay out of the queue, with no money kept
   for them, though No. 112 is suggested for 2028. They are on the list of repairs at risk.
3. **When the dangers alone are over budget, one press defers everything else.** Follow all
   suggestions, and set 2027 to £139,000. It lists all 23 other repairs, five of them urgent, and
   would still be £700 over, as it says. This is the open question at the top of README.md.
4. **A browser that's killed loses recent changes without saying so.** Follow all suggestions, set
   2028 to £160,000, press "Defer these", and kill Chromium 15 seconds later. The page reopens with
   52 repairs, and not 48.
5. **Freed money brings nothing back, and nor does a later raise.** Follow all suggestions, and
   strike out No. 112. 2028 has £45,731 left and the queue is empty. Raising it to £171,000 brings
   nothing back, but then lowering it to £132,600 and raising it to £170,000 brings back 31 repairs.
6. **A mistyped place is priced like any other.** A nave defect from 110 to 120 m, 64 m up, is in the
   sky. It's accepted, and quoted £43,200 of scaffold.
7. **A year's total can print alone on a page.** Follow all suggestions, set 2028 to £160,000, and
   print on A4. Page 5 has only 2028's sum, without its year.

## 2027-01-09, second review, at 05fddad

I drove the released page in Chromium, and looked where the first review hadn't. After 180 random
steps, which included adding, striking out, restoring and Start over, every Undo, Redo and reload gave
back the same queue and program, and the downloads added up. I followed all suggestions about 1,000
times, many with urgent repairs amended to large sums, and saw just one new case like gap 1 above.
I also tried a plan and an open tab from before the survey could be changed, blocked storage, the
register's search and stale filters, every pin at six sizes, a phone on its side, double clicks that
change screen, modified keys, Japanese input, printing in dark mode, high contrast, and 100 defects
as big as the building, where no step took more than about a second. I found one bug, in how the page
looks, and no wrong sum. The code hasn't changed, so the bug in Undo is still open.

### Bug: in high contrast, the chosen year and its balance can't be read

- **Input:** Turn on forced colors, as Windows' contrast themes do. I used Chromium's emulation,
  `forced-colors: active`, both light and dark. Open the page. Then give No. 112 2028, and pick its
  pin.
- **Right answer:** The first tile reads "2027" and "£300,000 left", and No. 112's chosen verdict reads
  "2028" and "£45,400", as they do in ordinary colors. People turn this on in order to read, and
  these are the figures that they're deciding by.
- **What it did:** In the light theme, the chosen tile's year and balance are white on white, so they
  aren't there at all. The chosen verdict's year and total are white on pale green, and the title of
  the queue's current row is white on pale gray. In the dark theme, the tile and the verdict are black
  on nearly black.

### For the owner to decide

Each case starts from the opening plan.

1. **Money is kept back for an urgent repair that no year can pay for.** README.md says that money is
   kept for the pressing repairs in the queue, but not that this includes a hopeless one. Add an
   urgent, stable defect: Nave, from 30 to 33, 1 m high, £320,000. The page says "No year has enough
   left for it". Leave it in the queue, and give the five dangers 2027, which leaves £160,300. No. 22
   costs £1,400 there, on free scaffold, but is suggested Defer, since "the money is needed". Follow
   all suggestions: Nos. 22 and 111 are deferred, and then so is the new defect. Sharing saves
   £157,100, on 49 repairs. Had the new defect been deferred first, both would be in 2027, and sharing
   would save £365,400, on 52.
2. **Copies of the page in different folders of one site share one plan, and an old copy erases the
   survey's changes.** Serve the build of a4123b8 at /old/ and this one at /new/. In /new/, add a
   danger and give it 2027, amend No. 112, and strike out No. 5. In /old/, give No. 30 2029. All three
   changes are gone from /new/, which says only "The plan was changed in another tab", and has no
   Undo. An upgrade at the same address is safe: a tab that's still on the old build can't save, and
   says so.
