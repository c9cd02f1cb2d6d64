# Reviews

## 2027-01-09, at 2b56157

I drove the built page in Chromium. Over about 500 random verdicts, budgets, amendments and Undos,
its quotes, totals, queue and deferral lists matched a model written apart from the code, as did 60
presses of "Defer these". I followed all suggestions under about 400 sets of budgets. I also tried a
raise's returns, odd budgets and titles, the download, a printed PDF, double clicks, touch, keys
behind dialogs, a second tab (frozen, or left and gone back to), full storage, a saved plan cut
short, and 300 urgent defects, where no step took a second. I found one small bug.

### Bug: Undo stops after 300 changes

- **Input:** From the opening plan, give No. 112 2028. Without reloading, make 300 more changes, such
  as giving No. 30 2029 and 2030 in turn. Then press Undo until it's disabled.
- **Right answer:** the opening plan. README.md says that "each change can be undone until you
  reload, or change the plan in another tab". One pass through the queue is already 188 changes.
- **What it did:** Undo is disabled after 300 presses, and No. 112 is still in 2028. Nothing says
  that an earlier change has been forgotten.

### For the owner to decide

README.md names each of these gaps. Each case starts from the opening plan.

1. **Lesser repairs can be suggested money that would have done an urgent one in time.** Set 2027 to
   £140,000 and 2028 to £80,000, and follow all suggestions. 2028 spends £15,784 on Nos. 137, 142
   and 180, which are necessary or desirable. The urgent No. 200, "Buttress sinking", needs £14,080
   there, and goes late, in 2030. Defer those three and it fits, with 2028 at £77,685. Ten of the
   sets of budgets ended like this, all with No. 200.
2. **Putting a budget back may not bring back what "Defer these" took out.** Give Nos. 130, 112 and
   133 2028, set it to £30,000, press "Defer these", and set it to £170,000 again. The page says "No
   deferred repair came back". The urgent Nos. 112 and 130 stay out of the queue, with no money kept
   for them, though No. 112 is suggested for 2028. They are on the list of repairs at risk.
3. **When the dangers alone are over budget, one press defers everything else.** Follow all
   suggestions, and set 2027 to £139,000. It lists all 23 other repairs, five of them urgent, and
   would still be £700 over, as it says. This is the open question at the top of README.md.
4. **A browser that's killed loses recent changes without saying so.** Follow all suggestions, set
   2028 to £160,000, press "Defer these", and kill Chromium 15 seconds later. The page reopens with
   52 repairs, and not 48.
5. **Freed money brings nothing back, and nor does a later raise.** Follow all suggestions, and
   strike out No. 112. 2028 has £45,731 left and the queue is empty. Raising it to £171,000 brings
   nothing back, but then lowering it to £132,600 and raising it to £170,000 brings back 31 repairs.
6. **A mistyped place is priced like any other.** A nave defect from 110 to 120 m, 64 m up, is in the
   sky. It's accepted, and quoted £43,200 of scaffold.
7. **A year's total can print alone on a page.** Follow all suggestions, set 2028 to £160,000, and
   print on A4. Page 5 has only 2028's sum, without its year.
