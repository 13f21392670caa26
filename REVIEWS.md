# Reviews

## 2027-01-09, of 0ac7f13

I drove the built page in Chromium. On 40 drawn jobs with fuel, a correction, findings and folding, the remainder, the rows' sums and the number of suggestions matched a separate model in exact fractions. I also tried odd figures, dates and pastes, double clicks, undo and redo, two tabs, cut and empty files, a cut save, full storage, a phone's width, and printing 120 entries. A list of 400 items opens and is searched in about 1 s, and one of 1,500 in about 10 s.

I found two small bugs. Neither makes a sum wrong or offers a suggestion that doesn't fit.

### Bugs

1. **The page says that the balance has moved when it hasn't.**
   - Input: the last weighing is 1,000 lb at 46 in, with no tolerance. Today the nose reads 203 lb at −10 in, and the mains read 406 lb each at 60 in. There's no tare, the tolerance is 5 lb, and nothing is listed.
   - Right: 15 lb more sits exactly at the center of gravity, which is 46 in both times. That's more than the scales could hide, since the mains are 12 lb over and are allowed 10. But the balance hasn't moved, and README.md says that the arrow shows which way it has.
   - Seen: the drawing has an arrow and "The balance has moved forward", above totals that both read "CG 46.00 in". The summary and the worksheet's outcome say "The weight agrees, but the balance doesn't", though only the weight differs.
2. **A paste can drop its first item without saying so.**
   - Input: paste the two rows `Ballast, weight unknown, ?, ?` and `B, 1, 2, no`. From a spreadsheet, `Ballast` and `weight unknown` with the other two cells empty does the same.
   - Right: nothing is added, and row 1 is named. A paste is meant to add every row or none, and the project's own test refuses `Ballast,weight unknown,5,no` so that it isn't lost.
   - Seen: "Added 1 item." The ballast isn't listed, and there's no warning.

### For the owner to decide

I saw each of these. "The plain job" is TICKET.md's, which has 14 lb unexplained at 95 in.

- **Folding can hide every finding from the reviewer.** In the plain job, confirm 34 lb installed at 86.2 in and 20 lb removed at 80 in, and fold up to 50 lb. The sheet says "The findings account for the difference", but names neither item and drops their inspection notes. Items that were ruled out are still named. Should folded findings be named too?
- **A note outlives its finding.** In the four-seater, confirm the ADF receiver's removal with the note "Tray is empty", reopen it, and rule it out. The worksheet reads "ADF receiver is aboard. Tray is empty". The note can still be edited on the Inspection tab.
- **A pasted heading is only partly checked.** A third column headed "Moment" is refused, but one headed "Moment (weight x arm)" or "Mom/100" is read as arms, so a moment of 1,600 became an arm of 1,600 in. "Weight (oz)" is read as pounds, and a fourth column headed "Removed" as "aboard". The form does say what the columns have to be.
- **A refused date can leave a half-typed one saved.** Typing 02 31 over today's date of 2026-11-03 shows a notice, but leaves the job dated 2026-02-03.

README.md already names these gaps:

- **The gap can be made to vanish with no trace.** In the plain job, delete a 9 lb item, list it afresh as 14 lb at 95 in, and confirm it. Or untick "It was aboard" on such an item that was seen aboard. The sheet then says "Nothing is left unexplained", with no caution.
- **One part under two names can be removed twice,** as "Rear seat" and "Back seat". Both rows show.
- **An entry on the day of the last weighing can settle the verdict.** Its row has the warning, but the outcome says only "The records agree with the scales".
