# Reviews

## 2027-01-09, of 0ac7f13

I drove the built page in Chromium. On 40 drawn jobs with fuel, a correction, findings and folding, the remainder, the rows' sums and the number of suggestions matched a separate model in exact fractions. I also tried odd figures, dates and pastes, double clicks, undo and redo, two tabs, cut and empty files, a cut save, full storage, a phone's width, and printing 120 entries. A list of 400 items opens and is searched in about 1 s, and one of 1,500 in about 10 s.

I found two small bugs. Neither makes a sum wrong or offers a suggestion that doesn't fit.

### Bugs

1. **The page says that the balance has moved when it hasn't.**
   - Input: the last weighing is 1,000 lb at 46 in, with no tolerance. Today the nose reads 203 lb at −10 in, and the mains read 406 lb each at 60 in. There's no tare, the tolerance is 5 lb, and nothing is listed.
   - Right: 15 lb more sits exactly at the center of gravity, which is 46 in both times. That's more than the scales could hide, since the mains are 12 lb over and are allowed 10. But the balance hasn't moved, and README.md says that the arrow shows which way it has.
   - Seen: the drawing has an arrow and "The balance has moved forward", above totals that both read "CG 46.00 in". The summary and the worksheet's outcome say "The weight agrees, but the balance doesn't", though only the weight differs.
2. **A paste can drop its first item without saying so.**
   - Input: paste the two rows `Ballast, weight unknown, ?, ?` and `B, 1, 2, no`. From a spreadsheet, `Ballast` and `weight unknown` with the other two cells empty does the same.
   - Right: nothing is added, and row 1 is named. A paste is meant to add every row or none, and the project's own test refuses `Ballast,weight unknown,5,no` so that it isn't lost.
   - Seen: "Added 1 item." The ballast isn't listed, and there's no warning.

### For the owner to decide

I saw each of these. "The plain job" is TICKET.md's, which has 14 lb unexplained at 95 in.

- **Folding can hide every finding from the reviewer.** In the plain job, confirm 34 lb installed at 86.2 in and 20 lb removed at 80 in, and fold up to 50 lb. The sheet says "The findings account for the difference", but names neither item and drops their inspection notes. Items that were ruled out are still named. Should folded findings be named too?
- **A note outlives its finding.** In the four-seater, confirm the ADF receiver's removal with the note "Tray is empty", reopen it, and rule it out. The worksheet reads "ADF receiver is aboard. Tray is empty". The note can still be edited on the Inspection tab.
- **A pasted heading is only partly checked.** A third column headed "Moment" is refused, but one headed "Moment (weight x arm)" or "Mom/100" is read as arms, so a moment of 1,600 became an arm of 1,600 in. "Weight (oz)" is read as pounds, and a fourth column headed "Removed" as "aboard". The form does say what the columns have to be.
- **A refused date can leave a half-typed one saved.** Typing 02 31 over today's date of 2026-11-03 shows a notice, but leaves the job dated 2026-02-03.

README.md already names these gaps:

- **The gap can be made to vanish with no trace.** In the plain job, delete a 9 lb item, list it afresh as 14 lb at 95 in, and confirm it. Or untick "It was aboard" on such an item that was seen aboard. The sheet then says "Nothing is left unexplained", with no caution.
- **One part under two names can be removed twice,** as "Rear seat" and "Back seat". Both rows show.
- **An entry on the day of the last weighing can settle the verdict.** Its row has the warning, but the outcome says only "The records agree with the scales".

## 2027-01-09, a second look, of f62ae5d

I drove the built page in Chromium, where the review above hadn't looked. On 60 drawn jobs, with nose and tail wheels, ties and doubtful fuel, all 390 suggestions, their order, the fuel needed, the item to check first and the position's range matched a separate model that tries every subset. I also tried German and French numbers, 44 odd pastes, sorted tables, undo by keyboard and under a form, a file saved and opened again, killing the browser while typing, a form left open while another tab changes aircraft, and PDFs in dark mode and with long text. With wide tolerances, 400 items and 13,776 explanations take under 1 s.

I found two bugs. Neither is in the arithmetic.

### Bugs

1. **A long link as an entry's reference cuts the figures off the printed worksheet.**
   - Input: in the four-seater, edit the entry for "Remote ADS-B unit". As its reference, paste a link of 160 characters with no space or hyphen, such as one to a scanned form in shared folders whose names have `%20` in them. Print on A4. Or in the plain job, log an installation whose reference is a link of 254 characters, the last 230 of them digits, and print on Letter.
   - Right: every weight, arm and moment is printed whole. SPEC.md says that what's unexplained is shown in full.
   - Seen: with the first, every moment in the reconciliation is cut short. The unexplained +2,719.85 prints as "+2,71", and the total of 58,087.60 as "58,08". With the second, the reconciliation has no figures at all, even for "Unexplained". On the screen the figures are whole and only the link is cut, so nothing warns of it.
2. **An entry that's begun for one aircraft can be saved in another's logbook.**
   - Input: in the plain job, list "Rear seat", 23 lb at 79.5 in, as aboard. Choose "Add entry", and fill in its removal on 2015-06-01. In a second tab, replace the job with the taildragger. Go back to the first tab, and save.
   - Right: it's refused. README.md says that a form isn't saved if another tab has changed its item since it was opened.
   - Seen: the taildragger's own rear seat, 9 lb at 37 in, is logged as removed, with no warning. The form's only sign is that its small line of figures has changed, and the Logbook tab doesn't name the aircraft. An open "Paste a list" adds its rows to the other aircraft too.

### For the owner to decide

I saw each of these. "The oxygen" is an item of 14 lb at 95 in that wasn't aboard, in the plain job.

- **An inspection has no date, so it can turn into a finding that nobody made.** Confirm the oxygen, log its installation in 2015, and then log its removal on today's date. After "Removed: Oxygen", the sheet has "Installed: Oxygen. Not in the logbook; confirmed by inspection". Or confirm it, and reuse the job six years on, with today's figures as the last weighing. The old finding still counts, and an unchanged aircraft has "14.00 lb lost, and unexplained".
- **An entry on the day of today's weighing counts as before it, with no warning.** Log the oxygen as installed on 2020-01-01, and the sheet says "The records agree with the scales". If it went in after the aircraft came off the scales, 14 lb is really unexplained. An entry on the last weighing's day does get a warning.
- **After a finding, the arrow can point against the two centers of gravity beneath it.** In the plain job, list 14 lb at 150 in, and report it found aboard. The drawing says "The balance has moved forward", above 40.40 in on paper and 41.15 in on the scales. The arrow is of what's still unexplained, but doesn't say so.
- **A paste reads `2.450` as 2.45, even in a German browser,** where a spreadsheet writes 2,450 mm that way. Typed into a field there, it's refused with "That could be two numbers".
- **The signatures can print alone on a last sheet,** with no aircraft, date or sheet number on it. On Letter, that happens in the four-seater with one finding, one line of remarks and a name in "Prepared by".
