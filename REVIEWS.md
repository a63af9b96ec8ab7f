# Reviews

The owner has decided all that's below. Six points are fixed: a start of "24:00", a late start after
midnight, hours that were paid on another line, the deduction for lateness, the double click, and
the time that stayed refused. The rest stay as built, and README.md gives their limits.

## 9 January 2027

I used the built page in Chromium, with real clicks and keys.

- On 160 drawn sheets, the total due, each day's pay and the balance matched a separate model that
  uses exact fractions. They had each kind of pay, holidays, swaps, marks and payroll's slips.
- 31 uneven shifts, against a payslip that nothing explains, loaded in under a second.
- I also tried odd times and amounts, two tabs at once, a reload, saved copies (opened twice, undone
  and cut short), the CSV, printing and a 320-pixel window.

Unless a case says otherwise, it's a new claim for 1 to 15 September 2026 at ₱1,200 a day, with the
default rules and roster, and its days filled from the roster.

### Bugs, worst first

**1. A start of "24:00" is put a whole day early, so the pay is wrong.**

- *Input:* A claim for 16 to 31 August 2026. Edit Mon 31 Aug, change "Worked from" to `24:00`, leave
  "Clocked in on Mon 31 Aug", and save.
- *Right answer:* 24:00 on Monday is the end of Monday, so she was two hours late. All six hours are
  on Tue 1 Sep, an ordinary day, and inside her roster. That's ₱975.00, with no approval missing.
  Refusing "24:00" as a start would be fair too.
- *What it did:* It saved Monday's own 00:00–07:00, on National Heroes Day. The day has ₱1,950.00
  and "No approval", and the total is ₱975 too high. Only the dates in the dialog's preview show it.
- It can cost her too. In a claim for 16 to 30 November 2026, `24:00` to `08:00` on Sun 29 Nov gives
  ₱1,677.00. Those hours are on Bonifacio Day, and should be ₱3,354.00.
- A swap's hours of `24:00` to `09:00` are likewise put at the start of its day.

**2. Hours that were paid in full on another line are marked as underpaid.**

- *Input:* Enter 22:00–06:00 with no break on Sun 13 Sep. Payroll paid that rest day in full, but
  printed it under Overtime. So enter Basic pay ₱13,200, Night differential ₱1,311, Overtime 8 hours
  and ₱1,560, Rest day 0 hours and ₱0, and ₱0 on both holiday lines.
- *Right answer:* The hours are named on Rest day, but none is underpaid. README.md says that an
  empty line's hour "isn't counted or marked as underpaid" when "another line overpaid it by as much
  or more". She worked no overtime, and the two lines differ by the same hours and the same amount.
- *What it did:* Beside "The total is right, but some lines differ", it shows "Traced as underpaid
  8h". Sunday's row says "8h underpaid", and the CSV marks both of its stretches "Appears
  underpaid". The letter rightly claims no money.

**3. The swap dialog undoes another tab's removal without asking.**

- *Input:* Enter 22:00–06:00 on Sat 5 Sep, and add a swap of Fri 4 Sep for Sat 5 Sep, approved by
  Joy. Open that swap, and type a colleague. In a second tab, remove the swap. In the first, choose
  Save swap.
- *Right answer:* It asks first, as the day's dialog does. README.md says that "a dialog asks before
  it saves over a change that was made in another of the browser's tabs".
- *What it did:* It asked nothing. The swap is back in both tabs, approved, and what's due went from
  ₱16,071.00 to ₱16,066.50.

### For the owner to decide

These may be deliberate, but each could hurt her. README.md names the gaps behind the first four.

- **A deduction for lateness can hide a real shortfall, unless the salary is fixed.** Start Wed 2 Sep
  at 23:00. The payslip has Basic pay ₱13,200, less ₱150 for lateness, and Night differential
  ₱1,000, so she's ₱140 short. Payslip says to copy earnings "before deductions", and has no field
  for this one. The page then says that she got "₱10.00 more than expected".
- **Money on a blank line is claimed again.** End Tue 1 Sep at 08:00, and enter Basic pay ₱13,200,
  Night differential ₱1,155 and Overtime ₱0. If payroll put the ₱187.50 on a line that she left
  blank and that has nothing due, the page says she's ₱187.50 short, with no warning.
- **The wrong shift can be blamed.** Give 1, 2 and 3 Sep 30, 45 and 75 minutes of overtime, and enter
  1:15 and ₱234.38 for the third alone. The claim names that third shift, with its usual caveat.
- **Three docked days of leave out of four aren't traced,** on a fixed ₱26,100. The ₱3,600 is claimed.
- **A rostered shift can't begin after its day's midnight.** Swap Tue 8 Sep's night for an approved
  00:00–09:00, and enter it as clocked in on Wed 9 Sep. The claim has the swap on record, but lists
  "8h outside the roster" as a missing approval.
- **A late start after midnight goes on the night before,** unless she also changes the clock-in's
  date. `00:30` on Mon 31 Aug 2026 is saved 21½ hours before her roster, and pays ₱1,785.00 and not
  ₱892.50. On Tue 18 Aug it's refused, but with the advice to "Enter unbroken work as one shift".
- **A double click on a holiday's Remove button removes the next one too.** For 16 to 31 December
  2026, one on Christmas Eve also removed Christmas Day, with no notice. Undo is there if she sees it.
- **A day that's saved after another tab began a new claim** goes into the new claim without a
  question. If it's outside that period, it isn't shown.
- **At 320 pixels, Next can move from under her finger.** Type 8 in Regular holiday's hours, and
  press Next. It moved 17 pixels and the press was lost. The figure was saved.

## 9 January 2027, second review

I used the built page in Chromium, and looked where the review above didn't. The code is the same,
so its three bugs are still open. Cases start from the same claim as there.

- On 90 drawn sheets of up to 31 days, payroll dropped shifts, overtime and leave. Wherever a line
  settled on one set of hours, their pesos added up to its difference. One sheet, with six slips,
  blamed wrong days, and had the caveat. No edit on Payslip took over 0.2 seconds.
- These held: blocked or damaged storage, a claim saved before marks, Back after another tab's edit,
  Escape and double clicks in dialogs, dates typed key by key, the copied text against the letter,
  and a saved copy with a replaced holiday and an odd name.
- I also tried correcting a refused field, sorting and filtering Stretches, long names at 320 pixels,
  and a roster that changes between claims.

### Bug

**1. A time that was refused once is still refused after it has become valid.**

- *Input:* Before filling the days, move the meal an hour later on Roster. Type `03:00` in "Meal
  from", which is refused because "Meal until" is 03:00 too. Type `04:00` in "Meal until". Then type
  `03:00` in "Meal from" again, and press Enter or leave the field.
- *Right answer:* The meal is 03:00–04:00, and filling the days gives 88h and ₱14,355.00. README.md
  says that "a figure is saved when its field is left", unless it can't be read.
- *What it did:* The fields show 03:00 and 04:00, but it still says "Not saved. Write a time such as
  22:00, other than the one beside it", which she has done. Erasing it and typing it again doesn't
  help, though another spelling, `3:00`, does. The saved meal is 02:00–04:00, so if she goes on past
  the warning, filling gives 77h and ₱12,540.00.
- The usual shift does the same on the way to 07:00–16:00, and the night hours to 18:00–22:00.

### For the owner to decide

README.md has the rules behind the first four.

- **New rest days can undo a swap that reaches into the last period.** In August's claim, swap Mon 31
  Aug for Sun 6 Sep, approved. Start September's, and change the rest days to Sunday and Monday. 31
  Aug now counts as a rest day too, and has no row to correct. So Sunday's night has ₱1,696.50 and
  "No approval", and not ₱1,305.00, while Roster still shows the swap as approved.
- **A payroll that ends its period at midnight looks short.** For 16 to 31 August, leave the last
  night's hours on 1 Sep for the next payslip: Basic pay 82 hours and ₱12,300, Night differential 72
  and ₱1,141.50, and the rest as due. It claims ₱975.00, untraced, and nothing suggests the cut-off.
- **A regular holiday that she had off, and wasn't paid for, passes as right.** In that period, clear
  Mon 31 Aug and don't mark it. With Basic pay 80 hours and ₱12,000, and the rest as due, "The lines
  that you entered are right". "Before you do" says that the day has no times, but not that it's a
  holiday, for which she may be owed ₱1,200.
- **Docked leave isn't traced if the payslip prints its hours.** Make Thu 3 Sep paid leave, with Basic
  pay 88 hours and ₱12,000. The ₱1,200 is claimed, but the day is named only once the hours are
  erased. README.md's "from either of its figures or both" reads as if it would be found.
- **A shift typed as `10:00` to `7:00` is saved as 20 hours' work,** and pays ₱3,581.25. The hours
  are shown, but the only warning is to ask for a missing approval.
- **"pending" in a day's "Approved by" counts as an approval,** so its overtime isn't listed as
  lacking one.
- **A holiday that's added again under another name is paid as a double one.** For 16 to 31 December,
  adding "Christmas" as a regular holiday on the 25th adds ₱1,305.00. At 320 pixels, Roster's note
  "Paid as a double holiday" is cut to "Pa…".
- **Stretches can hide rows that she's looking for.** In the example, searching for `27 Aug` gives
  "No results". The Note filter's "Appears underpaid" has 7 of the 8 underpaid stretches, since the
  one that also lacks approval is a separate choice.
