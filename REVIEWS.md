# Reviews

## 2027-01-09, of 6dac725

**Tried,** on the built page in Chromium: about 4,000 right and spoiled plans, in 350 problems of every
minimum and 145 jobs. The verdicts, the cards and the rack's figures all agreed with a separate model in
exact fractions. Also the largest volumes, odd numbers in a job's form, double clicks, two tabs, the Back
button, unreadable saved data, and phone widths. Nothing panicked, and no run or search was slow. The bugs
are in what the page says about a refused plan, and in the plan's fields on a small phone.

Steps are take + water, in µL, each from the tube before. "The series" is "What's left behind", level 3,
seed 1. It can also be entered as a job: 30 µL of stock at 1.5 mg/mL, a 20 µL minimum, 500 µL tubes, and
100 µL each at 50, 10 and 2 µg/mL. The plan 20 + 100, 25 + 100, 24 + 96, 20 + 80 is accepted.

### Bugs, worst first

1. **A right tube is blamed for a strength that's missing, though the ticked tubes depend on it.**
   - Input: in the series, leave out the last tube, and run 20 + 100, 25 + 100, 24 + 96.
   - Right: no tube makes 2 µg/mL, so add one, as the page says when a series has no such lead-in tube.
     Tube A is right, and adding 20 + 80 gets the plan accepted. SPEC.md has the page find where the
     concentration went wrong, and README.md says that a reading isn't used if it loses a strength that you
     did make.
   - Seen: B and C are ticked, and A is flagged. The only finding is "Tube A is too strong for 2 µg/mL",
     with "From full strength, the factor to make is 750 … so split it into steps". Doing that to A would
     ruin B and C. Nothing says that a tube is missing. Leaving the last tube off the working plan flags a
     right tube in every ladder at this level, for every minimum.
   - It also happens with no tube missing. Run 20 + 100, 40 + 160, 24 + 96, and then 20 + 80 from tube B
     in place of C. The finding is the same, A is flagged, and D, the one wrong step, gets a tick.
2. **When parts taken for the total also overflow a tube, she's told to split a step that fits.**
   - Input: a job with 100 µL of stock at 1 mg/mL, a 20 µL minimum, 200 µL tubes, and 200 µL wanted at
     100 µg/mL. Run 20 + 200.
   - Right: report the overflow, with advice that agrees with the slip. 20 + 180 is accepted, and README.md
     says that the findings all follow one reading.
   - Seen: one finding says that she meant 1 in 10, so the water is 180 µL. The next says "A factor of 11 is
     more than one tube can do, so split it into steps". She never wanted 11, and no split of it gives the
     target. In practice, making this slip in every tube of the working plan gets that advice in 400 of
     the 984 ladders for "Parts and totals" at level 3, counting every minimum.
3. **She's told to mend a tube that isn't flagged, and that no finding explains.**
   - Input: in the series, type a 0 too many, and run 20 + 1000, 25 + 100, 24 + 96, 20 + 80.
   - Right: name just tube A, since putting it back to 20 + 100 gets the plan accepted. README.md says that
     a report names just the tubes that are flagged.
   - Seen: only A is flagged, but the findings for C and D both say "Mend tube A and tube B". Nothing says
     what's wrong with B, or what to change it to.
4. **On a small phone she can't read back her own volumes.**
   - Input: at 360 px wide, type 112.5 as a tube's water, or 1,900 as the page itself writes it.
   - Right: the whole number shows. The ticket for her own pipette, which brought 2,000 µL tubes, has to
     work on a phone.
   - Seen: the fields show "11…" and "1,…". At 320 px even 100 doesn't fit. From 375 px up, these all fit.

### For the owner to decide

Each of these is allowed by README.md, or left open by it, and each was seen.

- **A job that the search misses can't be opened, even to check her own plan.** Try 1,000 µL at 100 µg/mL,
  from 1,000 µL at 300 µg/mL, with a 10 µL minimum and 1,000 µL tubes. It gets "No plan was found", though
  two tubes of 200 + 400 would do it. Should a job be able to open without a working plan?
- **Another tab can wipe a job's form.** On a first visit, fill in the form in one tab. In a second, type a
  digit in the plan and delete it. That's taken for a start over, so the form closes and its figures are
  gone.
- **A real job's plan can be lost without warning.** Once a run of a job has worked, Back to practice asks
  nothing, even if she has since typed another plan, and reopening the job gives a blank one. "Start over?"
  speaks only of wins and mistakes, but erases the job, its figures and its plan too.
- **An extra tube at the end hides the real miss.** For 1 in 40, run 20 + 180, 50 + 160, and then 20 + 20
  from tube A. Only C is blamed, and B's near miss isn't mentioned.
- **Adding that's followed by a multiplied step doesn't come back.** For 1 in 40, 20 + 180, 20 + 180,
  100 + 100 is a plain miss.
- **A job's working plan doesn't always use whole microliters where it could.** For 100 µL at 1 in 3 it
  gives 33.4 + 66.8, though 34 + 68 is accepted. README.md says that the search prefers whole ones.
- **A decimal comma before three digits is read as thousands.** A stock of "1,250" µg/mL opens as
  1.25 mg/mL, and one of "1,25" as 1.25 µg/mL. The card does show what was read.

## 2027-01-09, a second look, of 5ce5658

The code is the same as above, so those bugs and questions all stand, and aren't repeated here.

**Tried,** on the built page in Chromium, where the first review didn't look:

- The ledger and about 34,000 written sums, in the hints, working plans and findings of 9,700 runs. All
  agreed with exact fractions.
- 151 jobs against a separate search. It agreed on which ones open, and on the number of tubes.
- A visit of 200 problems, with slips, jobs, reloads and changes of minimum, against a model of the score.
- Editing, skipping and reloading while a run plays, the keyboard, dark mode, tablet widths, and storage
  that's full or refused, for which the page works on and says that it couldn't save.
- Doing as the advice says, and one wrong step in each tube in turn. Most of the bugs came from these two.

Nothing panicked. Steps are written as above.

### Bugs, worst first

1. **One wrong lead-in tube is called parts confused with the total, and she's drilled on that.**
   - Input: "What's left behind", level 3, seed 81241, with 20 µL chosen. That's 30 µL of stock at
     270 µg/mL, 200 µL tubes, and 60 µL each at 45, 15 and 5 µg/mL. Start with the usual 1 in 10, and run
     20 + 180, 29 + 58, 27 + 54, 20 + 40.
   - Right: a plain miss of tube A, with no repeats, since changing just A to 20 + 20 gets the plan accepted.
     README.md says that a reading isn't used if it "leaves a strength unexplained and finds several faults,
     where one wrong step explains the whole run".
   - Seen: "No tube makes 45 µg/mL", and "Parts confused with the total in tube A … The same happened in
     tube B". She owes two repeats of "Parts and totals", and is told to make A's water 160 µL. If she does,
     she's told of parts again, in B alone, whose step was right all along. It's rare: 7 of 1,552 runs with
     one wrong step did this, in 5 of the 42 problems that were tried at this level.
2. **When a plan branches, a right tube is blamed, and the wrong one is never mentioned.**
   - Input: a job with 100 µL of stock at 1 mg/mL, a 20 µL minimum, 500 µL tubes, and 200 µL each at 200 and
     5 µg/mL. Run 40 + 170, then 20 + 180 from the stock, and then 20 + 380.
   - Right: tube A is too weak for 200 µg/mL, since 40 + 160 there gets the plan accepted. The page says just
     that if the same tube is written last. SPEC.md has it find where the concentration went wrong.
   - Seen: C is ticked, and the only finding is "Tube B is too weak for 200 µg/mL". Mending B as she's told
     ruins C. It's like the first review's bug 1, but here the tube for that strength is there, and nearly
     right.
3. **A slow double click on the last tube's Remove runs the plan, and costs her the win.**
   - Input: in "Multiplying factors", level 1, seed 156, type 20 + 180, 50 + 200. Click or tap the middle of
     B's Remove twice, 0.6 seconds apart. Then add 50 + 150, and run it.
   - Right: one tube goes, nothing else happens, and her run is a win, as it is after a quick double click.
     README.md says that "a second click there counts only once a second has passed".
   - Seen: Run the plan moves up under the pointer and takes the second click. The one tube that's left is
     judged as her first run, so her right plan only gets "You got there". It's the same with a mouse at
     1,280 px and by touch at 390 px.
4. **Advice on an amount can't be followed, when the amount fills a tube.**
   - Input: "Multiplying factors", level 1, seed 956464, with 5 µL chosen. That's 100 µL at 1 in 24, in
     100 µL tubes. Run 5 + 15, 15 + 75.
   - Right: no step of 1 in 6 can make exactly 100 µL, so say to change an earlier tube or use a second one.
     5 + 25, 25 + 75 is accepted. README.md says that a volume you're told to make "is just enough and fits
     the tube".
   - Seen: "Scale up the transfer and the water together, to make at least 100 µL". 16.6 + 83 gets the same,
     and the next size, 16.7 + 83.5, overflows and is told to "Scale down", so she goes round in a circle.
   - Likewise in a job with 100 µL of stock at 1 mg/mL, a 20 µL minimum and 500 µL tubes, for 500 µL at
     100 µg/mL and 200 µL at 10 µg/mL. 50 + 450, 20 + 180 is told to "take less from" A. But 20 µL is the
     pipette's minimum, and any transfer at all leaves A short.
5. **On a tablet held sideways, the rack's labels cover one another.**
   - Input: at 1,024 px wide, run the accepted plan of the series above.
   - Right: each tube's letter can be read, since the findings name the tubes by it.
   - Seen: each ticked label hides part of the one before, so "Tube B" reads as "Tube E". They overlap from
     980 to about 1,100 px. With five tubes and three targets, a flagged tube can lose its letter altogether,
     and volumes such as 1,412.5 µL are printed over each other.

### For the owner to decide

Each of these is allowed by README.md, or left open by it, and each was seen. "The pair" is "What's left
behind", level 1, seed 135, for which 22 + 198, 20 + 180 is accepted.

- **Enter runs the plan, however little of it is written.** Pressing it after tube A's water, or twice on Add
  a tube, uses up her first run, and so her win.
- **Swapping take and water counts as forgotten liquid.** In the pair, run 22 + 198, 180 + 20. She made just
  the right amount in A, but it's flagged, and she owes two repeats. She's told to make 380 µL there, and
  that B "may need a larger transfer", when it needs a far smaller one.
- **A wrong source can get a tick.** In the pair, run 22 + 198, and then 20 + 180 from the stock. Both tubes
  are ticked, and she's told to add a third. Nothing suggests that B's source is wrong.
- **Escape drops all that's typed in a job's form,** without a question, though a stray tap beside it is
  guarded against.
