# Reviews

## 2027-01-09, of 6dac725

**Tried,** on the built page in Chromium: about 4,000 right and spoiled plans, in 350 problems of every
minimum and 145 jobs. The verdicts, the cards and the rack's figures all agreed with a separate model in
exact fractions. Also the largest volumes, odd numbers in a job's form, double clicks, two tabs, the Back
button, unreadable saved data, and phone widths. Nothing panicked, and no run or search was slow. The bugs
are in what the page says about a refused plan, and in the plan's fields on a small phone.

Steps are take + water, in µL, each from the tube before. "The series" is "What's left behind", level 3,
seed 1. It can also be entered as a job: 30 µL of stock at 1.5 mg/mL, a 20 µL minimum, 500 µL tubes, and
100 µL each at 50, 10 and 2 µg/mL. The plan 20 + 100, 25 + 100, 24 + 96, 20 + 80 is accepted.

### Bugs, worst first

1. **A right tube is blamed for a strength that's missing, though the ticked tubes depend on it.**
   - Input: in the series, leave out the last tube, and run 20 + 100, 25 + 100, 24 + 96.
   - Right: no tube makes 2 µg/mL, so add one, as the page says when a series has no such lead-in tube.
     Tube A is right, and adding 20 + 80 gets the plan accepted. SPEC.md has the page find where the
     concentration went wrong, and README.md says that a reading isn't used if it loses a strength that you
     did make.
   - Seen: B and C are ticked, and A is flagged. The only finding is "Tube A is too strong for 2 µg/mL",
     with "From full strength, the factor to make is 750 … so split it into steps". Doing that to A would
     ruin B and C. Nothing says that a tube is missing. Leaving the last tube off the working plan flags a
     right tube in every ladder at this level, for every minimum.
   - It also happens with no tube missing. Run 20 + 100, 40 + 160, 24 + 96, and then 20 + 80 from tube B
     in place of C. The finding is the same, A is flagged, and D, the one wrong step, gets a tick.
2. **When parts taken for the total also overflow a tube, she's told to split a step that fits.**
   - Input: a job with 100 µL of stock at 1 mg/mL, a 20 µL minimum, 200 µL tubes, and 200 µL wanted at
     100 µg/mL. Run 20 + 200.
   - Right: report the overflow, with advice that agrees with the slip. 20 + 180 is accepted, and README.md
     says that the findings all follow one reading.
   - Seen: one finding says that she meant 1 in 10, so the water is 180 µL. The next says "A factor of 11 is
     more than one tube can do, so split it into steps". She never wanted 11, and no split of it gives the
     target. In practice, making this slip in every tube of the working plan gets that advice in 400 of
     the 984 ladders for "Parts and totals" at level 3, counting every minimum.
3. **She's told to mend a tube that isn't flagged, and that no finding explains.**
   - Input: in the series, type a 0 too many, and run 20 + 1000, 25 + 100, 24 + 96, 20 + 80.
   - Right: name just tube A, since putting it back to 20 + 100 gets the plan accepted. README.md says that
     a report names just the tubes that are flagged.
   - Seen: only A is flagged, but the findings for C and D both say "Mend tube A and tube B". Nothing says
     what's wrong with B, or what to change it to.
4. **On a small phone she can't read back her own volumes.**
   - Input: at 360 px wide, type 112.5 as a tube's water, or 1,900 as the page itself writes it.
   - Right: the whole number shows. The ticket for her own pipette, which brought 2,000 µL tubes, has to
     work on a phone.
   - Seen: the fields show "11…" and "1,…". At 320 px even 100 doesn't fit. From 375 px up, these all fit.

### For the owner to decide

Each of these is allowed by README.md, or left open by it, and each was seen.

- **A job that the search misses can't be opened, even to check her own plan.** Try 1,000 µL at 100 µg/mL,
  from 1,000 µL at 300 µg/mL, with a 10 µL minimum and 1,000 µL tubes. It gets "No plan was found", though
  two tubes of 200 + 400 would do it. Should a job be able to open without a working plan?
- **Another tab can wipe a job's form.** On a first visit, fill in the form in one tab. In a second, type a
  digit in the plan and delete it. That's taken for a start over, so the form closes and its figures are
  gone.
- **A real job's plan can be lost without warning.** Once a run of a job has worked, Back to practice asks
  nothing, even if she has since typed another plan, and reopening the job gives a blank one. "Start over?"
  speaks only of wins and mistakes, but erases the job, its figures and its plan too.
- **An extra tube at the end hides the real miss.** For 1 in 40, run 20 + 180, 50 + 160, and then 20 + 20
  from tube A. Only C is blamed, and B's near miss isn't mentioned.
- **Adding that's followed by a multiplied step doesn't come back.** For 1 in 40, 20 + 180, 20 + 180,
  100 + 100 is a plain miss.
- **A job's working plan doesn't always use whole microliters where it could.** For 100 µL at 1 in 3 it
  gives 33.4 + 66.8, though 34 + 68 is accepted. README.md says that the search prefers whole ones.
- **A decimal comma before three digits is read as thousands.** A stock of "1,250" µg/mL opens as
  1.25 mg/mL, and one of "1,25" as 1.25 µg/mL. The card does show what was read.
