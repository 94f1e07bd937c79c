# Dilution Ladder Practice

A lab arithmetic drill. The page gives you a dye stock, a target strength, a needed amount and the
limits of your pipette and tubes. You write a plan, and a pipette carries it out. Each tube takes on
the color that your plan gives, and the page follows your own volumes to where they went wrong. You
can also enter a real job of your own, to check a plan for it or to get one.

It's written in Stet, whose pages are experimental, and it has only been tried in Chromium. There's
no server. Your plan and progress are kept in the browser.

    stet run --watch    # serves it at http://127.0.0.1:8080, with Node 22.15 or later
    stet test           # runs the tests, a few of them in Chromium
    stet prove          # proves the claims
    stet release        # writes the site to site/dist

## Using it

For each tube, say how much to take, where from, and how much water to add. Then press **Run the
plan**. There are hints before the first run, and **A working plan** after it. A double click on
Remove takes one tube, so a second click on a Remove counts only once a second has passed.

The page recognizes three mistakes, and explains each with your numbers:

- **Parts confused with totals**, such as 20 µL and 200 µL of water for 1 in 10.
- **Factors added together**, such as two steps of 1 in 20 for 1 in 40.
- **Liquid forgotten after a transfer**, such as making 200 µL, passing on 20, and still counting 200.

A problem is a *win* if its first run works. Two wins raise a skill by a level, and there are three
levels. A recognized mistake brings its kind of problem back until you've won two of them. You can
also choose a skill yourself.

While a repeat of adding is owed, new problems in "Multiplying factors" are set at level 2 at most,
since at level 3 no plan that adds all its factors fits the equipment. You keep your wins and your
level, and a problem that's already open stays as it is.

## Your own pipette

**My pipette's minimum**, under "Your progress", offers Any, and 2, 5, 10, 20, 50 and 100 µL. It starts
at Any, with which the minimum changes from one problem to the next.

- Once you've chosen a volume, each new practice problem has just that minimum, in every skill and at
  every level. The page chooses tubes and amounts to suit it, from tubes of 20 to 100 µL for a 2 µL
  pipette up to tubes of 1,000 to 2,000 µL for a 100 µL one.
- The choice counts from the next problem. Making it asks nothing, and leaves the open problem, your
  plan, its result and your hints alone, in every tab. While the open practice problem has another
  minimum than the volume that you chose, "From your next problem" is shown beside the choice.
- You keep one set of wins, levels and repeats, whichever pipette you use. A job keeps the minimum
  that you typed for it.
- The choice is saved with your progress, and Start over puts it back to Any. A session that was saved
  before there was a choice opens as it did, with Any.

## Your own job

**Your own job** takes the figures of a real dilution: the stock's strength and volume, the pipette's
minimum, the tubes' capacity, and one to three targets in any order. A target that's left blank is
left out.

- Volumes are typed as in a plan, and are above 0. A strength is in mg/mL, µg/mL or ng/mL, from
  0.1 ng/mL to 100 mg/mL, with at most five significant digits. Zeros at its end don't count.
- Targets differ in strength, are weaker than the stock by a factor of 100,000 at most, and each fit
  one tube. The factor needn't be whole. They're shown from strong to weak.
- A job opens only once the page has found a plan for it, and that plan can be seen before any run.
  Otherwise the form says how much stock the targets need, if the vial has too little dye for them, or
  else that no plan was found.
- A job earns no win and clears no repeat. A recognized mistake comes back as usual, until a run of
  that job has worked.
- Opening a job leaves the practice problem for good, and asks first when Skip would. **Back to
  practice** acts as Skip does. It and Practice lead to other targets than the job's, and than those of
  the problem that you left.
- **Change the figures** opens the job afresh, even with the same figures, and keeps the plan that you
  typed. The form starts with the figures of the last job that opened, until you start over. Cancel
  drops only what you've typed in the form since.

**The search's limit.** It tries every plan of five tubes at most in which each target has one tube,
and every other tube dilutes its source by 2, 3, 4, 5, 10, 20, 50 or 100. Any tube may draw on the stock
or any earlier tube. It gives one with the fewest tubes, and among those prefers whole microliters, and
then less stock. It doesn't try other steps, or spread a target over several tubes, so a job that it
finds no plan for may still have one. Your own plan is under no such limit.

## How a plan is read

A run is read in one way, for all its strengths together. The findings, flags, ticks, ledger and
mistakes that come back all follow that reading, and no tube is taken as a try at two strengths.

With several strengths, **the page takes the reading that gives the most of them a tube.** A tie goes
to parts before adding, then to fewer slipped tubes, then to those whose mending makes the plan work,
then to later ones. So if taking the water for the total in some tubes accounts for every strength,
just those tubes are named, even one that hit another strength by luck. With one strength, a habit in
every tube comes before a lapse in some, and a tie again goes to the tubes whose mending works.

The rule's limits:

- A tie can name the wrong tube. If two equal steps lead to the first strength, and mending either
  would make the plan work, or neither would, the later one is named. Mending it gives every strength.
- A reading isn't used if it loses a strength that you did make, or if its adding uses up a tube that
  could be your try at another strength. Nor is one that leaves a strength unexplained and finds
  several faults, where one wrong step explains the whole run. Equal parts are never read as "1 in 1".
  A real mistake may then be reported as a plain miss, which doesn't come back.
- Adding is only recognized where it goes on as far as a strength that's asked for. So 10 + 10, and
  then × 2, is a plain miss of 1 in 40.

**A plain miss is never put on a tube that a right tube depends on,** directly or through others. A right
tube is one with a strength that's asked for, and not by the luck of a recognized mistake. This can let a
wrong tube off. If you miss a strength in tube A, and tube B is right all the same, by chance or because
its step makes up for A, then A isn't flagged. You're told that no tube makes that strength, or a spare
tube is taken for your try at it.

The strengths that are left over are paired with the last spare tubes, from strong to weak, and each
of those steps is judged from what its source was meant to be. So an extra tube at the end can be
taken for a try. The miss goes to the first tube on the way that's already too weak, or else to the try
itself, so a lead-in tube that's only a little off is made up for in the tube after it. If that would
take several faults, and one step that the equipment can make would give every strength and leave no
tube without a use, that step is named alone.

A tube that only leads to a strength is given the factor that makes the later tubes right. If the
equipment can't make that one, it's given the factor for the strength itself. You're only told to mend
tubes that are flagged.

Equipment is always checked. Where a tube's factor is found wrong too, the advice on a broken limit goes
by the factor that it ought to have, and says so if the right water is all that it takes. An amount is
checked once its strength's own tube is right, and it's forgotten liquid if you made enough, in one tube
or several, and then passed some on.

## Advice on an amount

You're told to scale a tube only if some size of its step keeps to the pipette and the tube, and makes
all that it has to keep and pass on. You're told to take less from a tube, or from the stock, only if
that leaves enough while the tubes below it still make what they need. Otherwise you're told to change an
earlier tube, split the step, or make more of that strength in a second tube.

The advice is for one tube at a time. Scaling one up can leave its source short, which the next run
tells you, and the page doesn't check that there's stock for a second tube. Where a run stops at a tube
that hasn't enough, the flag is on the step that asked for it, though the advice may be to make more in
that source.

## Its rules

**Proved,** for every plan, problem, job and saved session:

- **Volumes and dye are conserved exactly at every transfer.** The source loses just what the new
  tube gains, no other vessel changes, and no vessel gives more than it holds. Volumes are whole
  tenths of a microliter and strengths are exact fractions. When the pipette is at rest, the volumes and
  strengths worked out for the rack are just what the plan leaves. (`bench.stet`, `scene.stet`)
- **A plan is accepted if it meets the targets, amounts and equipment limits, and only then.** That
  depends on nothing but its written volumes, and there's always a verdict. A plan that works is never
  charged with a mistake, and a tube is never said to break a limit that it keeps. (`on_paper.stet`,
  `judge.stet`, `review.stet`)
- **There's a problem for every skill, level and choice of minimum, and each has a target and a working
  plan.** That it brings up its skill's difficulty is only tested. (`problem.stet`, `recipe.stet`)
- **A practice problem that's set while a volume is chosen has just that minimum.** (`session.stet`,
  `problem.stet`)
- **Choosing a minimum leaves the open problem or job, your plan, its last run and your progress as they
  were.** That hints and the rack stay too is only tested. Your choice stands until you make another or
  start over. (`session.stet`)
- **Every job that opens has a working plan.** The search for it isn't proved. Its plan is checked each
  time that a job is made or loaded, and it's proved that no job can be open without that check. Turning
  your figures into the job's targets and equipment is only tested. (`job.stet`, `problem.stet`)
- **A job never earns a win or clears a repeat,** whatever you do in it. It opens with no run, and keeps
  your plan only if it takes the place of another job. (`session.stet`)
- **A run judges the plan that's written against the problem or job that's open.** No row that has
  anything typed in it is left out, and a plan with a typo isn't run. Reading the numbers in a row is only
  tested. (`session.stet`, `draft.stet`)
- **Changing, adding or removing a tube keeps the volumes typed for the others.** Which tubes they draw
  on after a removal is only tested. (`draft.stet`)
- **You win a practice problem if your very first run of it works, and in no other way.** That's one win,
  in its skill. It clears a repeat if one is owed in that skill, and otherwise counts toward the next
  level. A later run that works solves the problem without a win, and a run that doesn't work never solves
  it. Editing the plan never gives you a second first run. (`session.stet`, `progress.stet`)
- **Moving on never sets the same dilutions in the same amounts as the problem or job that you leave.**
  From a job, that also goes for the problem that you left for it. The same strength can still be asked
  for again, from a different stock. (`session.stet`)
- **A mistake that's recognized in an unsolved problem or job comes back, and a run brings back no
  other.** You then owe two repeats, and only a win of that kind clears one. While any is owed, the page
  picks a skill that's owed. (`session.stet`, `progress.stet`)
- **A new problem is at your own level, except that a repeat of adding is at level 2 at most.** Working
  out your level from your wins is only tested. That each such repeat has a plan that adds, keeps to the
  equipment and is recognized is tested on every ladder that can be set. (`session.stet`)
- **Where several strengths are put down to parts or adding, they agree on which steps slipped.** This
  says nothing about plain misses. (`reading.stet`)
- **A plain miss is never put on a right tube, or on one that a right tube depends on.** Tracing a tube's
  sources and strength for this, and finding which tubes slipped, are only tested. So is that a wrong tube
  is found at all, and that the findings and flags name it. (`reading.stet`)
- **The page erases your wins and repeats only after a yes to "Start over?".** Every other change that it
  saves keeps your wins, and only adds one, or clears a repeat, for a first run that works. Asking before
  it drops a plan that you haven't run is only tested. (`app.stet`, and `save` in `state.stet`)

Where the proofs stop:

- Recognizing a mistake and giving advice aren't proved, and nor is which of the other tubes gets the blame.
- That each button, field and choice does what it says, and that the page shows what was worked out, is
  only tested.
- Judging a plan and making a practice problem are proved always to finish. The other rules hold as long
  as the page doesn't crash or hang partway. So it's only tested that explaining and drawing a run can
  cope with the largest volumes, and that moving on always finds a different problem.
- The function that saves, `save`, is trusted to write nothing but the change that's proved.
- They don't cover Stet's storage or the browser. Saved data that can't be read gives a fresh start,
  with a notice, and is set aside under `dilution-ladder.unread`. A browser that's killed can lose its
  last minute of saves, and of two tabs that save within milliseconds, one change can be lost.

**Only tested:**

- Recognizing which mistake was made, and in which tube. Every ladder in the catalog is tried against
  a simulated learner who has the habit that it's meant to bring up, and against slips of parts in any
  of its tubes, where mending those that are named has to make the plan work. Every series is tried
  with a plain miss in each tube.
- That one wrong step is told as one miss, with a factor that gives every strength, in problems and in
  jobs that branch, and that you're only told to mend tubes that are flagged. (`story.tests`)
- That the search finds a plan whenever there's one within its limit, and a shortest one. It's held
  against a plain search with small kits, and against generated plans that only just meet their request.
  The slowest figures that were found for it took about a tenth of a second in Chromium, timed by hand.
  (`search.tests`)
- Reading a job's figures, which field is marked, and the stock that you're told it needs. That the
  rounding up is right is proved. (`figures.tests`, `strength.tests`)
- That generated jobs are explained as problems are, that their working plans are accepted as they're
  worded, and that no strength you gave is rounded. (`job.tests`, `story.tests`)
- That advice gives exact parts that a tube can be made in, and otherwise says what to change.
  (`findings/advice.tests`, `request.tests`)
- That problems and sessions from before there were jobs open as they did, for 108 problems and two
  sessions. (`compatibility.tests`)
- That a problem and a job that were saved before there was a choice of minimum open with Any, that Start
  over goes back to Any, and when "From your next problem" is shown. (`views/minimum.tests`,
  `saving.tests`)
- That a volume you're told to make is just enough and fits the tube, and that liquid is called
  forgotten when it should be, for generated plans of the right strengths. (`findings/advice.tests`)
- That you're told to scale a tube or take less only where that can work, against a count through the
  pipette's settings, and that advice on a broken limit goes by the factor that the tube ought to have.
  (`findings/advice.tests`)
- That no label on the rack covers another, at widths from 360 to 1,400 px in Chromium.
  (`views/rack.tests`)
- That the reading is chosen as above, that a report never takes a tube for two strengths, and that it
  names just the tubes that are flagged and the mistakes that come back. (`story.tests`)
- Reading what's typed, and all that's shown: the words, figures, colors, levels and ledger. For every
  ladder, no strength that's given is rounded, and the working plan is accepted as it's worded.
- That each button makes the right move, and that work survives a reload or a second tab. Two tabs are
  compared with a plain model of the score, on generated visits. (`saving.tests`)
- That a double click on Remove takes just one tube, while keys and separate clicks each take one.
  (`views/plan_form.tests`)
- That starting over leaves the page as on a first visit, with no typo message or hint. Another tab
  does the same whenever it sees the saved session become blank. (`views/leaving.tests`)
- That in practice the working plan is hidden until after a run, and that the result shown is the last
  run's. Both are checked each time that the page settles, in every page test. (`state.stet`)
- That the score stands still until a run's playing ends or is stopped, even if you run it again
  meanwhile. (`playback.tests`)
- That a device that asks for less motion gets each result at once, with no pipette. (`playback.tests`)

A diagnosis of parts or factors is an inference, so the page says "it looks as if". It reads your
volumes again in each mistaken way, and names one only if that lands exactly on the target. A slip of
some other kind can do that by chance.

## What the brief left open

- A strength has to be exact. A near miss is refused and told why, and any rounded figure has a "≈".
- Advice that has a rounded factor also gives the exact parts in lowest terms, such as "3 parts in 10".
  If the equipment can't make a tube in the parts that are needed, it says instead to change an earlier
  tube or split the step, as it does for an exact factor that's within reach but can't be measured out. A
  step from full strength can only be split.
- A tube is made from one source, which is the stock or any earlier tube, and water. The rack has five
  tubes, the stock is limited, and the pipette is set in steps of 0.1 µL. Its minimum applies to the
  water too, unless there's none.
- An amount is what's left at the end. More is fine, and it may be spread over several tubes.
- Some problems ask for two or three strengths, since forgotten liquid matters most when a tube has to
  be both kept and drawn on.
- A step that's under the minimum or overflows is still played, so that you see its color, but the
  plan is refused. A run stops at a transfer whose source doesn't hold enough.
- Colors follow Beer's law. For a target weaker than 1 in 10 the scale is squeezed, or the tubes would
  all look like water.
- The vial has a tube's shape inside, and is filled to the same scale, so less liquid never looks like
  more. Stock that would overflow a tube stops at the brim.
- From 360 px up, no label on the rack covers another. Where it's crowded the type is smaller, and a
  tick or a flag may be left as just its color.

## Known limits

- A slow double click or tap on the last tube's Remove can run the plan. Run the plan moves up under the
  pointer, and takes a second click that comes about 0.6 seconds later. If that's your first run, it can
  cost you the win.
- On a phone narrower than 375 px, a long volume such as 112.5 or 1,900 is cut short in the plan's fields.
  The whole number is still kept and run.

## The code

It's all in `site/src`. The files in `views/` draw, `state.stet` and `playback.stet` hold the vars,
`proofs/` has the longer lemmas, and the rest are plain functions. A new way to change the saved
session is a new `Move` in `session.stet`.

| To see how | Read |
|-|-|
| a plan is carried out and judged | `plan`, `factor`, `bench`, `request`, `on_paper`, `judge` |
| a mistake is found and explained | `misreading`, `reading`, `outcome`, `duty`, `review`, `findings/`, `ledger` |
| a problem is made and taught | `recipe`, `minimum`, `catalog`, `problem`, `walkthrough`, `hints` |
| a job is read and given a plan | `strength`, `figures`, `search`, `job` |
| the next problem is chosen | `progress`, `session` |

A saved session holds a problem's seed and the minimum that it was set for, so a change to the catalog
changes the problem that someone has open, and the ones that the tests name. A job is saved with its
working plan, so the search can change freely. But a saved job that the judge refuses makes the whole
session unreadable.

The page uses Stet's look, icons, tabs, dialog and data_table. It leaves out data_table's editing
grid for the plan, which is a form of at most five rows whose fields should all be in view, and
extra/sortable, since a tube can only come after its source. The choice of minimum is the browser's own
select, since menus' Select is for options that need markup.
