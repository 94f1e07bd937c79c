# Dilution Ladder Practice

This page is a drill for lab technicians who dilute samples through a series of tubes. It gives you a
dye stock, a target strength, a needed amount and the limits of your pipette and tubes. You write a plan,
and a pipette carries it out. Each tube takes on the color that your plan gives, and the page follows your
own volumes to where they went wrong. You can also enter a real job of your own, to check a plan for it or
to get one.

It recognizes three mistakes, explains each with your numbers, and sets problems that bring it back:

- You **confuse parts with totals** if you take 20 µL and 200 µL of water for 1 in 10.
- You **add factors together** if you take two steps of 1 in 20 for 1 in 40.
- You **forget liquid after a transfer** if you make 200 µL, pass on 20, and still count 200.

## Start it, and work a problem

The page is written in Stet, and has no server. With Stet and Node 22.15 or later, run this command, and
open http://127.0.0.1:8080.

    stet run --watch

The first problem asks for 200 µL at 10 µg/mL, from a stock of 100 µg/mL. That's 1 in 10. For each tube,
you say how much to take, where from, and how much water to add. Try it with a slip first.

1. For tube A, type 20 under **Take** and 200 under **Water**, and press **Run the plan**.
2. The tube comes out a little pale, at ≈9.091 µg/mL, and is flagged. The page says:

   > **Parts confused with the total in tube A**
   >
   > It looks as if you meant 20 µL with 200 µL of water to be 1 in 10. But the transfer is part of the
   > total too, and 20 µL in 220 µL is 1 in 11.
   >
   > For 1 in 10, 200 µL is the total, so the water is 200 µL − 20 µL = 180 µL.

3. Change the water to 180, and run the plan again. Now it says "Plan accepted".
4. Press **Next problem**. It's another on "Parts and totals", marked "Again", because of your slip.

Later problems need several tubes, which you get with **Add a tube**. If you're stuck, there are hints
before your first run, and **A working plan** after it.

## What's proved

These hold for every plan, problem, job and saved session.

- **Volumes and dye are conserved exactly at every transfer.** The source loses just what the new tube
  gains, no other vessel changes, and no vessel gives more than it holds. Volumes are whole tenths of a
  microliter and strengths are exact fractions. When the pipette is at rest, the volumes and strengths
  worked out for the rack are just what the plan leaves. (`bench.stet`, `scene.stet`)
- **A plan is accepted if it meets the targets, amounts and equipment limits, and only then.** That
  depends on nothing but its written volumes, and there's always a verdict. A plan that works is never
  charged with a mistake, and a tube is never said to break a limit that it keeps. (`on_paper.stet`,
  `judge.stet`, `review.stet`)
- **A run judges the plan that's written against the problem or job that's open.** No row that has
  anything typed in it is left out, and a plan with a typo isn't run. (`session.stet`, `draft.stet`)
- **Changing, adding or removing a tube keeps the volumes typed for the others.** (`draft.stet`)
- **Where several strengths are put down to parts or adding, they agree on which steps slipped.** This
  says nothing about a *plain miss*, which is one that none of the three mistakes explains.
  (`reading.stet`)
- **A plain miss is never put on a right tube, or on one that a right tube depends on,** directly or
  through others. A right tube has a strength that's asked for, and not by the luck of a recognized
  mistake. (`reading.stet`)
- **There's a problem for every skill, level and choice of minimum, and each has a target and a working
  plan.** (`problem.stet`, `recipe.stet`)
- **You win a practice problem if your very first run of it works, and in no other way.** That's one win,
  in its skill. It clears a repeat if one is owed in that skill, and otherwise counts toward the next
  level. A later run that works solves the problem without a win, and a run that doesn't work never solves
  it. Editing the plan never gives you a second first run. (`session.stet`, `progress.stet`)
- **A mistake that's recognized in an unsolved problem or job comes back, and a run brings back no
  other.** You then owe two repeats, and only a win of that kind clears one. While any is owed, the page
  picks a skill that's owed. (`session.stet`, `progress.stet`)
- **A new problem is at your own level, except that a repeat of adding is at level 2 at most.**
  (`session.stet`)
- **Moving on never sets the same dilutions in the same amounts as the problem or job that you leave.**
  From a job, that also goes for the problem that you left for it. The same strength can still be asked
  for again, from a different stock. (`session.stet`)
- **Once you've chosen a volume as your pipette's minimum, each new practice problem has just that one.**
  Choosing leaves the open problem or job, your plan, its last run and your progress as they were. Your
  choice stands until you make another or start over. (`session.stet`, `problem.stet`)
- **Every job that opens has a working plan.** The search for it isn't proved. Its plan is checked each
  time that a job is made or loaded, and it's proved that no job can be open without that check.
  (`job.stet`, `problem.stet`)
- **A job never earns a win or clears a repeat,** whatever you do in it. It opens with no run, and keeps
  your plan only if it takes the place of another job. (`session.stet`)
- **The stock that a job's targets need is rounded up correctly.** (`figures.stet`)
- **The page erases your wins and repeats only after a yes to "Start over?".** Every other change that it
  saves keeps your wins, and only adds one, or clears a repeat, for a first run that works. (`app.stet`,
  and `save` in `state.stet`)

Judging a plan and making a practice problem are proved always to finish. The other proofs hold as long as
the page doesn't crash or hang partway. They trust `save` to write nothing but the change that's proved,
and they don't cover Stet's storage or the browser.

## What's only tested

Everything else is only tested, including the rules in the next section. These are the main things that
the tests check.

- **A mistake is found, in the right tube.** That covers tracing a tube's sources and strength, and
  naming it in the findings and flags. Every ladder in the catalog is tried against a simulated learner
  who has the habit that it's meant to bring up, and against slips of parts in any of its tubes, where
  mending those that are named has to make the plan work. Every series is tried with a plain miss in each
  tube. Generated plans, in problems and in jobs that branch, check the reading, and that one wrong step
  is told as one miss, with a factor that gives every strength. (`problem.tests`, `story.tests`)
- **Advice keeps to its rules,** and liquid is called forgotten when it should be. Both are read back for
  generated plans, and held against plain counts of the liquid and of the pipette's settings.
  (`findings/advice.tests`, `request.tests`)
- **What you type is read rightly,** in a plan or a job's form. That includes which field is marked, which
  tubes the others draw on after a removal, and turning your figures into a job's targets, equipment and
  the stock that it needs. (`typed_number.tests`, `strength.tests`, `draft.tests`, `figures.tests`)
- **The words, figures, colors, levels and ledger are as worked out.** For every ladder, and for generated
  jobs, the working plan is typed in from its own words and has to be accepted. The rack's labels are
  measured in Chromium, from 360 to 1,400 px. (`problem.tests`, `job.tests`, and the tests in `views/`)
- **Your level follows from your wins, and each problem brings up its skill's difficulty.** Moving on
  always finds a different problem. Every ladder that can be set as a repeat of adding has a plan that
  adds, keeps to the equipment and is recognized. (`progress.tests`, `problem.tests`)
- **The search finds a shortest plan for a job, if there's one within its limit.** It's held against a
  plain search with small kits, and against generated plans that only just meet their request. Its slowest
  known figures took about a tenth of a second in Chromium, timed by hand. (`search.tests`)
- **Each button, field and choice does what it says,** and the page asks before it drops a plan that you
  haven't run in an unsolved problem. Two tabs are compared with a plain model of the score, on generated
  visits that include reloads. In every page test, each time that the page settles, it's checked that the
  working plan isn't out too soon and that the result is the last run's. (`saving.tests`,
  `playback.tests`, `state.stet`, and the tests in `views/`)
- **Older saves open as they did.** That's tried for 108 problems and two sessions from before there
  were jobs, and for a problem and a job from before there was a choice of minimum.
  (`compatibility.tests`, `views/minimum.tests`)
- **Explaining and drawing a run can cope with the largest volumes.** (`story.tests`, `job.tests`,
  `app.tests`)

## The rules in detail

These add to the proved rules above, and settle what the brief left open.

### Writing and running a plan

- A tube is made from one source, which is the stock or any earlier tube, and water. The rack has five
  tubes, the stock is limited, and the pipette is set in steps of 0.1 µL. Its minimum applies to the water
  too, unless there's none.
- A strength has to be exact, so a near miss is refused and told why.
- An amount is what's left at the end. More is fine, and it may be spread over several tubes.
- In any number that you type, a comma before three last digits separates thousands, and any other is a
  decimal mark. So "1,250" is 1250, and "1,25" is 1.25. A number that starts with a 0 or the comma, such as
  "0,500", is a decimal too, and a strength may have a comma for its millions.
- Enter in a field runs the plan, however little is written, and so can use up your first run.
- A double click on Remove takes one tube, so a second click on a Remove counts only once a second has
  passed. Keys and separate clicks each take one.
- A step that's under the minimum or overflows is still played, so that you see its color, but the plan is
  refused. A run stops at a transfer whose source doesn't hold enough. The flag is then on the step that
  asked for it, though the advice may be to make more in that source.
- The score stands still until a run's playing ends or is stopped, even if you run it again meanwhile. A
  device that asks for less motion gets each result at once, with no pipette.
- The result that's shown is always the last run's. In practice, the working plan is hidden until after a
  run.

### How a plan is read

A run is read in one way, for all its strengths together. The findings, flags, ticks, ledger and mistakes
that come back all follow that reading. No tube is taken as a try at two strengths, and a report names just
the tubes that are flagged and the mistakes that come back.

**Parts and adding** are an inference, so the page says "it looks as if". It reads your volumes again in
each mistaken way, and names one only if that lands exactly on the target. A slip of some other kind can do
that by chance.

With several strengths, the page takes the reading that gives the most of them a tube. A tie goes to parts
before adding, then to fewer slipped tubes, then to those whose mending makes the plan work, then to later
ones. So if taking the water for the total in some tubes accounts for every strength, just those tubes are
named, even one that hit another strength by luck. With one strength, a habit in every tube comes before a
lapse in some, and a tie again goes to the tubes whose mending works. This rule has limits:

- A tie can name the wrong tube. If two equal steps lead to the first strength, and mending either would
  make the plan work, or neither would, the later one is named. Mending it gives every strength.
- A reading isn't used if it loses a strength that you did make, or if its adding uses up a tube that could
  be your try at another strength. Nor is one that leaves a strength unexplained and finds several faults,
  where one wrong step explains the whole run. Equal parts are never read as "1 in 1". A real mistake may
  then be reported as a plain miss, which doesn't come back.
- Adding is only recognized where it goes on as far as a strength that's asked for. So 10 + 10, and then
  × 2, is a plain miss of 1 in 40.

**Plain misses** account for the strengths that are left over. Those are paired with the last spare tubes,
from strong to weak, and each of those steps is judged from what its source was meant to be. So an extra
tube at the end can be taken for a try. The miss goes to the first tube on the way that's already too weak,
or else to the try itself, so a lead-in tube that's only a little off is made up for in the tube after it.
If that would take several faults, and one step that the equipment can make would give every strength and
leave no tube without a use, that step is named alone.

Sparing the tubes that a right tube depends on can let a wrong one off. If you miss a strength in tube A,
and tube B is right all the same, by chance or because its step makes up for A, then A isn't flagged.
You're told that no tube makes that strength, or a spare tube is taken for your try at it.

**An amount** is checked once its strength's own tube is right. It's forgotten liquid if you made enough,
in one tube or several, and then passed some on. **The equipment** is always checked.

### Advice

- Advice is for one tube at a time, and you're only told to mend tubes that are flagged. Scaling one up can
  leave its source short, which the next run tells you, and the page doesn't check that there's stock for a
  second tube.
- A tube that only leads to a strength is given the factor that makes the later tubes right. If the
  equipment can't make that one, it's given the factor for the strength itself.
- A rounded factor comes with its exact parts in lowest terms, such as "3 parts in 10". If the equipment
  can't make a tube in the parts that are needed, you're told instead to change an earlier tube or split
  the step. The same goes for an exact factor that's within reach but can't be measured out. A step from
  full strength can only be split.
- Where a tube breaks a limit and its factor is wrong too, the advice goes by the factor that it ought to
  have, and says so if the right water is all that it takes.
- You're told to scale a tube only if some size of its step keeps to the pipette and the tube, and makes
  all that it has to keep and pass on. A volume that you're told to make is just enough, and fits the tube.
- You're told to take less from a tube, or from the stock, only if that leaves enough while the tubes below
  it still make what they need.
- Where neither would work, you're told to change an earlier tube, split the step, or make more of that
  strength in a second tube.

### Skills and levels

- Each of the three mistakes has its skill, with three levels, and two wins raise a skill by a level. You
  can also choose a skill yourself, with its **Practice** button.
- Some problems ask for two or three strengths, since forgotten liquid matters most when a tube has to be
  both kept and drawn on.
- A repeat of adding, in "Multiplying factors", stops at level 2 because at level 3 no plan that adds all
  its factors fits the equipment. You keep your wins and your level meanwhile, and a problem that's already
  open stays as it is.

### Your own pipette

- **My pipette's minimum**, under "Your progress", offers Any, and 2, 5, 10, 20, 50 and 100 µL. It starts
  at Any, with which the minimum changes from one problem to the next.
- The page chooses tubes and amounts to suit your volume, from tubes of 20 to 100 µL for a 2 µL pipette up
  to tubes of 1,000 to 2,000 µL for a 100 µL one.
- Making the choice asks nothing, and leaves your hints and the rack alone, in every tab. While the open
  practice problem has another minimum than the volume that you chose, "From your next problem" is shown
  beside the choice.
- You keep one set of wins, levels and repeats, whichever pipette you use. A job keeps the minimum that you
  typed for it.

### Your own job

**Your own job** takes the figures of a real dilution: the stock's strength and volume, the pipette's
minimum, the tubes' capacity, and one to three targets in any order. A target that's left blank is left
out. Your plan is explained just as in practice, and the job is solved once a run of it has worked.

- Volumes are typed as in a plan, and are above 0. A strength is in mg/mL, µg/mL or ng/mL, from 0.1 ng/mL
  to 100 mg/mL, with at most five significant digits. Zeros at its end don't count.
- Targets differ in strength, are weaker than the stock by a factor of 100,000 at most, and each fit one
  tube. The factor needn't be whole. They're shown from strong to weak.
- A job's working plan can be seen before any run. When the page has none, the job doesn't open. The form
  then says how much stock the targets need, if the vial has too little dye for them, or else that no plan
  was found.
- Opening a job leaves the practice problem for good, and asks first when Skip would, which is if you have
  a plan that you haven't run in a problem that isn't solved.
- **Back to practice** acts as Skip does. So it asks nothing once a run of the job has worked, even if
  you've typed another plan since.
- **Change the figures** opens the job afresh, even with the same figures, and keeps the plan that you
  typed. The form starts with the figures of the last job that opened.
- Cancel and Escape both drop what you've typed in the form, without asking, and nothing else.

The search for a working plan tries every plan of five tubes at most in which each target has one tube, and
every other tube dilutes its source by 2, 3, 4, 5, 10, 20, 50 or 100. Any tube may draw on the stock or any
earlier tube. It doesn't try other steps, or spread a target over several tubes, so a job that it finds no
plan for may still have one. Your own plan is under no such limit.

It gives a plan with the fewest tubes, and among those prefers whole microliters, and then less stock. But
it only tries each tube at its smallest size, so a working plan isn't always in whole microliters where it
could be. For 100 µL at 1 in 3 it gives 33.4 + 66.8, though 34 + 68 is accepted too.

### What's shown

- Any rounded figure has a "≈", and a strength that a problem or a job gives is never rounded.
- Colors follow Beer's law. For a target weaker than 1 in 10 the scale is squeezed, or the tubes would all
  look like water.
- The vial has a tube's shape inside, and is filled to the same scale, so less liquid never looks like
  more. Stock that would overflow a tube stops at the brim.
- From 360 px up, no label on the rack covers another. Where it's crowded the type is smaller, and a tick
  or a flag may be left as just its color.

### Saving, and starting over

- Your plan, progress, job and choice of minimum are kept in the browser, through a reload and across tabs.
  A session that was saved before there was a choice of minimum opens with Any.
- Saved data that can't be read gives a fresh start, with a notice, and is set aside under
  `dilution-ladder.unread`.
- **Start over** leaves the page as on a first visit, with no typo message or hint, and with the minimum
  back at Any. It erases a job too, with its figures and its plan, though its question only speaks of wins
  and mistakes. Another tab does the same whenever it sees the saved session become blank.

## Known limits

- Stet's pages are experimental, and this one has only been tried in Chromium.
- A browser that's killed can lose its last minute of saves, and of two tabs that save within milliseconds,
  one change can be lost.
- A slow double click or tap on the last tube's Remove can run the plan. Run the plan moves up under the
  pointer, and takes a second click that comes about 0.6 seconds later. If that's your first run, it can
  cost you the win.
- On a phone narrower than 375 px, a long volume such as 112.5 or 1,900 is cut short in the plan's fields.
  The whole number is still kept and run.

## The code

    stet test           # runs the tests, a few of them in Chromium
    stet prove          # proves the claims
    stet release        # writes the site to site/dist

It's all in `site/src`. The files in `views/` draw, `state.stet` and `playback.stet` hold the vars,
`proofs/` has the longer lemmas, and the rest are plain functions. A new way to change the saved session is
a new `Move` in `session.stet`.

| To see how | Read |
|-|-|
| what's typed is read | `typed_number`, `draft`, `strength`, `figures` |
| a plan is carried out and judged | `plan`, `factor`, `bench`, `request`, `on_paper`, `judge` |
| a mistake is found | `misreading`, `reading`, `reading/habits`, `reading/misses`, `outcome`, `review` |
| advice is chosen | `remedy`, and `duty` for how much a tube has to make |
| a run is put into words | `findings/`, `ledger` |
| a problem is made and taught | `recipe`, `minimum`, `catalog`, `problem`, `walkthrough`, `hints` |
| a job is given a plan | `search`, `job` |
| the next problem is chosen | `progress`, `session` |

Tests share three files. `helpers.tests` builds plans and figures, `generators.tests` makes them up from a
seed, and `page_helpers.tests` works the page and reads it back. `on_paper.stet`, the spec functions and
the tests' plain models are kept apart from the code that they check, so that one slip can't change both.

A saved session holds a problem's seed and the minimum that it was set for, so a change to the catalog
changes the problem that someone has open, and the ones that the tests name. A job is saved with its
working plan, so the search can change freely. But a saved job that the judge refuses makes the whole
session unreadable.

The page uses Stet's look, icons, tabs, dialog and data_table. It leaves out data_table's editing grid for
the plan, which is a form of at most five rows whose fields should all be in view, and extra/sortable,
since a tube can only come after its source. The choice of minimum is the browser's own select, since
menus' Select is for options that need markup.
