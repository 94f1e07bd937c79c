# Dilution Ladder Practice

A lab arithmetic drill. The page gives you a dye stock, a target strength, a needed amount and the
limits of your pipette and tubes. You write a plan, and a pipette carries it out. Each tube takes on
the color that your plan gives, and the page follows your own volumes to where they went wrong.

It's written in Stet, whose pages are experimental, and it has only been tried in Chromium. There's
no server. Your plan and progress are kept in the browser.

    stet run --watch    # serves it at http://127.0.0.1:8080, with Node 22.15 or later
    stet test           # runs the tests, a few of them in Chromium
    stet prove          # proves the claims
    stet release        # writes the site to site/dist

## Using it

For each tube, say how much to take, where from, and how much water to add. Then press **Run the
plan**. There are hints before the first run, and **A working plan** after it.

The page recognizes three mistakes, and explains each with your numbers:

- **Parts confused with totals**, such as 20 µL and 200 µL of water for 1 in 10.
- **Factors added together**, such as two steps of 1 in 20 for 1 in 40.
- **Liquid forgotten after a transfer**, such as making 200 µL, passing on 20, and still counting 200.

A problem is a *win* if its first run works. Two wins raise a skill by a level, and there are three
levels. A recognized mistake brings its kind of problem back until you've won two of them. You can
also choose a skill yourself.

## How a plan is read

A run is read in one way, for all its strengths together. The findings, flags, ticks, ledger and
mistakes that come back all follow that reading, and no tube is taken as a try at two strengths.

With several strengths, **the page takes the reading that gives the most of them a tube.** A tie goes
to parts before adding, then to fewer slipped tubes, then to later ones. So if taking the water for
the total in some tubes accounts for every strength, just those tubes are named, even one that hit
another strength by luck. With one strength, a habit in every tube comes before a lapse in some.

The rule's limits:

- A tie can name the wrong tube. If two equal steps lead to the first strength, a slip in either looks
  the same, and the later one is named. Mending it still gives every strength.
- A reading isn't used if it loses a strength that you did make, or if its adding uses up a tube that
  could be your try at another strength. Nor are equal parts ever read as "1 in 1". A real mistake
  may then be reported as a plain miss, which doesn't come back.

The strengths that are left over are paired with the last spare tubes, from strong to weak, and each
of those steps is judged from what its source was meant to be. Equipment is always checked. An amount
is checked once its strength's own tube is right.

## Its rules

**Proved,** for every plan and request:

- **Volumes and dye are conserved exactly at every transfer.** The source loses just what the new
  tube gains, no other vessel changes, and no vessel gives more than it holds. Volumes are whole
  tenths of a microliter and strengths are exact fractions. (`bench.stet`)
- **A plan is accepted if it meets the targets, amounts and equipment limits, and only then.** The
  standard is `on_paper.stet`, which looks at nothing but the written volumes. A plan that works is
  never charged with a mistake. (`judge.stet`, `review.stet`)
- **Every problem has a working plan.** The request is written to fit the plan, and the two are
  checked together each time that a problem is made. That one is always found is only tested.
  (`problem.stet`)
- **A reading never takes one step in two ways.** That the report keeps to the reading is only tested.
  (`reading.stet`)
- **A mistake that's recognized comes back, and a run brings back no other.** It's put down for two
  repeats, the skill that the page picks next is always one that's owed if any is, and a mistake never
  costs a win. Only a problem's first run can earn a win. (`progress.stet`, `session.stet`)
- **Progress is erased only after you confirm it.** (`app.stet`)

These proofs are about calls that return. That the arithmetic never overflows is only tested, with
the largest volumes that can be typed.

**Only tested:**

- Recognizing which mistake was made, and in which tube. Every ladder in the catalog is tried against
  a simulated learner who has the habit that it's meant to bring up, and every series against a slip of parts
  in each tube.
- That the reading is chosen as above, that a report never takes a tube for two strengths, and that it
  names just the tubes that are flagged and the mistakes that come back. (`story.tests`)
- Reading what's typed, and all that's shown: the words, figures, colors, levels and ledger.
- That the page's buttons call the proved rules with the right plan and problem.
- That the working plan is hidden until after a run, and that work survives a reload or a second tab.

A diagnosis of parts or factors is an inference, so the page says "it looks as if". It reads your
volumes again in each mistaken way, and names one only if that lands exactly on the target. A slip of
some other kind can do that by chance.

## What the brief left open

- A strength has to be exact. A near miss is refused and told why, and any rounded figure has a "≈".
- A tube is made from one source, which is the stock or any earlier tube, and water. The rack has five
  tubes, the stock is limited, and the pipette is set in steps of 0.1 µL. Its minimum applies to the
  water too, unless there's none.
- An amount is what's left at the end. More is fine, and it may be spread over several tubes.
- Some problems ask for two or three strengths, since forgotten liquid matters most when a tube has to
  be both kept and drawn on.
- A step that's under the minimum or overflows is still played, so that you see its color, but the
  plan is refused. A run stops at a transfer whose source doesn't hold enough.
- Colors follow Beer's law. For a target weaker than 1 in 10 the scale is squeezed, or the tubes would
  all look like water.

## The code

It's all in `site/src`. The files in `views/` draw, `state.stet` and `playback.stet` hold the vars,
and the rest are plain functions.

| To see how | Read |
|-|-|
| a plan is carried out and judged | `plan`, `factor`, `bench`, `request`, `on_paper`, `judge` |
| a mistake is found and explained | `misreading`, `reading`, `outcome`, `review`, `findings/`, `ledger` |
| a problem is made and taught | `recipe`, `catalog`, `problem`, `walkthrough`, `hints` |
| the next problem is chosen | `progress`, `session` |

A saved session holds a problem's seed, so a change to the catalog changes the problem that someone
has open, and the ones that the tests name.

The page uses Stet's look, icons, tabs, dialog and data_table. It leaves out data_table's editing
grid for the plan, which is a form of at most five rows whose fields should all be in view, and
extra/sortable, since a tube can only come after its source.
