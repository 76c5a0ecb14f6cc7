# Except the Sixth Time

A one-bar sequencer whose hits carry conditions, and a map of the long piece that they imply. It
synthesizes its own sound. It's written in Stet, whose pages are experimental, and it has only been
tried in Chromium.

    stet run --watch    # serves it, and prints its address
    stet prove          # proves the claims
    stet test           # runs the tests, some of which need Chromium

## Using it

Press **Play**. Click an empty pad to add a hit, and then a tag to give it a condition. Click any hit
to see why it fires or stays quiet, and **Why?** to follow the cause further back. Click the map or
one of the rarest bars to jump there, or choose two hits and jump to their next meeting. `?` lists
the keys.

| Tag | The hit plays only |
|-|-|
| Every nth | on one pass out of every 2 to 8 |
| Except nth | on all but one pass out of every 2 to 8 |
| Only if… / Unless… | if another hit does / doesn't play in the same pass, even later in the bar |
| Echo of… / After a rest of… | if another hit did / didn't play in the pass before |
| After silence | if no hit played on the step before. For step 1, that's the previous pass's step 16 |

The browser keeps one song. **Copy link** shares it, and **Save MIDI** writes out the whole piece. A
song from a link replaces your saved one only once you change it.

## What the brief left open

- A hit needs all of its conditions. Passes count from 1, and nothing plays before pass 1.
- Two hits *coincide* when both play in the same pass, on any steps.
- A circle is refused even if it goes through the pass before, so a hit can't listen to itself.
  "After silence" depends on every hit of the step before.
- The *cycle* is the fewest passes after which all the counts line up, which is at most 840. The
  sound may repeat sooner. Hits that listen to the pass before can add a *lead-in* ahead of it, and a
  hit that plays only there isn't impossible.
- A bar is as rare as the number of times that exactly its hits play in a cycle. Up to six are
  flagged, but never the commonest. Ties go to the bar with the rarer hits, and then the earlier.
- Removing a hit leaves the conditions that listen to it. They hear an empty pad, which never plays.
- A jump, or Play after Stop, starts at the top of the pass, and cuts off whatever was still ringing.

## The rules, and what's proved

These are proved for every bar and every pass, in site/src.

- **Jumping to a pass gives the same hits as playing up to it** from pass 1. In each pass, the hits
  that play are just those whose conditions all hold. Unrolling a bar always ends. (piece.stet)
- **Circles are refused, and only circles.** No bar can hold one, a refusal names a real one, and a
  refused edit changes nothing. A condition can't be affected by a hit that the search for circles
  doesn't know about. (hits.stet, bar.stet, song.stet, conditions.stet)
- **A hit is judged impossible exactly when it plays in no pass at all.** That's found by checking
  the lead-in and a full cycle. (piece.stet)
- The next meeting of two hits is the earliest one, and there's none only if they never meet again.
  (piece.stet)
- An explanation has all of its conditions met exactly when the hit plays. (explain.stet)

These are only tested.

- What each condition means. The proofs take `Condition.holds` as its definition.
- That the page draws, says and sends to the speaker what those rules work out, at the right times.
- The rarest bars. Taking the six lowest counts is proved, but the counting isn't.
- Undo, saving, links and the MIDI file's bytes.
- The sounds' levels, and the bell's pitch. Nobody has checked them by ear.

## Stet's parts

The page uses Stet's look, icons, dialog, menus, toasts, tooltips, shortcuts and extra/undo. It leaves
out a few that might seem to fit.

- extra/data_table: the pads and the map have no records to sort or filter.
- extra/zoomable: a click on the map jumps, and the grid then shows that bar at full size.
- extra/tree_view: a reason is a few lines with its own controls, and following it can change the pass.
- extra/panes: the grid needs its width, and the page scrolls as a whole.
