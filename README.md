# Except the Sixth Time

This web page turns one bar of music into a long piece. You write a short beat, and give some of its
sounds conditions, such as "play except the sixth time" or "play only if the kick drum doesn't". The
page plays the result with sounds that it synthesizes itself. It also draws a map of all the bars that
follow, flags the rarest ones, and tells you why any sound did or didn't play.

It's written in Stet, whose pages are experimental, and it has only been tried in Chromium.

## Try it

Run this in the project's folder, and open the address that it prints.

    stet run --watch

The grid is the bar. Each of its eight rows is a **voice**, such as the kick drum, and each of its 16
columns is a **step**. Click an empty square, or **pad**, to put a **hit** there. A hit is named by its
voice and step, as in Kick 1. The bar plays over and over, and each time through is a **pass**. A box
under the grid holds the **tags**, and each of those gives the selected hit a condition.

1. Press **Start from**, and choose **Empty bar**.
2. Click Kick 1, which is the first pad in the bottom row.
3. Click the tag **Except nth**. The hit now has the condition "Except every 6th pass".
4. Under **Rarest bars**, click **Pass 6**, which is marked "1 in 6". The page jumps there.
5. Read the explanation. It says "Kick 1 stays quiet in pass 6", because "Pass 6 is the 6th of 6."
6. Press **Play**. You'll hear that silent bar, then five with a kick, and then silence again.

Those six passes repeat for ever, and are the song's **cycle**. Some songs have a few passes ahead of the
cycle that never come back, and those are the **lead-in**. Press `?` for a list of the keys.

## What's proved, and what's only tested

The rest of this file gives the page's rules by subject. Those under the word **Proved** hold for every
song and every pass, by the claims in the named files of site/src. They cover which hits play, circles
of conditions, slides, edits to sections, the counts of rare bars, and parts of Undo, My songs, links and
the MIDI file.

**Every other rule is at most tested,** as [The tests](#the-tests) describes. No proof covers what the
page draws, its wording, how it sounds, or what a button or key does. Nor is it proved that the page
never panics. Limits, such as those on a section's name and length, are checked as it runs.

## Hits and tags

| Tag | The hit plays only |
|-|-|
| Every nth | on one pass out of every 2 to 8 |
| Except nth | on all but one pass out of every 2 to 8 |
| Only if… / Unless… | if another hit does / doesn't play in the same pass, even later in the bar |
| Echo of… / After a rest of… | if another hit did / didn't play in the pass before |
| After silence | if no hit played on the step before. For step 1, that's the previous pass's step 16 |
| Only in… | in the [sections](#sections) that you tick, at first just the one on show |
| Section start / Section end | in a section's first / last pass |

- A hit can have any number of conditions. Passes count from 1, and nothing plays before pass 1.
- Hits that depend on each other make a **circle**, even if it goes through the pass before, so a hit
  can't listen to itself. After silence depends on every hit of the step before.
- Removing a hit leaves the conditions that listen to it. They hear an empty pad, which never plays.
- Click any hit to see why it fires or stays quiet, and **Why?** to follow the cause further back.

**Proved** in piece.stet, explain.stet, hits.stet, bar.stet, song.stet and conditions.stet:

- A hit plays exactly when its voice is on and all of its conditions hold. What each tag means is only
  tested.
- **Circles are refused, and only circles.** No song can hold one. A refused edit changes nothing, and the
  circle that's found is one that it would have made. The search always ends.
- **A hit is called impossible exactly when it plays in no pass at all.** The lead-in and a full cycle are
  checked, so a hit that plays only in the lead-in isn't impossible.
- An explanation gives the right verdict on each condition, and on whether the voice is off. Where
  **Why?** leads is only tested.

## Playing and jumping

- To jump to a pass, type its number, or click the map or one of the rarest bars. You can also choose two
  hits as A and B, and jump to their next **meeting**, where they coincide. That's a pass in which both
  play, on any steps.
- A jump, or Play after Stop, starts at the top of the pass, and cuts off whatever was still ringing.
- **Loop this pass** loops the pass on show, however late in it that's pressed. A hidden tab plays on.
- Playback takes up an edit to the hits within a fifth of a second, so that pass may skip or repeat a hit.
- An extremely crowded bar may clip slightly.

**Proved** in piece.stet and cues.stet:

- **Jumping to a pass gives the same hits as playing up to it** from pass 1.
- The next meeting of two hits is the earliest one to come. There's none only if they never meet again.
- Each step of playback sounds just its own hits, once each and with their notes, and leads to the next
  step. Timing, starting, stopping, switching Loop, and a jump or an edit during playback are only tested.

## The map and the rarest bars

- The map has a tile for each pass. Hits that listen to the pass before can add a lead-in ahead of any
  cycle. With no sections, a cycle has at most 840 passes, and its sound may repeat sooner.
- A bar is as rare as the number of times that exactly its hits play in a cycle.
- A bar also has a score, to which each of its hits adds a share. A hit that plays half as often adds twice
  as much. Each share is rounded, which can tip an exact tie between bars with different hits.

**Proved** in piece.stet, atlas.stet and census.stet:

- The cycle is the sections' total length, or with none, the fewest passes in which the counts of Every nth
  and Except nth line up. Working out the piece always ends, and finds the shortest lead-in.
- The map has room for the lead-in and a cycle. A pass beyond it is marked at one with the same hits, at
  the same place in the cycle.
- Every point of a tile belongs to that tile's pass. Finding the point that you clicked, and clicks on a
  flag, are only tested.
- The counts of distinct bars, and of how often each bar and hit plays in a cycle, are right. Up to six of
  the rarest bars are flagged, in order, and never the commonest.
- Ties go to the bar with the higher score, and then to the earlier. A rarer hit scores more, and one
  that's only in the lead-in scores twice as much as one that plays once a cycle. Adding up a bar's score
  is only tested.

## Sections

Sections turn the beat into a track, with parts such as a verse and a break. Click one to jump to it, move
it by its handle, or press its pencil for the rest. **Night Drive,** under Start from, is an example.

- A song has up to 16 sections, each with a length of 1 to 64 passes. The running time that's shown is
  that of the sections once through.
- A name has 1 to 20 characters, is trimmed, and can't be blank. A letter with its accent, or an emoji, is
  one character. Where the map has no room, a name is cut or left out.
- Names may repeat, so sections are listed with their numbers. An explanation, and the place beside the
  pass, give the number only if another section has exactly the same name.
- A section can switch voices off, and every condition then hears their hits as resting. Clicking such a
  hit doesn't sound it, but a note that's already ringing rings on. Circles are refused whatever the sections.
- Every nth and Except nth go by the section's own count of passes, but the tags that listen to the pass
  before hear across every boundary.
- Only in…, Section start and Section end need a section. If every section is removed, they stay and never
  hold.
- An edit to the sections keeps the pass number.
- A swipe that starts on a section's handle drags the section, and doesn't scroll the page.

**Proved** in sections.stet, piece.stet and arranging.stet:

- Sections play in order from pass 1, and then come again. Each counts its passes from 1, unless it's set
  to **Keep counting**, which does nothing in the first. With no sections, every voice is on, and the count
  is the pass number.
- **A voice that's off in a section plays no hit there.** That it's also silent when you click a hit, or
  switch it off during playback, is only tested.
- Adding, copying, removing, moving or changing a section leaves the others as they were, and a tick of
  Only in… stays with its section. A new one has no ticks, and a copy has its original's. Adding or copying
  is refused only when there are 16.

## Sliding a row

**Slide row left** and **Slide row right,** or `[` and `]`, move the selected hit's row by one step, in every
section. A hit that goes off one end comes in at the other, in the same bar.

- After silence hears the step before its hit, wherever that now is, so a slide can close a circle. Then
  nothing moves, and the page names the circle by where its hits still are.
- The selected hit, A and B go along with a slide, but not with its Undo or Redo.
- A slide keeps the pass number, and puts away a tag that's waiting to be aimed at another hit. One that
  leaves the song as it was isn't a change.
- The keyboard's focus stays where it was. The Delete key removes the hit on the focused pad, so after a
  slide that may not be the selected one.

**Proved** in sliding.stet:

- **A slide loses no hit, note or tag, and moves no hit in another row.** Every hit in the row moves one
  step, and a tag that named a hit or an empty pad follows it. The sections don't change.
- A slide is refused only for a circle that it would make, and never in a song with no After silence.

## Undo

- One Undo takes back one change, such as a slide or an edit to a section, or the opening of another song.
  You can undo 1,000 times in a row.
- A run of changes on the Tempo slider, or on Swing, is undone as one if no other edit came between them.

**Proved** in session.stet:

- A change, other than by a slider, is recorded by itself, and undoing that record restores the song
  exactly. That Undo and Redo take the records in the right order is only tested, even for the first Undo.

## My songs

The browser keeps your songs, with their sections, in **My songs**. The page waits a moment for them, and
opens on the one that was changed last. If the browser won't save, the page says so.

- The starting song, and a song from a link or from **Start from**, is only being tried, even if it's the
  same as one of yours. Its first change adds it to the list, as "Song N". Undoing that change takes it off
  again, without asking.
- An Undo or a Redo that changes a song moves it to the top of the list.
- A song can be renamed to anything that isn't blank, which doesn't count as a change. Names may repeat.
- Deleting a song is for good. Wherever a song is open when it leaves the list, by Delete or by Undo in
  another tab, it stays on show as a song being tried.
- When another tab changes the open song, this one follows, and its Undo is cleared. If two tabs change
  the same song at the same moment, the later save wins.
- The one song that an earlier version of the page saved is listed as "Song 1", and its old copy is never
  written to. If a tab with that version saves after Song 1 has changed, both are listed. If the browser
  refuses to give the saved songs, the list is empty, and the earlier song opens as one to try.
- The version from before sections doesn't list a song that has them or their tags, and refuses its link.

**Proved** in session.stet, shelf.stet, library.stet and app.stet, for the list as one tab holds it. Saving
it in the browser, loading it, hearing from other tabs, renaming, and opening the song of an earlier
version are only tested.

- **A song of yours changes only while it's open,** and is shown as it's kept. Trying or choosing a song
  changes none. A change puts its song first, and takes none off the list. That an Undo or Redo changes
  only the open song is checked on every call.
- Once a tab hears that a song was changed or deleted elsewhere, its Undo and Redo can't overwrite that
  work. They still have the tab's changes to other songs, unless it was the open song that changed.
- **Delete acts only after a yes to its question.** That no Undo takes a song off the list, other than that
  of its first change, is only tested.
- A deleted song is never listed. Every other song that was loaded is listed once, with its hits, and with
  the latest changed first. A new song's name has the lowest number that no name uses.

## Links

**Copy link** gives a link that holds the whole song, but not its name.

- A copied link has a `v` after the `#`, and is refused as damaged if it's cut short.
- **Some damage goes unnoticed.** A link that's damaged in the middle may open as another song. So may an
  older link, with no `v`, that's cut short.

**Proved** in notation.stet and link.stet:

- A song that's written out for saving or for a link reads back with the same hits, sections, tempo and
  swing. One from before there were sections has none.
- **A newly copied link reads as exactly its song when whole, and as no song when cut short.** A whole
  older link gives its song too. Refusing other kinds of damage is only tested.

## The MIDI file

**Save MIDI** writes out the piece, with any silence at its end.

- Each section's start has a marker, which gives its name and never its number.
- With sections, a hit that first plays in their second time round isn't in the file.

**Proved** in midi.stet:

- The notes are just those of the sections once through, or with none, of the lead-in and the first cycle.
  They're in order, each one ends, and its end never cuts off a note that starts at that moment. Their
  pitches, channels and timing, that none is doubled, the markers and the file's bytes are only tested.

## Keys, typing and touch

- The space bar plays or stops, except on a checkbox or a section's handle, which it works.
- The page's keys work on a drop-down list while it's closed. So the space bar doesn't open one, but
  Enter, or Alt and Down, does. An open list keeps its keys, and so does a field that's being typed in.
- A typed pass, or a section's name or length, counts at Enter, or on leaving its field. Escape puts the
  field back, and so does a refusal.
- If a click leaves the field, what's typed counts as the button comes up, and **the click then works the
  control that was pressed.** Each has an Undo of its own.
- A finger on a slider doesn't leave a field, so what's typed there waits for Enter or the next tap.
- **Scrolling never changes a song.** A finger sets a slider once it has gone sideways, or when it's
  lifted, unless it scrolled the page or stopped it gliding. A long press removes a hit as it's lifted.

## Small windows and contrast themes

- In a window under 744 px wide, steps 9 to 16 lie under steps 1 to 8, and the map has 12 passes in a
  row. Down to 320 px, nothing scrolls sideways, and a pad is at least 24 px each way.
- Under a contrast theme, the grid takes the theme's colors. A firing pad is filled, a quiet one has a heavy
  frame, an impossible one is striped, and the selected hit is ringed. The map keeps its own colors.

## The tests

    stet prove          # proves the claims
    stet test           # runs the tests, some of which need Chromium
    stet test --scripts # also looks at the built page, listens to it, hides it and crashes its browser

The code is in site/src, where x.tests has the tests of x.stet, and undo.tests has the page's tests of Undo.
They share sample_bars.tests, sample_links.tests and tab_helpers.tests. The scripts are in test/, and share
test/support.

- **The rules are compared with a model.** model.tests has the conditions and sections in a slow, plain
  form. Thousands of random songs, many with sections or a lead-in, are compared with it for their passes,
  rarity counts, ties and MIDI files. Fourteen are opened in the page, to read back their pads, explanations
  and meetings. In 600, every row is slid each way, to compare the hits and which slides are refused.
- **The page is used by its controls.** Tests read back what's drawn, saved and sent to the speaker, in
  the lead-in, over several cycles and after far jumps. One follows the example at the top of this file.
- **My songs has a model too,** in songs_model.tests. Random sessions in two tabs are compared with it after
  each action, hundreds as plain values and ten in the page. test/storage.mjs has real tabs save at the
  same moment, and a browser refuse its database. test/crash.mjs kills Chromium, and finds the latest
  changes afterward.
- **What can be seen is measured.** Pads and flags are measured at widths from 320 to 1600 px, and the
  longest track from 320 to 1141. test/map.mjs reads the map's pixels in Chromium: no frame covers a flag's
  number, and hits in repeats, the selected hit's tiles and their swatch have a contrast of at least 3, in
  every voice. test/forced_colors.mjs reads the pads, wires and playhead under a light and a dark contrast
  theme.
- **Scrolls, clicks and keys are tried on each kind of control.** A scroll has to change nothing, and a
  click or a tap after typing is compared with the same one after Enter. Touch and contrast themes are only
  emulated, and no test stops a gliding page.
- **The sound is measured,** for each sound's level, and the pitches of each note and chord. test/sound.mjs
  records what the built page sends to the audio output in Chromium, on a simulated clock. It checks the
  timing, that Stop and a jump cut the sound off, that a stall skips nothing, that the first sound is as
  loud as later ones, and that one full bar doesn't clip. test/hidden.mjs checks, on the real clock, that a
  hidden tab keeps time. Nobody has checked the sound by ear, or opened the MIDI file in music software.

## Stet's parts

The page uses Stet's look, icons, dialog, menus, toasts, tooltips and shortcuts, and extra/sortable for
the sections. It leaves out a few that might seem to fit.

- extra/undo can forget all of its changes, but not just one song's, which another tab's change calls for.
- extra/data_table isn't needed, since the pads and the map have no records to sort or filter, and My
  songs is a list of names in one fixed order.
- widgets/combobox's MultiSelect would hide the choices of Only in…, which are at most 16 checkboxes.
- extra/zoomable isn't needed, since a click on the map jumps, and the grid then shows that bar at full size.
- extra/tree_view doesn't suit a reason, which has its own controls, and can lead to another pass.
- extra/panes doesn't suit the page, since the grid needs its width, and the page scrolls as a whole.
