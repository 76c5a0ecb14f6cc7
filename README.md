# Except the Sixth Time

A one-bar sequencer whose hits carry conditions, and a map of the long piece that they imply. It
synthesizes its own sound. It's written in Stet, whose pages are experimental, and it has only been
tried in Chromium.

    stet run --watch    # serves it, and prints its address
    stet prove          # proves the claims
    stet test           # runs the tests, some of which need Chromium
    stet test --scripts # also looks at the built page, listens to it, hides it and crashes its browser

## Using it

Press **Play**. Click an empty pad to add a hit, and then a tag to give it a condition. Click any hit
to see why it fires or stays quiet, and **Why?** to follow the cause further back. Click the map or
one of the rarest bars to jump there, or choose two hits and jump to their next meeting. `?` lists
the keys.

| Tag | The hit plays only |
|-|-|
| Every nth | on one pass out of every 2 to 8 |
| Except nth | on all but one pass out of every 2 to 8 |
| Only if… / Unless… | if another hit does / doesn't play in the same pass, even later in the bar |
| Echo of… / After a rest of… | if another hit did / didn't play in the pass before |
| After silence | if no hit played on the step before. For step 1, that's the previous pass's step 16 |
| Only in… | in the sections that you tick, at first just the one on show |
| Section start / Section end | in a section's first / last pass |

**Slide row left** and **Slide row right,** or `[` and `]`, move every hit in the selected hit's row by
one step, in every section. A hit that goes off one end comes in at the other, in the same bar.

- Each hit keeps its note and its tags. A tag that names a pad in that row moves with the pad, even an
  empty one. After silence hears the step before its hit, wherever that now is.
- **A slide that would make a circle is refused,** and nothing moves. That can only happen through After
  silence. The page names the circle, by where its hits still are.
- The selected hit, A and B go along with a slide, but not with its Undo or Redo.
- A slide is one step of Undo, and keeps the pass number. One that leaves the song as it was isn't a change.

**Sections** turn the groove into a track. A song has up to 16, each with a name of 1 to 20 characters
that isn't blank, and a length of 1 to 64 passes. They play in order from pass 1, and then the first
comes again, so the cycle is their total length. Click one to jump to it, move it by its handle, or
press its pencil for the rest. **Night Drive,** under Start from, is an example.

- Where a section switches a voice off, its hits don't play, and every condition hears them as resting.
  Circles are refused whatever the sections.
- Every nth and Except nth count from 1 again in each section, unless it's set to **Keep counting**,
  which does nothing in the first. The tags that listen to the pass before hear across every boundary.
- The last three tags need a section. If every section is removed, they stay and never hold.
- A tick follows its section through moves and renames, and a section's copy gets its ticks.
- Sections are saved and shared with the song. Each edit is one step of Undo, and keeps the pass number.
- The length shown and the MIDI file are the sections once through, with a marker at each one's start.

**Copy link** shares the song, and **Save MIDI** writes out the piece, once through.

The browser keeps your songs in **My songs**, with the latest changed first, and the page opens on that
one. A song from a link or from **Start from** is only being tried, and so is the starting song. Its
first change adds it to the list, as "Song N" with the lowest number that no name uses. Undoing that
change takes it off again. A song can be renamed to anything that isn't blank, which doesn't count as a
change. Names may repeat, and stay out of links. Deleting a song asks first, and is for good. Wherever
it's open, it stays on show as a song being tried. If the browser won't save, the page says so.

A copied link that's cut short is refused as damaged. Such links have a `v` after the `#`. **Older
links can't be checked,** so they open as before, and one that's cut short may open as another song.

## Limits

- Undo goes back 1,000 steps.
- The Delete key removes the hit on the focused pad, which after a slide may not be the selected one.
- With sections, a hit that first plays in their second time round isn't in the MIDI file.
- A link that's damaged in the middle may open as another song.
- An extremely crowded bar may clip slightly.

## What the brief left open

- A hit needs all of its conditions, and can have any number of them. Passes count from 1, and nothing
  plays before pass 1.
- Two hits *coincide* when both play in the same pass, on any steps.
- A circle is refused even if it goes through the pass before, so a hit can't listen to itself.
  "After silence" depends on every hit of the step before.
- With no sections, the *cycle* is the fewest passes after which all the counts line up, which is at
  most 840. The sound may repeat sooner. Hits that listen to the pass before can add a *lead-in* ahead
  of any cycle, and a hit that plays only there isn't impossible.
- A bar is as rare as the number of times that exactly its hits play in a cycle. Up to six are
  flagged, but never the commonest. Ties go to the bar with the rarer hits, and then the earlier.
  For that, a bar's hits are added up, and one that plays half as often counts twice as much. One
  that plays only in the lead-in counts twice as much as one that plays once a cycle. Each hit's share
  is rounded, which can tip an exact tie between bars with different hits.
- A section's name is trimmed, and a letter with its accent, or an emoji, is one character. Names may
  repeat, so sections are listed with their numbers. An explanation, and the place beside the pass, give
  the number only if another section has exactly the same name, and a MIDI marker never does. Where the
  map has no room, a name is cut or left out.
- A typed name, length or pass counts at Enter, or on leaving its field. One that's refused is put back.
  If a click leaves the field, it counts as the button comes up, and **the click then works the control
  that was pressed.** They're two steps of Undo.
- Clicking a hit doesn't sound it if its voice is off in the pass on show. A note that's already
  ringing rings on into a section where its voice is off.
- The space bar plays or stops, except on a checkbox or a section's handle, which it works.
- The page's keys work on a drop-down list while it's closed. So the space bar doesn't open one, but
  Enter, or Alt and Down, does. An open list keeps its keys, and so does a field that's being typed in.
- A slide puts away a tag that's in hand, and leaves the keyboard's focus where it was. As with any edit
  to the hits, playback takes it up within a fifth of a second, so that pass may skip or repeat a hit.
- Removing a hit leaves the conditions that listen to it. They hear an empty pad, which never plays.
- With no sections, the MIDI file is the lead-in and one cycle, with any silence at their end.
- A jump, or Play after Stop, starts at the top of the pass, and cuts off whatever was still ringing.
- In a window under 744 px wide, steps 9 to 16 lie under steps 1 to 8, and the map has 12 passes in a
  row. Down to 320 px, nothing scrolls sideways, and a pad is at least 24 px each way.
- **Scrolling never changes a song.** A finger sets a slider once it has gone sideways, or when it's
  lifted, unless it scrolled the page or stopped it gliding. A long press removes a hit as it's lifted.
- A swipe that starts on a section's handle drags the section, and doesn't scroll.
- A finger on a slider doesn't leave a field, so what's typed there waits for Enter or the next tap.
- Under a contrast theme, the grid takes the theme's colors. A firing pad is filled, a quiet one has a heavy
  frame, an impossible one is striped, and the selected hit is ringed. The map keeps its own colors.
- **Loop this pass** loops the pass on show, however late in it that's pressed. A hidden tab plays on.
- A run of changes on one slider, with no other edit between them, is undone as one.
- Opening another song is a step that Undo takes back. An Undo or a Redo that changes a song moves it
  to the top of the list. A link's song is only tried even if it's the same as one of yours.
- When another tab changes the open song, this one follows, and its Undo is cleared. When another tab
  changes any other song, this one forgets just its own changes to that song.
- If one tab undoes a song's first change, another that has it open is left trying it, as after a
  deletion. If two tabs change the same song at the same moment, the later save wins.
- The page waits a moment for the saved songs before it shows any. If the browser refuses to give them,
  the list is empty, and the song of an earlier version opens as one to try.
- The song that an earlier version saved is "Song 1". Its old copy is left as it was, which is all that
  a rollback would show. If a tab with the earlier page saves after Song 1 has changed, both are listed.
- The page from before sections doesn't list a song that has them or their tags, and refuses its link.

## The rules, and what's proved

These rules are proved for every song and every pass, by the claims in the named files of site/src.
**No proof covers what the page draws, its wording, or what a button or key does.** Those are only tested.
Nor is it proved that the page never panics. Limits, such as those on a section's name and length, are
checked as it runs.

### What plays

- **Jumping to a pass gives the same hits as playing up to it** from pass 1. A hit plays exactly when its
  voice is on and all of its conditions hold. What each tag means is only tested. (piece.stet)
- The cycle is the sections' total length, or with none, the fewest passes in which the counts line up.
  Working out the piece always ends, and finds the shortest lead-in. (piece.stet)
- **A hit is called impossible exactly when it plays in no pass at all.** The lead-in and a full cycle are
  checked. (piece.stet, explain.stet)
- The next meeting of two hits is the earliest one to come. There's none only if they never meet again.
  (piece.stet)
- An explanation gives the right verdict on each condition, and on whether the voice is off. Where
  **Why?** leads is only tested. (explain.stet)
- Sections play in order from pass 1, and then come again. Each counts from 1, unless it keeps counting.
  With no sections, every voice is on, and the counts go by the pass number. (sections.stet)
- **A voice that's off in a section plays no hit there.** That it's also silent when you click a hit, or
  switch it off during playback, is only tested. (piece.stet)
- Each step of playback sounds just its own hits, once each and with their notes, and leads to the next
  step. Timing, starting, stopping, and a jump or an edit during playback are only tested. So is switching
  Loop. (cues.stet)

### Editing

- **Circles are refused, and only circles.** No song can hold one. A refused edit changes nothing, and the
  circle that's found is one that it would have made. The search always ends. (hits.stet, bar.stet,
  song.stet, conditions.stet)
- **A slide loses no hit, note or tag, and moves no hit in another row.** Every hit in the row moves one
  step, and a tag that named a hit or an empty pad follows it. The sections don't change. That the
  selected hit, A and B go along is only tested. (sliding.stet)
- A slide is refused only for a circle that it would make, and never in a song with no After silence.
  (sliding.stet)
- Adding, copying, removing, moving or changing a section leaves the others and their ticks as they
  were. A new one has no ticks, and a copy has its original's. Adding or copying is refused only when
  there are 16. (arranging.stet)
- **One Undo takes back one change, such as a slide. This is only partly proved.** A change, other than by
  a slider, is recorded as one step, and undoing that step restores the song exactly. That Undo and Redo
  take their steps in the right order is only tested, even for the first Undo. (session.stet)

### The map

- The map has room for the lead-in and a cycle. A pass beyond it is marked at one with the same hits, at
  the same place in the cycle. (atlas.stet)
- Every point of a tile belongs to that tile's pass. Finding the point that you clicked, and clicks on a
  flag, are only tested. (atlas.stet)
- The counts of distinct bars, and of how often each bar and hit plays in a cycle, are right. Up to six of
  the rarest bars are flagged, in order, and never the commonest. (census.stet)
- Ties go by a score, and then to the earlier bar. A rarer hit scores more, and one that's only in the
  lead-in scores twice as much as one that plays once a cycle. Adding up a bar's score is only tested.
  (census.stet)

### My songs

These proofs are about the list as one tab holds it. **Saving it in the browser, loading it, and hearing
from other tabs are only tested.** So are renaming, and opening the song of an earlier version.

- **A song of yours changes only while it's open,** and is shown as it's kept. Trying or choosing a song
  changes none. A change puts its song first, and takes none off the list. That an Undo or Redo changes
  only the open song is checked on every call. (session.stet)
- Once a tab hears that a song was changed or deleted elsewhere, its Undo and Redo can't overwrite that
  work. It keeps its steps for other songs, unless it was the open song that changed. (session.stet)
- **Delete acts only after a yes to its question.** Undoing a song's first change also takes it off the
  list, without asking. That no other Undo does so is only tested. (app.stet)
- A deleted song is never listed. Every other song that was loaded is listed once, with its hits, and with
  the latest changed first. A new song's name has the lowest free number. (shelf.stet, library.stet)

### Links and MIDI

- A song that's written out for saving or for a link reads back with the same hits, sections, tempo and
  swing. One from before there were sections has none. That it has the same flags and MIDI file as it had
  then is only tested. (notation.stet)
- **A newly copied link reads as exactly its song when whole, and as no song when cut short.** Older links
  still give their songs. Refusing other kinds of damage is only tested, and some of it goes unnoticed.
  (link.stet)
- The MIDI notes are just those of the sections once through, or with none, of the lead-in and the first
  cycle. They're in order, each one ends, and its end never cuts off a note that starts at that moment.
  Their pitches, channels and timing, that none is doubled, the markers and the file's bytes are only
  tested. (midi.stet)

## What's tested

- **Against a model.** model.tests has the conditions and sections in a slow, plain form. Thousands of
  random songs, many with sections or a lead-in, are compared with it for their passes, rarity counts,
  ties and MIDI files. Fourteen are opened in the page, to read back their pads, explanations and meetings.
  In 600, every row is slid each way, to compare the hits and which slides are refused.
- **The page.** Tests use the controls and read back what's drawn, saved and sent to the speaker, in
  the lead-in, over several cycles and after far jumps.
- **My songs.** songs_model.tests has its rules in a plain form. Drawn sessions in two tabs are compared
  with it after each step, hundreds as plain values and ten in the page. test/storage.mjs has real tabs
  save at the same moment, and a browser refuse its database. test/crash.mjs kills Chromium, and finds
  the latest changes afterward.
- **What can be seen.** Pads and flags are measured at widths from 320 to 1600 px, and the longest track
  from 320 to 1141. test/map.mjs reads the map's pixels in Chromium: no frame covers a flag's number,
  and hits in repeats, the selected hit's tiles and their swatch have a contrast of at least 3, in every
  voice. test/forced_colors.mjs reads the pads, wires and playhead under a light and a dark contrast theme.
- **Scrolls, clicks and keys.** A finger scrolls from each kind of control, and has to change nothing. A
  click or a tap after typing is compared with the same one after Enter. Each shortcut is pressed from
  each kind of control. Touch and contrast themes are only emulated, and no test stops a gliding page.
- **The sound.** Tests measure each sound's level, and the pitches of each note and chord.
  test/sound.mjs records what the built page sends to the audio output in Chromium, on a simulated
  clock. It checks the timing, that Stop and a jump cut the sound off, that a stall skips nothing, that
  the first sound is as loud as later ones, and that one full bar doesn't clip. test/hidden.mjs checks,
  on the real clock, that a hidden tab keeps time. Nobody has checked the sound by ear, or opened the
  MIDI file in music software.

## Stet's parts

The page uses Stet's look, icons, dialog, menus, toasts, tooltips and shortcuts, and extra/sortable for
the sections. It leaves out a few that might seem to fit.

- extra/undo: it can forget all of its steps, but not just one song's, which another tab's change calls for.
- extra/data_table: the pads and the map have no records to sort or filter, and My songs is a list of
  names in one fixed order.
- widgets/combobox's MultiSelect: Only in… has at most 16 choices, which show at once as checkboxes.
- extra/zoomable: a click on the map jumps, and the grid then shows that bar at full size.
- extra/tree_view: a reason is a few lines with its own controls, and following it can change the pass.
- extra/panes: the grid needs its width, and the page scrolls as a whole.
