# Reviews

The four bugs below are fixed, and so is the scroll that changed a song. The owner has settled the other
questions: the page stays as it is, and README.md gives its limits.

## 2027-01-08, at 3c84ea8

Two small bugs, both in the controls. No wrong pass, explanation or MIDI note was found, and no panic.

### What was tried

All of it was in the built page, in headless Chromium. Nothing was heard by ear or tried on a real phone.

- 90 random songs with 45 steps each, against a model written for this review: 550 slides and 19 refused
  ones, tags, section edits, Undo, Redo and far jumps. The pads, link, cycle, rarest bars, A and B, and
  next meeting agreed after every step. So did the MIDI file and a reload at the end.
- The keys, with the focus on fields, sliders, checkboxes, lists and dialogs. Undo while a section is held.
- Odd section names, lengths and passes. Damaged links, a link opened twice, and Back and Forward.
- Two tabs, a frozen tab, a tab that's left and come back to, saves that fail for a while, and 300 songs.
- 128 hits with 16 sections of 64, as a chain of echoes and with 8,128 tags. A slide of the chain took
  50 to 110 ms, and nothing took over 2 s on a busy machine.

### Bugs

1. **The click that follows a typed section name or length can be lost.**
   - Input: in a window of 1920 by 1080, start from Night Drive and press Verse's pencil. Type "Second
     verse" as its name and, without Enter, click the middle of **Copy section**.
   - Right answer: the section is renamed and copied, as it is if Enter comes first. README.md says that
     a typed name counts on leaving its field.
   - What it did: it renamed the section, the button moved down 14 px, and no copy was made. Nothing said so.
     Remove section, Done and the Snare checkbox miss too. At 1280 and 1400 px, "Instrumental break" does it.
   - Also: with one song in My songs, start from Night Drive, type 12 as Verse's Passes, and click **Song 1**.
     Song 1 should open. The length was kept, but Night Drive stayed open, as Song 2.
2. **`]` and the space bar stop working after a choice from a drop-down list.**
   - Input: on the starting song, with Kick 1 selected, change its "of 6" to "of 5". The list closes. Press `]`.
   - Right answer: the kicks slide. The ticket turns the keys off only with no hit selected, or while typing
     in a field. README.md says that the space bar plays, except on a checkbox or a section's handle.
   - What it did: nothing slid, `.` didn't move the pass, and the space bar didn't play. `]` worked again
     after a click on a button. It does nothing on the list for A either.

### For the owner to decide

Each was seen, and all but the last look deliberate.

- **Should a slide ever be refused?** The ticket says that every hit moves, and the brief refuses circles.
  Give Kick 2 Only if Bell 2 and Only if Bell 4, and both bells After silence: the kicks can't slide either
  way. At 390 px the reason is 213 px under the buttons, and can be off the screen.
- **Should Delete follow a slide?** With Kick 1 and Kick 2, click Kick 2 and press `]`, then Delete. Kick 3
  is selected, but the hit that was Kick 1 is removed, since the focus stayed on its pad. Undo is the way back.
- **Should the MIDI file have every hit that can play?** Take one section of 8, Snare 16 with Section end,
  and Open hat 1 with Echo of Snare 16. The page says that the open hat plays in 1 of every 8 passes, but
  the file has none, since its first is in pass 9. README.md's "Using it" calls the file "the whole piece".
- **Should Undo take a song that you've named off the list?** Change the starting song, rename it "Keeper",
  and press Undo. It's gone without a question, and once another song is opened, Redo can't bring it back.
- **Should two tabs warn when one's edit is lost?** One tab added Clap 2 while the other was busy, and that
  one then added Clap 1. Both ended without Clap 2, with no warning, and the first had no Undo.
- **Is a damaged link allowed to open another song?** The older link `#90-50-112_0_x66-120_0_h112` opens
  without its last character, and Kick 9 then echoes Bell 12 in place of Kick 1. A new link that loses the same
  character from before its `z` does the same.
- **May a slide during playback skip or repeat a hit?** With only Kick 9, at tempo 120, `]` on step 8 played
  it twice in that pass, and `[` on step 7 left the pass silent.
- **Is 1,000 steps of Undo enough?** README.md doesn't give that limit. After 1,005 slides, the first five
  couldn't be undone. Each repeat of a held `]` is a step.
- **Is an invisible name blank?** A section can be named with just a zero-width space, and then shows no name.

## 2027-01-08, a second look, at e1775aa

Two more small bugs, both in what's shown. No wrong pass, lost song or panic was found. The code is the
same as for the review above, so its bugs and questions still stand.

### What was tried

All of it was in the built page, in headless Chromium. Touch, high contrast and a slow device were
emulated. Nothing was heard by ear.

- 70 random songs against a model written for this review. Every tile of their maps agreed, as did 140
  clicks on the map and 602 explanations, with their evidence, rates and next passes. 182 came by Why?
- 3,840 random clicks, double clicks, taps and keys, in two tabs. At 96 points the page was compared with
  a fresh tab on its link, and its list and open song with what was saved. They always agreed.
- Touch at 390 px: dragging sections, slow taps, the map, and a double tap on a song's Delete.
- Typing a pass during playback, a name by a Japanese input method, and Russian and French keys.
- Site data that's blocked, or cleared while the page is open. A reload straight after a change, which
  asks first if the change isn't saved yet. A page served by plain HTTP.
- The rhythm on the real clock, during edits, and the peak level of 93 crowded bars.

### Bugs

1. **In high contrast mode, a hit with no tags looks like an empty pad.**
   - Input: open the starting song with forced colors on, as under a Windows contrast theme. In DevTools,
     that's Rendering, `forced-colors: active`.
   - Right answer: every hit can be seen. The page says "Filled pads fire in this pass, and hollow ones
     stay quiet."
   - What it did: Snare 5, Keys 1 and Hats 3, 7 and 11 looked just like the empty pads. Only the selected
     hit was filled, so Kick 7, which fires in pass 1, was as hollow as Snare 15, which doesn't. Playback
     showed no playhead.
2. **After Copy section, an explanation can seem to contradict itself.**
   - Input: start from Night Drive, press Verse's pencil and then **Copy section**. Select Kick 11, untick
     "3. Verse", and go to pass 22.
   - Right answer: the explanation tells the two Verses apart. README.md says "Names may repeat, so
     sections are shown with their numbers."
   - What it did: it marked "Only in Verse" as not met, because "Pass 22 is in Verse, which isn't ticked."
     The verdict is right, but only the checkboxes under it have the numbers.

### For the owner to decide

Each was seen, and none breaks a stated rule.

- **May scrolling change a song?** At 390 px, a swipe up that began near the right end of the Tempo slider
  scrolled the page, and also took the tempo from 112 to 172. That was saved, so after a reload there's no Undo.
- **Should a hit's tags hold still during playback?** In Night Drive, select Kick 11 and play from pass 20.
  As Break starts, "Kick is off in Break" pushes its tags down 84 px. At 1280 to 1920 px, a pointer that
  was on the checkbox "1. Intro" is then on the button that changes its count to the 1st of 2.
- **Should a second Only in… add a tick to the first?** In Night Drive, select Kick 5, jump to Verse and
  click Only in…. It now has Only in Drop and Only in Verse, and is impossible, as the page says.
- **May an edit hold up the beat on a slow device?** With the processor slowed four times, and 40 hits in a
  cycle of 840, adding a hit stretched a step of 0.125 s to as much as 0.53 s. At full speed it stayed even.
- **Must no bar ever clip?** README.md's test that a full bar doesn't clip is of one bar, at tempo 180. With
  all 128 hits at tempo 165, and every note on B, 11 samples in 3 s were over full scale, by up to 2%.
