# Reviews

## 2027-01-08, at 3c84ea8

Two small bugs, both in the controls. No wrong pass, explanation or MIDI note was found, and no panic.

### What was tried

All of it was in the built page, in headless Chromium. Nothing was heard by ear or tried on a real phone.

- 90 random songs with 45 steps each, against a model written for this review: 550 slides and 19 refused
  ones, tags, section edits, Undo, Redo and far jumps. The pads, link, cycle, rarest bars, A and B, and
  next meeting agreed after every step. So did the MIDI file and a reload at the end.
- The keys, with the focus on fields, sliders, checkboxes, lists and dialogs. Undo while a section is held.
- Odd section names, lengths and passes. Damaged links, a link opened twice, and Back and Forward.
- Two tabs, a frozen tab, a tab that's left and come back to, saves that fail for a while, and 300 songs.
- 128 hits with 16 sections of 64, as a chain of echoes and with 8,128 tags. A slide of the chain took
  50 to 110 ms, and nothing took over 2 s on a busy machine.

### Bugs

1. **The click that follows a typed section name or length can be lost.**
   - Input: in a window of 1920 by 1080, start from Night Drive and press Verse's pencil. Type "Second
     verse" as its name and, without Enter, click the middle of **Copy section**.
   - Right answer: the section is renamed and copied, as it is if Enter comes first. README.md says that
     a typed name counts on leaving its field.
   - What it did: it renamed the section, the button moved down 14 px, and no copy was made. Nothing said so.
     Remove section, Done and the Snare checkbox miss too. At 1280 and 1400 px, "Instrumental break" does it.
   - Also: with one song in My songs, start from Night Drive, type 12 as Verse's Passes, and click **Song 1**.
     Song 1 should open. The length was kept, but Night Drive stayed open, as Song 2.
2. **`]` and the space bar stop working after a choice from a drop-down list.**
   - Input: on the starting song, with Kick 1 selected, change its "of 6" to "of 5". The list closes. Press `]`.
   - Right answer: the kicks slide. The ticket turns the keys off only with no hit selected, or while typing
     in a field. README.md says that the space bar plays, except on a checkbox or a section's handle.
   - What it did: nothing slid, `.` didn't move the pass, and the space bar didn't play. `]` worked again
     after a click on a button. It does nothing on the list for A either.

### For the owner to decide

Each was seen, and all but the last look deliberate.

- **Should a slide ever be refused?** The ticket says that every hit moves, and the brief refuses circles.
  Give Kick 2 Only if Bell 2 and Only if Bell 4, and both bells After silence: the kicks can't slide either
  way. At 390 px the reason is 213 px under the buttons, and can be off the screen.
- **Should Delete follow a slide?** With Kick 1 and Kick 2, click Kick 2 and press `]`, then Delete. Kick 3
  is selected, but the hit that was Kick 1 is removed, since the focus stayed on its pad. Undo is the way back.
- **Should the MIDI file have every hit that can play?** Take one section of 8, Snare 16 with Section end,
  and Open hat 1 with Echo of Snare 16. The page says that the open hat plays in 1 of every 8 passes, but
  the file has none, since its first is in pass 9. README.md's "Using it" calls the file "the whole piece".
- **Should Undo take a song that you've named off the list?** Change the starting song, rename it "Keeper",
  and press Undo. It's gone without a question, and once another song is opened, Redo can't bring it back.
- **Should two tabs warn when one's edit is lost?** One tab added Clap 2 while the other was busy, and that
  one then added Clap 1. Both ended without Clap 2, with no warning, and the first had no Undo.
- **Is a damaged link allowed to open another song?** The older link `#90-50-112_0_x66-120_0_h112` opens
  without its last character, and Kick 9 then echoes Bell 12 in place of Kick 1. A new link that loses the same
  character from before its `z` does the same.
- **May a slide during playback skip or repeat a hit?** With only Kick 9, at tempo 120, `]` on step 8 played
  it twice in that pass, and `[` on step 7 left the pass silent.
- **Is 1,000 steps of Undo enough?** README.md doesn't give that limit. After 1,005 slides, the first five
  couldn't be undone. Each repeat of a held `]` is a step.
- **Is an invisible name blank?** A section can be named with just a zero-width space, and then shows no name.
