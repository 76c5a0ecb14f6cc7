// One section's settings. It needn't be the one on show, so it stays put during playback.
import icons { Icon }
import unicode
import widgets/toasts
import ./arranging { with_added, with_changed, with_copied, with_removed }
import ./cells { Voice }
import ./sections {
  Length, Section, SectionId, SectionName, longest_name, longest_section, most_sections,
}
import ./studio
import ./typing { TypedInput }

pub var editing: SectionId? = none

live position: Size? = studio.bar.sections.find_where(it => it.id == @editing)

// Undo, another tab or another song may take the section away.
task stop_editing {
  run while @editing is not none and @position is none

  @editing = none
}

pub fn open(id: SectionId) {
  @editing = id
  Window.focus("section-editor")
}

pub fn close() { Window.focus("edit-section-{@editing.take() else return}") }

pub fn add() {
  studio.set_bar(with_added(studio.bar) catch _ { return refuse_another() })
  open(studio.bar.sections[studio.bar.sections.size - 1].id)
}

pub view SectionEditor() {
  at = @position else return
  section = studio.bar.sections[at]

  <div
    key={section.id}
    id="section-editor"
    class="editor"
    role="group"
    aria-label="Settings of {section.title(at)}"
    tabindex="-1"
  >
    <div class="fields">
      <label>
        "Name of section {at + 1}"
        <TypedInput text={section.name} on.commit={rename(value)}/>
      </label>
      <label>
        "Passes"
        <TypedInput text="{section.length}" inputmode="numeric" on.commit={resize(value)}/>
      </label>
    </div>
    <VoiceSwitches section={section}/>
    <label>
      <input
        type="checkbox"
        aria-label="Keep counting"
        checked={section.keeps_counting}
        on.change={change(it => it.keeps_counting = checked)}
      />
      <span>
        "Keep counting "
        <small class="hint">
          if at == 0 {
            "This has no effect on the first section."
          } else {
            "Every nth and Except nth go on from the section before."
          }
        </small>
      </span>
    </label>
    <footer>
      <button class="small" on.click={duplicate()}>
        <Icon name={icons.copy_plus}/>"Copy section"
      </button>
      <button class="small" on.click={remove()}>
        <Icon name={icons.trash_2}/>"Remove section"
      </button>
      <button class="small ghost end" on.click={close()}>"Done"</button>
    </footer>
  </div>
}

view VoiceSwitches(section: Section) {
  <div class="switches" role="group" aria-label="Voices that are on">
    for voice in Voice.all {
      <label class="voice-{voice.name}">
        <input
          type="checkbox"
          checked={not section.is_off(voice)}
          on.change={change(it => it.switch(voice, checked))}
        />
        {voice.label}
      </label>
    }
  </div>
}

fn rename(typed: Str) {
  name = SectionName.of(unicode.trim(typed))
    else return refuse("A section's name has 1 to {longest_name} characters, and can't be blank.")
  change(it => it.name = copy name)
}

fn resize(typed: Str) {
  if typed.trim().to_int() is some(number) and Length.of(number) is some(length) {
    change(it => it.length = length)
  } else {
    refuse("A section's length is a whole number of passes from 1 to {longest_section}.")
  }
}

fn change(make_change: fn(edit Section)) {
  var section = copy studio.bar.sections[@position else return]
  make_change(edit section)
  studio.set_bar(with_changed(studio.bar, section))
}

fn duplicate() {
  at = @position else return
  studio.set_bar(with_copied(studio.bar, at) catch _ { return refuse_another() })
  open(studio.bar.sections[at + 1].id)
}

fn remove() {
  studio.set_bar(with_removed(studio.bar, @position else return))
}

fn refuse_another() {
  refuse("A song can't have more than {most_sections} sections.")
}

fn refuse(reason: Str) { toasts.show(reason, kind: :error) }
