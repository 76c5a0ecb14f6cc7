// The buttons that act on the whole song.
import browser
import icons { Icon }
import widgets/menus
import widgets/toasts
import ./help
import ./midi { midi_file }
import ./player
import ./presets { Preset }
import ./sharing
import ./studio

pub view Toolbar() {
  <div class="toolbar">
    <button
      class="icon ghost"
      aria-label="Undo"
      data-tip="Undo"
      disabled={not studio.can_undo}
      on.click={studio.undo()}
    >
      <Icon name={icons.undo_2}/>
    </button>
    <button
      class="icon ghost"
      aria-label="Redo"
      data-tip="Redo"
      disabled={not studio.can_redo}
      on.click={studio.redo()}
    >
      <Icon name={icons.redo_2}/>
    </button>
    <menus.Menu class="ghost">
      view label() { "Start from" <Icon name={icons.chevron_down}/> }
      for preset in Preset.all {
        <menus.MenuItem aria-label={preset.title} on.click={start_from(preset)}>
          <span class="preset">{preset.title}<small>{preset.blurb}</small></span>
        </menus.MenuItem>
      }
    </menus.Menu>
    <button class="ghost" aria-label="Copy link" on.click={sharing.copy_link()}>
      <Icon name={icons.share_2}/><span class="wide-only">"Copy link"</span>
    </button>
    <button class="ghost" aria-label="Save MIDI" on.click={save_midi()}>
      <Icon name={icons.download}/><span class="wide-only">"Save MIDI"</span>
    </button>
    <button class="icon ghost" aria-label="Help" on.click={help.open()}>
      <Icon name={icons.circle_question_mark}/>
    </button>
  </div>
}

fn save_midi() {
  bytes = midi_file(studio.piece, studio.song.tempo, studio.song.swing)
  Files.download(File([bytes], "except-the-sixth-time.mid"))
}

fn start_from(preset: Preset) {
  studio.try_out(preset.song())
  player.jump_to(1)
  toasts.show("Opened {preset.title}. Change it, and it's kept in My songs.")
}
