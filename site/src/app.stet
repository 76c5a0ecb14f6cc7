import widgets/dialog
import widgets/toasts
import widgets/tooltips
import ./editor
import ./grid { Grid }
import ./help { Help }
import ./inspector { Inspector }
import ./keyboard { ShortcutList, run_shortcut }
import ./meeting { Meeting }
import ./my_songs { MySongs }
import ./piece_map { PieceMap }
import ./rarest { Rarest }
import ./section_list { SectionList }
import ./shelf
import ./slide_buttons { SlideButtons }
import ./speaker { Speaker, WebSpeaker }
import ./studio
import ./tag_box { TagBox }
import ./toolbar { Toolbar }
import ./transport { Transport }
import ./typing

with Speaker = WebSpeaker {}

// No song is deleted without asking.
claim before shelf.delete(_) { dialog.confirm returned true }

view Page() {
  <div
    class="page dark"
    on.keydown={run_shortcut(event)}
    on.keydown.escape={editor.end_attempt()}
    on.mousedown={typing.notice_press(event)}
  >
    <header class="masthead">
      <h1>"Except the " <em>"Sixth"</em> " Time"</h1>
      <p class="hint">
        "Write one bar. Give its hits conditions. Hear the long piece that follows."
      </p>
      if studio.is_ready { <Toolbar/> }
    </header>
    if studio.is_ready { <Panels/> }
    <Help><ShortcutList/></Help>
    <dialog.ConfirmDialog/>
    <tooltips.Tooltips/>
    <toasts.ToastList/>
  </div>
}

view Panels() {
  <main>
    <div class="column">
      <section class="panel sequencer" aria-label="Sequencer">
        <Transport/>
        <Grid/>
        <SlideButtons/>
        <TagBox/>
      </section>
      <SectionList/>
      <PieceMap/>
    </div>
    <div class="column">
      <Inspector/>
      <MySongs/>
      <Meeting/>
      <Rarest/>
    </div>
  </main>
}
