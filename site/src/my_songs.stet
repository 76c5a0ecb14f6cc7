// The list of the beat maker's own songs.
import ./library { SongId, latest_first }
import ./player
import ./shelf
import ./studio

pub view MySongs() {
  <section class="panel" aria-label="My songs">
    <h2>"My songs"</h2>
    if not shelf.library.is_empty() {
      <ul class="songs">
        for id in latest_first(shelf.library) { <Row id={id} name={shelf.library[id].name}/> }
      </ul>
    }
    if studio.open_id is none {
      <p class="hint trying">"You're only trying this song. Change it, and it's kept here."</p>
    }
  </section>
}

view Row(id: SongId, name: Str) {
  <li>
    <button class="plain song" aria-current={studio.open_id == id} on.click={choose(id)}>
      {name}
    </button>
  </li>
}

fn choose(id: SongId) {
  studio.choose(id)
  player.jump_to(1)
}
