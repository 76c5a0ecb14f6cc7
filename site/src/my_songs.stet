// The list of the beat maker's own songs.
import icons { Icon }
import unicode
import widgets/dialog
import ./library { Name, SongId, latest_first }
import ./player
import ./shelf
import ./studio

var renaming: SongId? = none

// Another tab may take the song off the list meanwhile.
task stop_renaming {
  run while @renaming is some(id) and not shelf.library.has(id)

  @renaming = none
}

pub view MySongs() {
  <section class="panel" aria-label="My songs" tabindex="-1">
    <h2>"My songs"</h2>
    if shelf.is_unavailable or shelf.has_failed {
      <p class="alert danger" role="alert">
        "This browser won't save your songs. To keep the one on show, copy its link."
      </p>
    }
    if not shelf.library.is_empty() {
      <ul class="songs">
        for id in latest_first(shelf.library) { <Row id={id} name={shelf.library[id].name}/> }
      </ul>
    }
    if studio.open_id is none {
      <p class="hint trying">"You're only trying this song. Change it, and it's kept here."</p>
    }
    if @renaming is some(id) and shelf.library.get(id) is some(entry) {
      <Renamer key={id} id={id} name={entry.name}/>
    }
  </section>
}

view Row(id: SongId, name: Str) {
  <li>
    <button class="plain song" aria-current={studio.open_id == id} on.click={choose(id)}>
      {name}
    </button>
    <button
      class="icon ghost small rename"
      aria-label="Rename {name}"
      data-tip="Rename"
      on.click={@renaming = id}
    >
      <Icon name={icons.pencil}/>
    </button>
    <button
      class="icon ghost small delete"
      aria-label="Delete {name}"
      data-tip="Delete"
      on.click={ask_to_delete(id, name)}
    >
      <Icon name={icons.trash_2}/>
    </button>
  </li>
}

view Renamer(id: SongId, name: Str) {
  var draft = Text(name)
  var is_refused = false

  fn rename() {
    if Name.of(unicode.trim(@draft)) is some(chosen) {
      shelf.rename(id, chosen)
      @renaming = none
    } else {
      @is_refused = true
    }
  }

  <dialog.Dialog aria-label="Rename this song" on.close={@renaming = none}>
    <form on.submit={rename()}>
      <h2>"Rename this song"</h2>
      <label>
        "Name" <input autofocus autocomplete="off" aria-invalid={@is_refused} value={edit @draft}/>
      </label>
      if @is_refused { <p class="danger" role="alert">"A name can't be blank."</p> }
      <footer>
        <button type="button" on.click={@renaming = none}>"Cancel"</button>
        <button class="primary">"Rename"</button>
      </footer>
    </form>
  </dialog.Dialog>
}

fn choose(id: SongId) {
  studio.choose(id)
  player.jump_to(1)
}

action ask_to_delete(id: SongId, name: Text) {
  skip if running

  detail = "Undo won't bring it back."
  if await dialog.confirm(
    "Delete “{name}”?",
    detail: detail,
    accept: "Delete",
    is_destructive: true,
  ) {
    shelf.delete(id)
  }
}
