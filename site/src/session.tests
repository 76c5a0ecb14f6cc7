import random
import ./bar { Bar }
import ./songs_model { Model }

type Deed = click | tempo | swing | try_out | choose | rename | delete | undo | redo | reload

fn song_at(tempo: Int) -> Song { Song { bar: Bar.empty(), tempo: 60 + tempo, swing: 50 } }

// Undo and Redo are drawn more often, so that they reach well back.
test "two sessions that share a list agree with the model" (seed: u32) {
  var rng = random.new(seed)
  deeds = Deed.all.filter(it => it != :reload) + [:undo, :undo, :undo, :redo, :redo]
  var sessions = List.filled(2, Session(Map(), song_at(0)))
  var model = Model(write_song(song_at(0)))
  for serial in 1..=100 {
    (side, song) = (rng.below(2), song_at(serial))
    deed = if rng.chance(0.02) { Deed.reload } else { deeds[rng.below(deeds.size)] }
    edit session = sessions[side]
    match deed {
      :click | :tempo | :swing => {
        slider = Slider.from_name(deed.name)
        _ = session.change(song, slider, "{model.names.size}")
        model.change(side, write_song(song), slider?.name else "")
      }
      :try_out => {
        tried = if rng.chance(0.5) { song } else { copy session.song }
        session.try_out(tried)
        model.open(side, write_song(tried), none)
      }
      :choose => {
        chosen = copy (model.songs.get(rng.below(3)) else continue)
        session.choose("{chosen.id}")
        model.open(side, chosen.song, chosen.id)
      }
      :rename => {
        chosen = copy (model.songs.get(rng.below(3)) else continue)
        name = "Song {rng.below(5)}"
        var library = copy session.library
        library["{chosen.id}"].name = name
        session.follow(library)
        model.rename(chosen.id, name)
      }
      :delete => {
        chosen = copy (model.songs.get(rng.below(3)) else continue)
        var library = copy session.library
        _ = library.swap_remove("{chosen.id}")
        session.follow(library)
        model.delete(chosen.id)
      }
      :undo => {
        _ = session.undo()
        model.undo(side)
      }
      :redo => {
        _ = session.redo()
        model.redo(side)
      }
      :reload => {
        session = Session(session.library, song_at(0))
        model.reload(side)
      }
    }

    saved = copy session.library
    for edit it in sessions { it.follow(saved) }
    expect latest_first(saved).map(id => (id, Text(saved[id].name), Text(saved[id].notation)))
      == model.songs.map(it => ("{it.id}", it.name, it.song))
    for i, tab in model.tabs {
      expect write_song(sessions[i].song) == tab.song
      expect sessions[i].open_id == tab.id.map(id => "{id}")
      expect sessions[i].can_undo() != tab.past.is_empty()
      expect sessions[i].can_redo() != tab.future.is_empty()
    }
  }
}

test "Undo goes back a thousand changes" {
  var session = Session(Map(), song_at(0))
  for serial in 1..=1005 { _ = session.change(song_at(serial % 100), none, "{serial}") }
  while session.can_undo() { _ = session.undo() }
  expect session.song == song_at(5) and session.library.keys() == ["1"]
}
