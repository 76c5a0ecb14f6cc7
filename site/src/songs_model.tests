// The rules of My songs for two tabs, in a slow, plain form. A song is any text that stands for it.

pub data Listed { id: Int, name: Text, song: Text }

// What a tab showed, and the song that was changed between then and the moment beside it, if any.
data Moment { song: Text, id: Int?, changed: Int? = none }

pub data Tab {
  song: Text,
  id: Int? = none,
  past: List<Moment> = [],
  future: List<Moment> = [],
  slider: Text = "",
}

// `songs` has the latest changed first. `names` also has those of songs that have left the list.
pub data Model {
  starting_song: Text,
  tabs: List<Tab>,
  songs: List<Listed> = [],
  names: List<Text> = [],
}

pub fn Model.new(song: Str) -> Model {
  Model { starting_song: song, tabs: [Tab { song }, Tab { song }] }
}

pub fn Model.open_name(self, side: Int) -> Text? {
  @songs.first_where(it => it.id == @tabs[side].id).map(it => it.name)
}

pub fn Model.reload(edit self, side: Int) {
  latest = @songs.first()
  @tabs[side] = Tab { song: latest?.song else @starting_song, id: latest?.id }
}

// `id` is none for a song that's only being tried.
pub fn Model.open(edit self, side: Int, song: Str, id: Int?) {
  edit tab = @tabs[side]
  tab.slider = ""
  if tab.song == song and tab.id == id { return }
  tab.past.push(Moment { song: tab.song, id: tab.id })
  tab = Tab { song, id, past: tab.past }
}

// `slider` is empty for any other change.
pub fn Model.change(edit self, side: Int, song: Str, slider: Str) {
  before = copy @tabs[side]
  id = before.id else @names.size
  if before.id is none {
    var number = 1
    while @songs.any(it => it.name == "Song {number}") { number += 1 }
    @names.push("Song {number}")
  }

  var past = copy before.past
  if slider == "" or slider != before.slider {
    past.push(Moment { song: before.song, id: before.id, changed: id })
  }

  @tabs[side] = Tab { song, id, past, slider }
  @write(side, id, song)
}

pub fn Model.undo(edit self, side: Int) {
  moment = @tabs[side].past.pop() else return
  left = @go_to(side, moment)
  @tabs[side].future.push(left)
}

pub fn Model.redo(edit self, side: Int) {
  moment = @tabs[side].future.pop() else return
  left = @go_to(side, moment)
  @tabs[side].past.push(left)
}

fn Model.go_to(edit self, side: Int, moment: Moment) -> Moment {
  left = Moment { song: @tabs[side].song, id: @tabs[side].id, changed: moment.changed }
  if moment.changed is some(id) {
    if moment.id == id { @write(side, id, moment.song) } else { @take_off(id, [1 - side]) }
  }

  song = @songs.first_where(it => it.id == moment.id)?.song else moment.song
  @tabs[side] = Tab { ..@tabs[side], song, id: moment.id, slider: "" }
  left
}

fn Model.write(edit self, side: Int, id: Int, song: Str) {
  @songs = [Listed { id, name: @names[id], song }] + @songs.filter(it => it.id != id)
  edit other = @tabs[1 - side]
  if other.id == id { other = Tab { song, id } }
  other.past.retain(it => it.changed != id)
  other.future.retain(it => it.changed != id)
}

// The tabs on `sides` can't undo or redo their way back to it.
fn Model.take_off(edit self, id: Int, sides: [Int]) {
  @songs.retain(it => it.id != id)
  for side in sides {
    edit tab = @tabs[side]
    if tab.id == id { tab = Tab { ..tab, id: none, slider: "" } }
    tab.past.retain(it => it.changed != id and it.id != id)
    tab.future.retain(it => it.changed != id and it.id != id)
  }
}

pub fn Model.delete(edit self, id: Int) { @take_off(id, [0, 1]) }

pub fn Model.rename(edit self, id: Int, name: Str) {
  @names[id] = name
  for edit it in @songs {
    if it.id == id { it.name = name }
  }
}
