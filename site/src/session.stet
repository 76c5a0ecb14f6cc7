// One tab's work: the song on show, My songs as this tab knows them, and its Undo and Redo.
import ./library { Entry, Library, Name, Notation, SongId, latest_first, next_name, next_serial }
import ./notation { write_song }
import ./song { Song }

const undo_depth = 1000

pub type Slider = tempo | swing

// All that's done here is one of these, and is undone by another. They're kept in place of whole
// copies, so that one song's operations can be forgotten when another tab changes it.
type Operation =
  | try_out(Song)
  | open(SongId)
  | add(SongId, Name, Song)
  | rewrite(SongId, Song)
  | take_off(SongId, Song)

pub type Session {
  pub readonly library: Library,
  pub readonly song: Song,
  // This is none while the song is only being tried.
  pub readonly open_id: SongId? = none,
  past: List<Operation> = [],
  future: List<Operation> = [],
  // The slider that made the latest change, if one did. A run of its changes is undone as one.
  last_slider: Slider? = none,
}
  // When a song of mine is open, what's on show was read from its entry, or has been written there.
  claim if @open_id is some(id) {
    @library.get(id) is some(entry)
      and (identical(entry.song(), @song) or entry.notation == write_song(@song))
  }

// Whether the two differ in no song but this one, if that.
spec fn differ_only_in(before: Library, after: Library, id: SongId?) -> Bool {
  every other: SongId { id == other or after.get(other) == before.get(other) }
}

// Whether every song is as it was, unless it was open.
spec fn spares_closed_songs(before: Session, after: Session) -> Bool {
  every id, entry in before.library { before.open_id == id or after.library.get(id) == entry }
}

spec fn is_untouched(before: Library, after: Library, id: SongId) -> Bool {
  before.get(id)?.notation == after.get(id)?.notation
}

spec fn keeps_untouched(
  operations: [Operation],
  kept: [Operation],
  before: Library,
  after: Library,
) -> Bool {
  every operation in operations {
    if operation.changed_id() is some(id) and is_untouched(before, after, id) {
      kept.has(operation)
    }
  }
}

// The song that the latest operation would bring back, if that operation was a change.
spec fn Session.song_after_undo(self) -> Song? {
  if @past.last() is some(:rewrite(_, song) | :take_off(_, song)) { song } else { none }
}

pub fn Session.new(take library: Library, take starting_song: Song) -> Session {
  claim identical(result.library, library)
  claim if result.open_id is some(id) {
    every _, entry in library { entry.serial <= library[id].serial }
  } else {
    library.is_empty() and identical(result.song, starting_song)
  }

  id = latest_first(library).first() else return Session { library, song: starting_song }
  Session { song: library[id].song(), open_id: id, library }
}

pub fn Session.can_undo(self) -> Bool { not @past.is_empty() }

pub fn Session.can_redo(self) -> Bool { not @future.is_empty() }

pub fn Session.try_out(edit self, song: Song) {
  claim identical(@library, old @library) and @open_id is none and @song == song

  if @open_id is not none or song != @song { @perform(:try_out(song)) }
  @last_slider = none
}

pub fn Session.choose(edit self, id: SongId) {
  require @library.has(id)
  claim identical(@library, old @library) and @open_id == id

  if @open_id != id { @perform(:open(id)) }
  @last_slider = none
}

// A song that was being tried joins the list, under `new_id`. Like `undo` and `redo`, this returns
// the id of the song that has to be saved.
pub fn Session.change(edit self, song: Song, slider: Slider?, new_id: SongId) -> SongId {
  require not @library.has(new_id)
  claim result == (old @open_id else new_id) and @open_id == result and identical(@song, song)
  claim differ_only_in(old @library, @library, result) and spares_closed_songs(old self, self)
  claim every id, entry in old @library {
    @library.has(id) and entry.serial < @library[result].serial
  }

  // Unless a slider made it, the change is an operation of its own, which leads back to the song
  // before.
  claim if slider is none {
    @song_after_undo() is some(back) and identical(back, old @song)
  }

  id = @open_id else new_id
  if @open_id is none {
    @perform(:add(id, next_name(@library), song))
  } else if slider is not none and slider == @last_slider {
    _ = @carry_out(:rewrite(id, song))
  } else {
    @perform(:rewrite(id, song))
  }

  @last_slider = slider
  id
}

pub fn Session.undo(edit self) -> SongId? {
  claim differ_only_in(old @library, @library, result) and spares_closed_songs(old self, self)
  claim if old @song_after_undo() is some(back) { identical(@song, back) }

  operation = try @past.pop()
  opposite = @carry_out(operation)
  @future.push(opposite)
  operation.changed_id()
}

pub fn Session.redo(edit self) -> SongId? {
  claim differ_only_in(old @library, @library, result) and spares_closed_songs(old self, self)

  operation = try @future.pop()
  opposite = @carry_out(operation)
  @past.push(opposite)
  operation.changed_id()
}

// Takes in the list as it's now saved, after another tab's work, a new name or a deletion.
pub fn Session.follow(edit self, take saved: Library) {
  claim identical(@library, saved)

  // An open song stays open. If it has left the list, it stays on show as one that's being tried.
  claim if old @open_id is some(id) and saved.has(id) {
    @open_id == id
  } else {
    @open_id is none and identical(@song, old @song)
  }

  // No Undo or Redo is left that would erase another tab's work, or bring back a deleted song.
  claim every operation in @past + @future {
    if operation.changed_id() is some(id) { is_untouched(old @library, saved, id) }
  }

  // Every other change can still be undone or redone, unless it's the open song that was touched.
  claim if @open_id is none
      or (@open_id is some(open) and is_untouched(old @library, saved, open)) {
    keeps_untouched(old @past, @past, old @library, saved)
      and keeps_untouched(old @future, @future, old @library, saved)
  }

  @past = @past.filter(operation => operation.outlasts(@library, saved))
  @future = @future.filter(operation => operation.outlasts(@library, saved))
  if @open_id is some(id) and was_changed(@library, saved, id) {
    @last_slider = none
    if saved.get(id) is some(entry) {
      @song = entry.song()
      @past.clear()
      @future.clear()
    } else {
      @open_id = none
    }
  }

  @library = saved
}

fn was_changed(before: Library, after: Library, id: SongId) -> Bool {
  before.get(id)?.notation != after.get(id)?.notation
}

fn Operation.outlasts(self, before: Library, after: Library) -> Bool {
  match self {
    :try_out(_) => true
    :open(id) => after.has(id) or not before.has(id)
    :add(id, _, _) | :rewrite(id, _) | :take_off(id, _) => not was_changed(before, after, id)
  }
}

fn Operation.changed_id(self) -> SongId? {
  match self {
    :try_out(_) | :open(_) => none
    :add(id, _, _) | :rewrite(id, _) | :take_off(id, _) => id
  }
}

fn Session.perform(edit self, operation: Operation) {
  opposite = @carry_out(operation)
  @past.push(opposite)
  if @past.size > undo_depth { _ = @past.remove(0) }
  @future.clear()
}

// Returns the operation that undoes it.
fn Session.carry_out(edit self, operation: Operation) -> Operation {
  require match operation {
    :try_out(_) => true
    :open(id) => @library.has(id)
    :add(id, _, _) => not @library.has(id)
    :rewrite(id, _) | :take_off(id, _) => @open_id == id
  }

  opposite: Operation = match operation {
    :try_out(_) | :open(_) => if @open_id is some(id) { :open(id) } else { :try_out(@song) }
    :add(id, _, _) => :take_off(id, @song)
    :rewrite(id, _) => :rewrite(id, @song)
    :take_off(id, _) => :add(id, @library[id].name, @song)
  }

  match operation {
    :try_out(song) => {
      @song = song
      @open_id = none
    }
    :open(id) => {
      @song = @library[id].song()
      @open_id = id
    }
    :add(id, name, song) => @keep(id, name, song)
    :rewrite(id, song) => @keep(id, @library[id].name, song)
    :take_off(id, song) => {
      @song = song
      @open_id = none
      _ = @library.swap_remove(id)
    }
  }

  @last_slider = none
  opposite
}

fn Session.keep(edit self, id: SongId, take name: Name, song: Song) {
  notation = Notation.of(write_song(song)) else panic("every song reads back")
  @library[id] = Entry { name, notation, serial: next_serial(@library) }
  @song = song
  @open_id = id
}
