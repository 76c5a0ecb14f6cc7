// The song's sections in order, to jump to, move and add to.
import icons { Icon }
import extra/sortable { Sortable }
import ./arranging { with_moved }
import ./player
import ./section_editor { SectionEditor }
import ./sections { Section, start_of }
import ./studio

data Row { position: Size, section: Section }

live rows: List<Row> = List.filled_by(studio.bar.sections.size, position => Row {
  position,
  section: studio.bar.sections[position],
})

pub view SectionList() {
  <section class="panel sections" aria-label="Sections" tabindex="-1">
    <header>
      <h2>"Sections"</h2>
      <p class="hint">
        if @rows.is_empty() {
          "Add some to make a track, and to use the last three tags."
        } else {
          "Click one to jump there, or move it by its handle."
        }
      </p>
      <button class="small add" on.click={section_editor.add()}>
        <Icon name={icons.plus}/>"Add section"
      </button>
    </header>
    if not @rows.is_empty() {
      <Sortable
        items={@rows}
        id={row => Int(row.section.id)}
        name={row => title_of(row)}
        label="The sections in order"
        flow={:across}
        on.move={studio.set_bar(with_moved(studio.bar, value.from.index, value.to.index))}
      >
        view row(it) { <Chip row={it}/> }
      </Sortable>
    }
    <SectionEditor/>
  </section>
}

view Chip(row: Row) {
  id = row.section.id
  is_open = section_editor.editing == id
  length = row.section.length.with_noun("pass", "passes")

  <div class="chip">
    <button
      class="plain jump"
      aria-label="{title_of(row)}, {length}"
      aria-current={player.place.section?.id == id}
      on.click={player.jump_to(start_of(studio.bar.sections, row.position))}
    >
      <strong>{title_of(row)}</strong>
      <small>{length}</small>
    </button>
    <button
      id="edit-section-{id}"
      class="icon ghost small"
      aria-label="Edit {title_of(row)}"
      aria-expanded={is_open}
      data-tip="Edit"
      on.click={if is_open { section_editor.close() } else { section_editor.open(id) }}
    >
      <Icon name={icons.pencil}/>
    </button>
  </div>
}

fn title_of(row: Row) -> Text { row.section.title(row.position) }
