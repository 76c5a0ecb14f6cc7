// Says why the selected hit fires or stays quiet in the pass on show.
import icons { Icon }
import ./cells { Cell, name_of, voice_of }
import ./count_picker { CountPicker }
import ./editor
import ./explain { Cause, Reason, describe, describe_off, describe_rate, reasons }
import ./hits { note_count }
import ./player
import ./scale { note_name }
import ./studio
import ./tick_picker { TickPicker }

pub view Inspector() {
  <section class="panel inspector" aria-label="Explanation" tabindex="-1">
    if editor.selected is some(cell) {
      <Explanation cell={cell}/>
    } else {
      <h2>"Why did it play?"</h2>
      <p class="hint">
        "Click a hit to see why it fires or stays quiet. Click an empty pad to add one."
      </p>
    }
  </section>
}

view Explanation(cell: Cell) {
  live is_firing = studio.piece.at(player.pass)[cell]
  live found = reasons(studio.piece, cell, player.pass)
  live off = describe_off(studio.piece, cell, player.pass)
  live next = studio.piece.next_time(cell, player.pass)

  <h2 class="voice-{voice_of(cell).name}">
    <b>{name_of(cell)}</b>
    if @is_firing { " fires" } else { " stays quiet" }
    " in pass {player.pass.with_commas()}"
  </h2>
  if @found.is_empty() and @off is none {
    here = if studio.bar.sections.is_empty() { "" } else { " while its voice is on" }
    <p class="hint">
      "It has no conditions, so nothing stops it{here}. Give it a tag from the box."
    </p>
  } else {
    <ul>
      if @off is some(words) {
        <li>
          <Verdict holds={false}/>
          <div>
            <strong>{words}</strong>
            <p class="hint">"None of its hits play there, whatever their conditions."</p>
          </div>
        </li>
      }
      for position, reason in @found key position {
        <ReasonRow reason={reason} position={position}/>
      }
    </ul>
  }
  if voice_of(cell).is_pitched { <NotePicker cell={cell}/> }
  <p class="rate" class.impossible={studio.impossible.has(cell)}>
    {describe_rate(studio.piece, cell, studio.census.times_by_cell[cell])}
  </p>
  <footer>
    if @next is some(pass) {
      <button class="small next" on.click={player.jump_to(pass)}>
        <Icon name={icons.skip_forward}/>"Next plays in pass {pass.with_commas()}"
      </button>
    }
    <button class="small ghost remove" on.click={editor.remove(cell)}>
      <Icon name={icons.trash_2}/>"Remove hit"
    </button>
  </footer>
}

view NotePicker(cell: Cell) {
  <div class="segmented notes" role="group" aria-label="Note">
    for note in 0..note_count {
      <button
        class="small"
        aria-pressed={studio.bar.hits.get(cell)?.note == note}
        on.click={editor.set_note(note)}
      >
        {note_name(voice_of(cell), note)}
      </button>
    }
  </div>
}

view ReasonRow(reason: Reason, position: Size) {
  title = describe(reason.condition, studio.bar.sections)

  <li class.holds={reason.holds}>
    <Verdict holds={reason.holds}/>
    <div>
      <strong>{title}</strong>
      <p class="hint">
        <span class="evidence">{reason.evidence.text}</span>
        if reason.evidence.cause is some(cause) {
          " "
          <button
            class="link"
            aria-label="Why? Explain {name_of(cause.cell)}"
            on.click={follow(cause)}
          >
            "Why?"
          </button>
        }
      </p>
    </div>
    <button
      class="icon ghost small"
      aria-label="Remove: {title}"
      on.click={editor.remove_condition(position)}
    >
      <Icon name={icons.x}/>
    </button>
    match reason.condition {
      :only(count) => <CountPicker
        count={count}
        on.pick={editor.replace_condition(position, :only(value))}
      />
      :except(count) => <CountPicker
        count={count}
        on.pick={editor.replace_condition(position, :except(value))}
      />
      :only_in(ticks) => <TickPicker
        ticks={ticks}
        on.pick={editor.replace_condition(position, :only_in(value))}
      />
      else => {}
    }
  </li>
}

view Verdict(holds: Bool) {
  <span class="verdict" role="img" aria-label={if holds { "Met" } else { "Not met" }}>
    <Icon name={if holds { icons.check } else { icons.octagon_minus }}/>
  </span>
}

fn follow(cause: Cause) {
  editor.select(cause.cell)
  if cause.pass != player.pass { player.jump_to(cause.pass) }
}
