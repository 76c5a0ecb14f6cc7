// The box of condition tags, and a line that says what to do with them next.
import ./cells { Cell, name_of }
import ./editor
import ./explain { describe_circle }
import ./mark { Mark }
import ./sections { Place }
import ./studio
import ./tags { Tag }

pub view TagBox() {
  <div class="tags" role="group" aria-label="Condition tags">
    for tag in Tag.all {
      <button
        class="plain tag"
        data-tip={tag.meaning}
        disabled={
          editor.selected is none or (tag.needs_section() and studio.bar.sections.is_empty())
        }
        aria-pressed={if tag.is_aimed { some(editor.attempt == :aiming(tag)) } else { none }}
        on.click={editor.pick_up(tag)}
      >
        <Mark condition={tag.condition(0, Place { count: 1 })}/>
        {tag.label}
      </button>
    }
  </div>
  <p class="hint prompt" role="status">
    if editor.selected is some(cell) {
      <Prompt cell={cell}/>
    } else {
      "Select a hit, or click an empty pad to add one. Then give it a tag."
    }
  </p>
}

view Prompt(cell: Cell) {
  match editor.attempt {
    :idle => "Click a tag to put it on {name_of(cell)}. Filled pads fire in this pass, and hollow ones stay quiet."
    :aiming(_) => <strong>
      "Now click the hit that {name_of(cell)} should listen to. To cancel, press Escape or the tag."
    </strong>
    :refused(circle) => <strong class="refused">
      "Refused, because that makes a circle: {describe_circle(circle, studio.bar.hits)}"
    </strong>
    :already_there => <strong>"{name_of(cell)} already has that condition."</strong>
  }
}
