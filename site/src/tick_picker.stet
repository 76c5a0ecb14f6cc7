// Ticks the sections in which a hit may play.
import ./sections { Ticks }
import ./studio

pub view TickPicker(ticks: Ticks, on.pick: Ticks) {
  <div class="ticks" role="group" aria-label="Only in these sections">
    for position, section in studio.bar.sections {
      <label>
        <input
          type="checkbox"
          checked={ticks.has(section.id)}
          on.change={on.pick(ticks.setting(section.id, checked))}
        />
        {section.title(position)}
      </label>
    }
  </div>
}
