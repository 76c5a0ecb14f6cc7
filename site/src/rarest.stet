// The flagged bars, each with a picture and a way to jump to it.
import ./cells { name_of, step_of, voice_of }
import ./census { Variation }
import ./conditions { Pass }
import ./piece_map { weight }
import ./player
import ./studio

pub view Rarest() {
  live flagged = studio.census.flagged

  <section class="panel" aria-label="Rarest bars">
    <h2>"Rarest bars"</h2>
    if @flagged.last() is some(last) {
      <ol>
        for position, variation in @flagged {
          <li><Card rank={position + 1} variation={variation}/></li>
        }
      </ol>
      tied = studio.census.variations.count(it => it.times <= last.times) - @flagged.size
      if tied > 0 {
        <p class="hint tied">
          "{tied.with_noun("other bar is", "other bars are")} as rare as the last of these. Ties go to the bar with the rarer hits."
        </p>
      }
    } else {
      <p class="hint">
        "No bar is rarer than any other yet. Try two counts that seldom line up, such as 3 and 5."
      </p>
    }
  </section>
}

view Card(rank: Int, variation: Variation) {
  pass = variation.first_pass

  <button class="plain rarity" data-tip={rarest_hits(pass)} on.click={player.jump_to(pass)}>
    <span class="rank">{rank}</span>
    <Thumbnail pass={pass}/>
    <strong>"Pass {pass.with_commas()}"</strong>
    <small>
      if variation.times == 0 {
        "never again"
      } else {
        "{variation.times} in {studio.piece.cycle.with_commas()}"
      }
    </small>
  </button>
}

fn rarest_hits(pass: Pass) -> Text {
  names = studio.census.unusual_hits(studio.piece, pass).map(name_of)
  if names.is_empty() { return "Rare for what it leaves out" }
  "Rarest hits: {names[..min(names.size, 3)].join(", ")}"
}

view Thumbnail(pass: Pass) {
  <svg viewBox="-1 -1 18 10" aria-hidden="true">
    for cell in studio.bar.order {
      if not studio.piece.at(pass)[cell] { continue }
      <rect
        class="voice-{voice_of(cell).name} {weight(cell).name}"
        x={step_of(cell)}
        y={Int(voice_of(cell))}
        width="0.88"
        height="0.88"
        rx="0.2"
      />
    }
  </svg>
}
