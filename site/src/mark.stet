// The small sign that stands for a condition on a pad or a tag.
import icons { Icon }
import ./conditions { Condition }

pub view Mark(condition: Condition) {
  <span class="mark" aria-hidden="true">
    match condition {
      :only(count) => "{count.turn}:{count.period}"
      :except(count) => "≠{count.turn}:{count.period}"
      :along_with(_) => <Icon name={icons.link}/>
      :unless(_) => <Icon name={icons.ban}/>
      :after_hit(_) => <Icon name={icons.redo}/>
      :after_rest(_) => <Icon name={icons.sunrise}/>
      :after_silence => <Icon name={icons.moon}/>
      :only_in(_) => <Icon name={icons.map_pin}/>
      :section_start => <Icon name={icons.arrow_right_from_line}/>
      :section_end => <Icon name={icons.arrow_right_to_line}/>
    }
  </span>
}
