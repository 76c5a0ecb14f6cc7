// Sets the two numbers of a count, and shows where the pass on show falls among them.
import ./conditions { Count, longest_period, turn_of }
import ./explain { ordinal }
import ./player
import ./tags { with_period }

pub view CountPicker(count: Count, on.pick: Count) {
  <div class="count">
    for turn in 1..=count.period {
      <button
        class="plain turn"
        class.now={turn == turn_of(player.place.count, count.period)}
        aria-label="The {ordinal(turn)} of {count.period}"
        aria-pressed={turn == count.turn}
        on.click={on.pick(Count { ..count, turn })}
      >
        {turn}
      </button>
    }
    <select
      aria-label="Out of how many passes"
      value={count.period}
      on.change={on.pick(with_period(count, value))}
    >
      for period in 2..=longest_period { <option value={period}>"of {period}"</option> }
    </select>
  </div>
}
