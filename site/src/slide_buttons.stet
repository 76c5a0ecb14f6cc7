// The buttons that slide the selected hit's row along the bar.
import icons { Icon }
import ./editor

pub view SlideButtons() {
  <div class="slide">
    <button class="small" disabled={editor.selected is none} on.click={editor.slide_row(:left)}>
      <Icon name={icons.arrow_left}/>"Slide row left"
    </button>
    <button class="small" disabled={editor.selected is none} on.click={editor.slide_row(:right)}>
      "Slide row right"<Icon name={icons.arrow_right}/>
    </button>
  </div>
}
