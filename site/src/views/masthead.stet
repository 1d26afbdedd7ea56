import icons { Icon }
import ../dialogs
import ../state

pub view Masthead() {
  <header class="masthead">
    <h1 id="top" tabindex="-1">"When the Tulips Sell"</h1>
    if state.has_begun and state.winter.phase() != :spring {
      <button
        type="button"
        class="ghost small"
        disabled={not state.can_take_back}
        on.click={state.take_back()}
      >
        <Icon name={icons.undo_2}/>"Take that back"
      </button>
      <button type="button" class="ghost small" on.click={dialogs.ask_to_start_over()}>
        <Icon name={icons.snowflake}/>"Start over"
      </button>
    }
  </header>
}
