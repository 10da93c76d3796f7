// The set's x-height and budget. Each is taken once it's entered, since "2.5" starts out as "2".
import ../ink/hairlines { letter_size_limits }
import ../limits { Limits }
import ../set/settings { budget_limits, read_budget, read_letter_size }
import ./state

pub view SettingsFields() {
  var refusal: Text? = none

  fn refuse(setting: Str, limits: Limits) {
    @refusal = "{setting} is a whole number from {limits.in_words()}."
  }

  fn enter_letter_size(typed: Str) {
    size = read_letter_size(typed) else return refuse("An x-height", letter_size_limits)
    state.set_letter_size(size)
    @refusal = none
  }

  fn enter_budget(typed: Str) {
    budget = read_budget(typed)
    if budget is none and not typed.is_blank() { return refuse("A budget", budget_limits) }
    state.set_budget(budget)
    @refusal = none
  }

  <div class="set-settings">
    <label>
      "x-height (px)"
      <input
        inputmode="numeric"
        autocomplete="off"
        value="{state.settings.letter_size}"
        on.change={enter_letter_size(value)}
      />
    </label>
    <label>
      "Budget (bytes)"
      <input
        inputmode="numeric"
        autocomplete="off"
        placeholder="none"
        value={if state.settings.budget is some(budget) { "{budget}" } else { "" }}
        on.change={enter_budget(value)}
      />
    </label>
    <small id="set-refusal" class="danger" role="alert">{@refusal else ""}</small>
  </div>
  if state.are_settings_unreadable {
    <p class="alert warning" role="alert">
      "The set’s saved x-height and budget couldn’t be read. Check the ones that are showing."
    </p>
  }
}
