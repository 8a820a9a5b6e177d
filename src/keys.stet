// What each key does. The pages in view.stet read no keys themselves, but their lists and fields
// get the arrows and the text that are left to them here.
import extra/term_ui as ui
import extra/tui { Key, Mods }
import ./app { App }

// Every key and paste comes here first. Returns false to leave it to term_ui and its widgets.
pub fn handle(edit state: App, event: tui.Event, now: Moment) -> Bool {
  // After three hours without a key, his keys are dropped until the question is showing.
  is_dropping = state.must_ask(now)
  if not is_dropping { state.last_key_at = now }

  is_taken = match event {
    // These are term_ui's own, to quit, suspend and redraw.
    :key(:char('c' | 'z' | 'l'), :ctrl) => false
    _ if is_dropping => true
    :key(key, mods) if mods.has_alt => press_with_option(edit state, key, mods, now)
    :key(key, mods) => press(edit state, key, mods, now)
    else => state.shown_page() is :unfinished  // A paste mustn't reach a form that's hidden.
  }

  // If he goes on typing, he hasn't chosen a question, and Enter mustn't fill in the form over what
  // he typed.
  if not is_taken and event is not :key(:enter, _) and edit state.page is :form(_, form) {
    form.selected = none
  }

  is_taken
}

// The first row that matches wins. Returns false to leave the key to a list or a field.
fn press(edit state: App, typed: Key, mods: Mods, now: Moment) -> Bool {
  // He isn't looking at the keyboard, so Caps Lock mustn't lose a mark.
  key = if typed is :char(c) { Key.char(c.lower_ascii()) } else { typed }
  is_off = state.talk.log.recorder is :off

  match (state.shown_page(), key, mods) {
    (:unfinished, :char('c'), :plain) => state.carry_on()
    (:unfinished, :char('e'), :plain) => state.close_unfinished()
    (:unfinished, :char('q'), :plain) => ui.quit()
    (:unfinished, _, _) => {}

    // She keeps talking whichever page is open, so he can mark and pause on all the others.
    (_, :char('g'), :ctrl) => state.act(:mark_good_moment, now)
    (_, :char('p'), :ctrl) => state.pause_or_resume(now)
    (_, :escape, :plain) => state.leave_page()

    (:form(_, _), :down, _) => state.form().select_next()
    (:form(_, _), :up, _) => state.form().select_previous()
    (:form(story, form), :enter, :plain) => state.submit_form(story, form, now)
    (:form(_, _), _, _) => return false

    // Outside the form, Space and p aren't text.
    (_, :char(' '), :plain) => state.act(:mark_good_moment, now)
    (_, :char('p'), :plain) => state.pause_or_resume(now)

    (:prompts, :enter, :plain) => state.act(if is_off { :start } else { :ask }, now)
    (:prompts, :char('n'), :plain) => state.act(:pass, now)
    (:prompts, :char('b'), :plain) => state.act(:go_back, now)
    (:prompts, :char('o'), :plain) => state.act(:mark_own_story, now)
    (:prompts, :char('d'), :plain) => state.act(:decline_current, now)
    (:prompts, :char('x'), :plain) => state.act(:decline_next, now)
    (:prompts, :char('s'), :plain) => state.open_subjects()
    (:prompts, :char('t'), :plain) => state.open_stories()
    (:prompts, :char('q'), :plain) => if is_off { ui.quit() } else { state.page = :confirm_end }

    // These are two keys and not a toggle, so that a second d can't reopen the subject.
    (:subjects(listed, row), :char('d'), :plain) => if not state.talk.log.is_declined(listed[row]) {
      state.act(:decline(listed[row]), now)
    }
    (:subjects(listed, row), :char('r'), :plain) => if state.talk.log.is_declined(listed[row]) {
      state.act(:reopen(listed[row]), now)
    }
    (:subjects(_, _), :char('s' | 'q'), :plain) => state.leave_page()

    (:stories(row), :enter, :plain) => state.open_form(row)

    (:confirm_end, :char('n'), :plain) => state.leave_page()
    (:confirm_end, :char('y'), :plain) => {
      state.act(:end, now)
      ui.quit()
    }

    else => return false
  }

  true
}

// A terminal sends Option with a key as Esc and then that key, so the two can't be told apart. In
// the form it's taken as Option, which does nothing there but delete a word with Backspace. On the
// other pages it's taken as two keys.
fn press_with_option(edit state: App, key: Key, mods: Mods, now: Moment) -> Bool {
  if state.shown_page() is :form(_, _) { return key is not :backspace }

  _ = press(edit state, :escape, :plain, now)
  match (key, mods) {
    (:char('c'), :ctrl_alt) => {
      state.is_interrupted = true
      ui.quit()
    }
    (_, :ctrl_alt) => _ = press(edit state, key, :ctrl, now)
    (_, :alt) => _ = press(edit state, key, :plain, now)
    else => {}
  }

  true
}
