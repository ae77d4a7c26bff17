// What each key does.
import extra/term_ui as ui
import extra/tui { Key, Mods }
import ./app { App, Question, random_seed }
import ./pages

spec fn is_just_over_a_peak(app: App) -> Bool {
  app.voyage.log.last()?.move == :cross and not app.is_following()
}

// Returns false to pass the key on.
pub fn take_key(edit app: App, key: Key, mods: Mods) -> Bool {
  // **A key with Alt never changes the castle or the log.**
  claim if mods.has_alt { identical(app.voyage, old app.voyage) }
  claim if mods.has_alt {
    app.page == old app.page
      and app.carried == old app.carried
      and app.is_following() == (old app).is_following()
  }

  // **Pressing only c crosses one peak at most,** unless only the keep is left. A c that changes
  // the voyage leaves it just over a peak, and from there no c changes it again.
  claim if key is :char('c') and not identical(app.voyage, old app.voyage) {
    app.voyage.crossed == old app.voyage.crossed + 1 and is_just_over_a_peak(app)
  }

  claim if key is :char('c')
      and is_just_over_a_peak(old app)
      and old app.voyage.castle.tiles.size > 1 {
    identical(app.voyage, old app.voyage) and is_just_over_a_peak(app)
  }

  // A key with a modifier only answers no, and goes on, so that Ctrl-C and Ctrl-Z still work.
  if mods is not :plain {
    app.close_question()
    return false
  }

  if app.page is not :castle { return press_on_page(edit app, key) }
  press(edit app, key)
  true
}

// Returns false to leave the key to the page's list.
fn press_on_page(edit app: App, key: Key) -> Bool {
  match key {
    :enter if app.page is :course => app.follow()
    :escape | :enter | :tab | :char('?' | 'q') => app.page = :castle
    :char('j') => ui.scroll_by(pages.scroller, 1)
    :char('k') => ui.scroll_by(pages.scroller, -1)
    else => return false
  }

  true
}

fn leave_unless_under_way(edit app: App, question: Question) {
  if app.is_under_way() { app.open_question(question) } else { go_ahead(edit app, question) }
}

fn go_ahead(edit app: App, question: Question) {
  match question {
    :quit => ui.quit()
    :new_deal => app = App.new(random_seed())
    :cross => app.cross()
    :drop_stopped => app.drop_stopped()
  }
}

pub table yes_key(question: Question) -> Char {
  :quit or :new_deal or :cross => 'y'
  :drop_stopped                => 'x'
}

// Any key but the one for yes only closes the question.
fn answer(edit app: App, question: Question, key: Key) {
  if key == :char(yes_key(question)) { go_ahead(edit app, question) }
  app.close_question()
}

fn press(edit app: App, key: Key) {
  if app.question is some(question) { return answer(edit app, question, key) }

  match key {
    :left | :char('h') => app.move_cursor(-1, 0)
    :right | :char('l') => app.move_cursor(1, 0)
    :up | :char('k') => app.move_cursor(0, -1)
    :down | :char('j') => app.move_cursor(0, 1)
    :tab => app.page = :log
    :char('?') => app.page = :rules
    :escape => {
      app.stop_following()
      if app.carried is not none { app.put_back() }
    }
    :char('a') => app.ask_navigator()
    :char('n') => leave_unless_under_way(edit app, :new_deal)
    :char('q') => leave_unless_under_way(edit app, :quit)
    else => if app.carried is none {
      press_to_choose(edit app, key)
    } else if app.carries_for_navigator() {
      press_to_shift_as_advised(edit app, key)
    } else {
      press_to_shift(edit app, key)
    }
  }
}

fn press_to_choose(edit app: App, key: Key) {
  match key {
    :char('d') => app.drop_or_put_down()
    :char('x') => app.drop_stopped()
    :char('s') => app.pick_up()
    :char('u') => app.use()
    :char('z') => app.undo()
    :char('c') => app.cross_unless_hasty()
    else => {}
  }
}

fn press_to_shift(edit app: App, key: Key) {
  match key {
    :enter | :char('s' | ' ') => app.drop_or_put_down()
    else => {}
  }
}

// Enter doesn't put this room down, since it may be the key that has just picked it up.
fn press_to_shift_as_advised(edit app: App, key: Key) {
  match key {
    :char('s') => app.drop_or_put_down()
    :char('z') => app.undo()
    else => {}
  }
}
