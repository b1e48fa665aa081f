// Asks "Replace the newer export?", and decides which keys answer it.
//
// A yes destroys a colleague's work, and the editor may be typing on without looking up. So a y
// only counts if it was typed after the question appeared, and any other text counts as a no.
import extra/term_ui as ui
import extra/tui { Event, Style }
import ./version { Version }

// The program works in rounds: it fires its timers, handles the keys that have arrived, and draws.
// A question moves on by one stage in each round, and the stage says when that round's keys were
// typed.
type Stage =
  | just_asked  // Along with the key that led to the question, which isn't drawn yet.
  | appearing   // While the export was busy. The question is first drawn after them.
  | on_screen   // After the question appeared.

// `typing_on` is a no, whose text is meant for the headline.
pub type Answer = yes | no | typing_on

pub type ReplaceQuestion { pub readonly newer: Version, stage: Stage, asked_at: Duration }

pub fn ReplaceQuestion.new(take newer: Version) -> ReplaceQuestion {
  ReplaceQuestion { newer, stage: :just_asked, asked_at: ui.elapsed() }
}

// Returns none for a y that's too early, and for any other key that isn't text or Esc.
pub fn ReplaceQuestion.answer_to(self, event: Event) -> Answer? {
  match event {
    :key(:char('y'), :plain) => if @stage is :on_screen { :yes } else { none }
    :key(:char('n') | :escape, :plain) => :no
    :key(:char(_), :plain) | :paste(_) => :typing_on
    else => none
  }
}

pub fn ReplaceQuestion.show(edit self) {
  // A dialog of no width isn't drawn, but still keeps the keys from the rest of the screen.
  width: ui.Length = :fixed(if @stage is :just_asked { 0 } else { 50 })
  ui.dialog("replace", "Replace the newer export?", width, () => {
    ui.text(@newer.source, style: Style { bold: true })
    ui.text(@newer.pins_text())
    ui.label("y replace it   n keep editing")
    if @stage is not :on_screen and @has_next_round_begun() {
      @stage = if @stage is :just_asked { :appearing } else { :on_screen }
    }
  })
}

// The shortest timer fires as the next round begins. It only fires once for each name, so the name
// has to differ from that of an earlier stage, and of a question that this one has taken over from.
fn ReplaceQuestion.has_next_round_begun(self) -> Bool {
  ui.after("{@stage.name} {@asked_at.micros()}", 1us)
}
