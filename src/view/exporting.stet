// What Ctrl-S does, and what the editor is told of it.
part of view

// What came of the last Ctrl-S. Most are only shown until the headline or a pin is changed.
data Notice { text: Text, style: Style, outlasts_edits: Bool = false }

fn App.clear_notice_after_edit(edit self) {
  if @notice is some(notice) and not notice.outlasts_edits { @notice = none }
}

// `agreed` is a newer export's version that the editor has just said yes to replacing.
fn App.export_to(edit self, path: Path, agreed: Version? = none) {
  // What's saved is the draft that's on the screen.
  claim before export_file.save(_, exported, _) {
    exported.source == (old @draft).source
      and exported.is_right_for((old @draft).slots, (old @draft).pins)
  }

  claim before export_file.save(_, exported, _) {
    (old @draft).has_every_pin_held()
      and not exported.has_stray_marks((old @draft).slots, (old @draft).pins)
  }

  claim before export_file.save(_, _, replaceable) {
    every version in replaceable { version == old @known_version or version == agreed }
  }

  (@question, @notice) = (none, none)
  if refusal.of(@draft) is some(refused) {
    @notice = Notice { text: "Not exported: {refused.reason()}.", style: bad }
    return
  }

  exported = export.of(@draft)
  replaceable = [@known_version, agreed].filter_map(version => version)
  export_file.save(path, exported, replaceable) catch e {
    match e {
      export_file.NewerExport(newer) => @question = :replace(ReplaceQuestion.new(newer.version))
      else => @notice = Notice { text: "Not exported: {e}", style: bad }
    }

    return
  }

  @known_version = Version.of(exported)
  unfilled = exported.slots.filter(entry => not entry.fits).map(entry => copy entry.name)
  @notice = if unfilled.is_empty() {
    Notice { text: "Exported a headline for every slot.", style: good }
  } else {
    Notice { text: "Exported, but with no headline for: {unfilled.join(", ")}.", style: bad }
  }
}

// Acts on an answer to the question about a newer export. Returns false to pass the event on.
fn App.takes_as_answer(edit self, event: Event, export_path: Path) -> Bool {
  some(:replace(question)) = @question else return false
  answer = question.answer_to(event) else return false
  match answer {
    :yes => @export_to(export_path, agreed: question.newer)
    :no => @question = none
    :typing_on => {
      // The editor may not have looked up, so the notice has to be there when she does.
      text = "Not exported: there's a newer export."
      (@question, @notice) = (none, Notice { text, style: bad, outlasts_edits: true })
      @type_in_headline(event)
    }
  }

  true
}
