// Keeps punctuation next to its word when the bracket between them is dropped.
//
// In `Man held [in Leeds], police say`, a plain drop would leave "Man held , police say". So the
// space is moved inside the bracket, as if `Man held[ in Leeds], police say` had been typed.
part of markup

const closing_marks = ",.:;!?…)’”'\""
const opening_marks = "(‘“'\""

// Only spaces move, and no two words are ever joined or split.
fn close_up_punctuation(runs: [Run]) -> List<Run> {
  claim have_same_ink(result, runs)

  closed = move_spaces_before(runs, closing_marks)

  // An opening mark is a closing one, read backward.
  restored = mirrored(move_spaces_before(mirrored(closed), opening_marks))
  prove every at in 0..runs.size { restored[at].has_ink_of(closed[at]) }

  restored
}

fn move_spaces_before(runs: [Run], marks: Str) -> List<Run> {
  claim have_same_ink(result, runs)

  var moved = copy runs

  // Whether all that can come between here and a mark is whole words, each with its space in front.
  var reaches_mark = false
  for at, run in reverse runs {
    match run {
      // A space that has just moved into the next bracket is no longer in the way.
      :plain(text) => if moved[at] != :plain("") {
        reaches_mark = starts_with_marks(text, marks, is_last: at == runs.size - 1)
      }
      :group(group) => if reaches_mark {
        // A bracket that's never dropped leaves the space, which the one before it may need.
        if group.may_be_dropped()
            and at > 0
            and runs[at - 1] is :plain(before)
            and before.trim_end() != before {
          proof trimming_keeps_ink(before)
          moved[at - 1] = :plain(copy before.trim_end())
          moved[at] = :group(Group { ..group, options: group.options.map(with_space_in_front) })
        } else {
          reaches_mark = group.options.all(option => option.is_empty() or option.starts_with(" "))
        }
      }
    }
  }

  moved
}

// Whether the text starts with marks that end a word, unlike the one in ".5" or "'s".
fn starts_with_marks(text: Str, marks: Str, is_last: Bool) -> Bool {
  (found, rest) = unicode.split_prefix_where(text, letter => marks.char_list().has(letter))
  not found.is_empty() and if rest.is_empty() { is_last } else { rest.trim_start() != rest }
}

fn Group.may_be_dropped(self) -> Bool { @options.any(is_drop) }

fn is_drop(option: Text) -> Bool { option.trim().is_empty() }

fn with_space_in_front(option: Text) -> Text {
  claim ink_of(result) == ink_of(option)

  proof utf8_chars_trimmed(option, code => is_ink(code))
  if is_drop(option) { "" } else { " {option}" }
}

fn mirrored(runs: [Run]) -> List<Run> {
  claim result.size == runs.size
  claim every at, run in result { run.mirrors(runs[runs.size - 1 - at]) }

  runs.reversed().map(run => match run {
    :plain(text) => Run.plain(backward(text))
    :group(group) =>
      Run.group(Group { ..group, options: group.options.map(option => backward(option)) })
  })
}

fn backward(text: Str) -> Text {
  claim ink_of(result) == ink_of(text).reversed()

  var reversed = ""
  letters = text.char_list().reversed()
  for letter in letters {
    proof utf8_push(reversed, Int(letter))
    reversed.push_char(letter)
  }

  prove utf8_chars(reversed) == utf8_chars(text).reversed()
  proof reversing_keeps_ink(utf8_chars(text))
  reversed
}
