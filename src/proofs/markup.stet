// Why reading a headline changes nothing but its spaces.
part of markup

spec fn Run.marks(self) -> List<Mark> {
  match self {
    :plain(text) => text_marks(text)
    :group(group) => open_marks(group) + [Mark.closing]
  }
}

spec fn run_marks(runs: [Run]) -> List<Mark> { runs.flat_map(run => run.marks()) }

// The marks of a bracket that isn't closed yet.
spec fn open_marks(open: Group?) -> List<Mark> {
  group = open else return []
  [Mark.opening(group.tie)] + option_marks(group.options)
}

spec fn Run.has_ink_of(self, other: Run) -> Bool {
  match (self, other) {
    (:plain(text), :plain(other_text)) => ink_of(text) == ink_of(other_text)
    (:group(group), :group(other_group)) => group.tie == other_group.tie
      and group.options.size == other_group.options.size
      and every rank, option in group.options {
        ink_of(option) == ink_of(other_group.options[rank])
      }
    else => false
  }
}

spec fn have_same_ink(runs: [Run], others: [Run]) -> Bool {
  runs.size == others.size and every at, run in runs { run.has_ink_of(others[at]) }
}

spec fn Run.mirrors(self, other: Run) -> Bool {
  match (self, other) {
    (:plain(text), :plain(other_text)) => ink_of(text) == ink_of(other_text).reversed()
    (:group(group), :group(other_group)) => group.tie == other_group.tie
      and group.options.size == other_group.options.size
      and every rank, option in group.options {
        ink_of(option) == ink_of(other_group.options[rank]).reversed()
      }
    else => false
  }
}

proof fn reversing_keeps_ink(codes: [Int]) {
  decreases codes.size
  claim codes.reversed().filter(code => is_ink(code))
    == codes.filter(code => is_ink(code)).reversed()

  last = codes.last() else return
  earlier = codes[..codes.size - 1]
  reversing_keeps_ink(earlier)
  reversed_join(earlier, [last])
}

proof fn trimming_keeps_ink(text: Text) {
  claim ink_of(text.trim_end()) == ink_of(text)

  utf8_chars_trimmed(text, code => is_ink(code))
  utf8_chars_trimmed(text.trim_end(), code => is_ink(code))
  prove text.trim_end().trim() == text.trim()
}

proof fn same_ink_has_same_marks(runs: [Run], others: [Run]) {
  require have_same_ink(runs, others)
  claim run_marks(runs) == run_marks(others)

  prove every at, run in runs { run.marks() == others[at].marks() }
}
