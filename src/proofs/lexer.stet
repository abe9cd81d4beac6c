// Shows that reading in portions doesn't change what's inside a string or a comment.

part of lexer

// All that a state says about strings and comments. A closed string is like a blank, since a
// doubled quote may as well begin another.
pub spec fn context_of(state: State) -> State {
  if state is :slash | :in_string | :in_comment | :comment_star { state } else { :blank }
}

pub proof fn read_on(start: State, first: [u8], second: [u8]) {
  decreases second.size

  claim state_after(start, first + second) == state_after(state_after(start, first), second)

  if second.size > 0 { read_on(start, first, second[..second.size - 1]) }
}

proof fn same_context(first: State, second: State, text: [u8]) {
  require context_of(first) == context_of(second)
  decreases text.size

  claim context_of(state_after(first, text)) == context_of(state_after(second, text))

  if text.size > 0 { same_context(first, second, text[..text.size - 1]) }
}

pub proof fn both_end_outside(first: [u8], second: [u8]) {
  require ends_outside(first), ends_outside(second)

  claim ends_outside(first + second)

  read_on(:blank, first, second)
  same_context(state_after(:blank, first), :blank, second)
}

proof fn table_has_step(state: State, byte: u8) {
  claim steps[byte][Int(state)] == step(state, byte)

  prove has_every_step
}

// If the text ends in a word, reading that again from its start gives the same state.
spec fn holds_word(state: State, text: [u8], tokens: [Token]) -> Bool {
  not state.is_word
    or (tokens.last() is some(last)
      and last.end <= text.size
      and (state is not :slash or last.end == text.size - 1)
      and state_after(:blank, text[last.end..]) == state)
}
