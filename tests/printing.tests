// Puts any text in each place where a message quotes a label or a part of a scheme.

import labelcheck { BadScheme, Fault, Finding, Probe, Run }

test "a message is safe to print, whatever it quotes" (drawn: Text) {
  text = drawn + each("", "\r", "\n", "\u{1b}[8m", "\u{202e}")
  message = each(
    "{Finding { run: Run { first: 0, last: 0, label: text }, faults: [] }}",
    "{Fault.unreadable(:unknown_word(text))}",
    "{Fault.wrong_form(text)}",
    "{Fault.backward_step(Probe { input: 0, label: text })}",
    "{BadScheme.shared_word(text)}",
    "{BadScheme.unclear_word(text)}",
    "{BadScheme.repeated_phrase(text)}",
    "{BadScheme.unknown_clock_unit(text)}",
    "{BadScheme.has_digit(text)}",
    "{BadScheme.repeated_texts(text)}",
  )

  expect not message.chars.any(char => char.is_unsafe_to_print())
  needs_escapes = text.chars.any(char => char.is_unsafe_to_print() or char == '\\')
  expect needs_escapes or message.contains("\"{text}\"")
}
