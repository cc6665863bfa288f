// Why cutting a spelling's text gives back its parts.
part of spelling

proof fn cuts_between(before: [u8], mark: u8, after: [u8]) {
  require not before.has(mark)

  claim (before + [mark] + after).cut(mark) == (before, some(after))

  prove (before + [mark] + after)[before.size] == mark
  prove (before + [mark] + after).find(mark) == before.size
}

pub proof fn finds_parts(spelled: Spelling) {
  require spelled.is_valid()

  spec signed = spelled.sign + spelled.unsigned()
  claim spelled.text().cut('e').0 == signed and spelled.text().cut('e').1 == spelled.exponent
  claim signed.starts_with("-") == (spelled.sign == "-")
  claim signed.starts_with("+") == (spelled.sign == "+")
  claim spelled.unsigned().cut('.').0 == spelled.whole
  claim (spelled.unsigned().cut('.').1 else "") == spelled.fraction

  prove every c in spelled.unsigned() { c == '.' or '0' <= c <= '9' }
  prove not signed.has('e')
  prove spelled.unsigned().size > 0
    and spelled.unsigned()[0] != '-'
    and spelled.unsigned()[0] != '+'
  if spelled.exponent is some(exponent) { cuts_between(signed, 'e', exponent) }
  if spelled.has_point { cuts_between(spelled.whole, '.', spelled.fraction) }
}
