// Why cutting a spelling's text gives back its parts.
part of spelling

pub proof fn finds_parts(spelled: Spelling) {
  require spelled.is_valid()

  spec signed = spelled.sign + spelled.unsigned()
  claim spelled.text().cut('e').0 == signed and spelled.text().cut('e').1 == spelled.exponent
  claim signed.starts_with("-") == (spelled.sign == "-")
  claim signed.starts_with("+") == (spelled.sign == "+")
  claim spelled.unsigned().cut('.').0 == spelled.whole
  claim (spelled.unsigned().cut('.').1 else "") == spelled.fraction
}
