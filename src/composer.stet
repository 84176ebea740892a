// Tries deals of the name until one keeps the rules, and refuses the birth if none does.
import ./birth { Birth }
import ./drift { Drift }
import ./score
import ./secret

const deals_to_try = 200

pub type Refusal = name_in_praise(Text) | cannot_hide | too_long

pub fn compose(birth: Birth) -> Drift {
  claim if succeeds { result.score.birth == birth and result.score.keeps_secret() }

  for repeat in birth.indigo + birth.ochre {
    if secret.has_whole_name(repeat.phrase.marks, birth.name.marks) {
      fail Refusal.name_in_praise(repeat.phrase.label)
    }
  }

  if score.is_too_long(birth) { fail Refusal.too_long }

  for attempt in 0..deals_to_try {
    parts = score.arrange(birth, attempt)
    if parts.keeps_secret() { return Drift(parts) }
  }

  fail Refusal.cannot_hide
}
