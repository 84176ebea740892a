import ./birth { Stroke, spell }
import ./composer { compose, keeps_secret }
import ./drift { Drift }
import ./notation
import ./samples { AnyBirth, composed, with_share }

fn letters(marks: [Mark]) -> Text { spell(marks).replace(" ", "").replace(".", "") }

fn with_name(name: Str, praise: Str = "//.\\\\") -> Score {
  composed("name Ni = {name}\npraise p = {praise}\nindigo p\nochre p")
}

test "the drummers take turns with the name, and then play their praise" {
  rains = samples.rains()
  expect spell(rains.indigo[..25]) == `H . . . / . . . . . L . . . . H H . H H L . . . .`
  expect spell(rains.ochre[..25]) == `. . L . . . . . \ . . . H . . L L . / L . L L . .`
  expect (rains.round_size, rains.rounds()) == (25, 24)
}

test "a share says who plays each stroke, and its rests take no turn" {
  rains = samples.rains_with_share("ochre indigo indigo ochre indigo ochre")
  expect spell(rains.indigo[..25]) == `. . L . / . . . . . L . . . . H H . H H L . . . .`
  expect spell(rains.ochre[..25]) == `H . . . . . . . \ . . . H . . L L . / L . L L . .`
}

test "the nearer drummer waits for the other's sound to catch up" {
  rains = samples.rains()  // The bend is 281.25 m from indigo, and 168.75 m from ochre.
  expect (rains.played_ms(:indigo, 0), rains.played_ms(:ochre, 0)) == (0, 827 - 496)
  expect rains.played_ms(:ochre, 10) == 331 + 1500
}

test "neither drummer plays the whole name" (any_birth: AnyBirth) {
  score = any_birth.composed() else return
  for drummer in Drummer.all {
    expect not letters(score.part(drummer)).contains(letters(score.birth.name.marks))
  }
}

test "a share changes nothing but who plays the name" (any_birth: AnyBirth) {
  chosen = any_birth.composed() else return
  dealt = samples.dealt(Birth { ..chosen.birth, share: none }, 0)
  expect (chosen.round_size, chosen.rounds()) == (dealt.round_size, dealt.rounds())
  expect Drift(chosen).length_ms == Drift(dealt).length_ms
  for drummer in Drummer.all {
    expect chosen.played_ms(drummer, 0) == dealt.played_ms(drummer, 0)
    for pulse, mark in chosen.part(drummer) {
      if pulse % chosen.round_size >= chosen.name.size { expect mark == dealt.part(drummer)[pulse] }
    }
  }
}

test "each drummer plays all of their praise, in order, all night" (any_birth: AnyBirth) {
  score = any_birth.composed() else return
  for drummer in Drummer.all {
    line = score.birth.line(drummer)
    phrases = line.flat_map(repeat => List.filled(repeat.times, spell(repeat.phrase.marks)))
    expect score.rounds() >= phrases.size
    for round in 0..score.rounds() {
      marks = score.part(drummer)[round * score.round_size..(round + 1) * score.round_size]
      wanted = ". . {phrases[round % phrases.size]} . ."
      played = spell(marks[score.name.size..])
      expect played.starts_with(wanted)
      expect played[wanted.size..].replace(" .", "") == ""
    }
  }
}

test "a long line of praise lengthens the night" {
  expect composed("name Ni = HL/H\npraise p = LL\nindigo p\nochre p x30 p").rounds() == 31
}

// If they took turns, this name would lock again wherever one drum slipped past the other.
test "the drummers don't take turns with a name of one repeated stroke" {
  own = with_name("HHHH").indigo[..7].list()
  expect letters(own) == "HH" and spell(own) is not "H . . . H . ." | ". . H . . . H"
}

// Builds the parts for a birth's share by hand, and judges them.
fn can_hide(written: Birth) -> Bool {
  name = weave.spoken(written.name.marks)
  dealt = weave.deal(name, written.share else panic("expected a share"))
  praise = weave.praise_by_round(written.indigo, 24)
  indigo = weave.part(:indigo, dealt, praise, 15)
  ochre = weave.part(:ochre, dealt, praise, 15)
  keeps_secret(Score { birth: written, name, round_size: 15, indigo, ochre })
}

test "a name of four strokes is refused only if no even deal hides it" {
  name = List.filled_by(4, _ => each(Stroke.all).symbol).join("")
  written = notation.parse("name Ni = {name}\npraise p = HH.L\nindigo p\nochre p")
  is_composed = (compose(written).score.round_size == 15) catch _ { false }
  even_deals = samples.every_share(4).filter(share => share.count("indigo") == 2)
  expect is_composed == even_deals.any(deal => can_hide(with_share(written, deal)))
}

test "a share of four strokes is refused only if that deal doesn't hide them" {
  name = List.filled_by(4, _ => each(Stroke.all).symbol).join("")
  written = notation.parse("name Ni = {name}\npraise p = HH.L\nindigo p\nochre p")
  for share in samples.every_share(4) {
    shared = with_share(written, share)
    is_composed = (compose(shared).score.round_size == 15) catch _ { false }
    expect is_composed == can_hide(shared)
  }
}
