// Deals the name's strokes between the drummers, and sets them among the praise.
//
// A part is a run of rounds, all of one size. Each has the drummer's strokes of the name, a breath,
// the next praise phrase, and rests to fill it out.
part proofs/weave

import ./birth { Drummer, Mark, Repeat }

pub const breath = 2  // Pulses of rest on each side of the praise.

// The name is spoken at half the speed of the praise, so a rest goes between each two marks.
pub fn spoken(name: [Mark]) -> List<Mark> {
  require name.size > 0
  claim result.size == 2 * name.size - 1
  claim every at, mark in name { result[2 * at] == mark }
  claim every at in 1..name.size { result[2 * at - 1] is none }

  List.filled_by(2 * name.size - 1, at => if at % 2 == 0 { name[at / 2] } else { none })
}

// The name's marks, with who strikes each. Nobody is given a rest.
pub data Deal { name: List<Mark>, players: List<Drummer?> } where name.size == players.size

// Gives the name's first stroke to the first of `players`, its second to the second, and so on.
pub fn deal(take name: List<Mark>, players: [Drummer]) -> Deal {
  proved require every at, mark in name {
    if mark is not none { strokes_before(name, at) < players.size }
  }

  claim result.name == old name
  claim every at, player in result.players { player == player_at(result.name, players, at) }

  var by_pulse = List<Drummer?>(), dealt = 0
  for at, mark in name {
    invariant by_pulse.size == at and dealt == strokes_before(name, at)

    if mark is none {
      by_pulse.push(none)
    } else {
      by_pulse.push(players[dealt])
      dealt += 1
    }
  }

  Deal { name, players: by_pulse }
}

pub spec fn player_at(name: [Mark], players: [Drummer], at: Int) -> Drummer? {
  if name[at] is none { none } else { players[strokes_before(name, at)] }
}

pub spec fn strokes_before(marks: [Mark], at: Int) -> Int {
  marks[..at].count(mark => mark is not none)
}

// How many rounds it takes to play a line once through.
pub spec fn turns(line: [Repeat]) -> Int {
  claim result >= line.size

  line.sum(repeat => Int(repeat.times))
}

// The phrase that has this turn, when a line is written out with all its repeats.
pub spec fn phrase_at(line: [Repeat], turn: Int) -> [Mark] {
  if line.size == 0 { return [] }
  if turn < line[0].times {
    line[0].phrase.marks
  } else {
    phrase_at(line[1..], turn - line[0].times)
  }
}

// Returns the praise for each round. A line that runs out starts again.
pub fn praise_by_round(line: [Repeat], rounds: Size) -> List<List<Mark>> {
  require line.size > 0
  claim result.size == rounds
  claim every round, marks in result { marks == phrase_at(line, round % turns(line)) }

  var praise = List<List<Mark>>()
  spec var passes = 0
  loop {
    // The line has been played right through this many times.
    invariant passes >= 0 and praise.size == passes * turns(line)

    for index, repeat in line {
      invariant praise.size == passes * turns(line) + turns(line[..index])

      for played in 0..repeat.times {
        if praise.size == rounds { return praise }
        proof has_turn(line, index, played)
        praise.push(repeat.phrase.marks)
      }
    }

    spec passes += 1
  }
}

// Returns all that a drummer plays, with a mark for each pulse.
pub fn part(drummer: Drummer, dealt: Deal, praise: [List<Mark>], round_size: Size) -> List<Mark> {
  require round_size > 0
  claim result.size == praise.size * round_size

  own = List.filled_by(dealt.name.size, at => {
    if dealt.players[at] == drummer { dealt.name[at] } else { none }
  })

  List.filled_by(praise.size * round_size, pulse => {
    mark_in_round(own, praise[pulse / round_size], pulse % round_size)
  })
}

// `own` is the name, with a rest for each stroke that the other drummer plays.
fn mark_in_round(own: [Mark], praise: [Mark], at: Size) -> Mark {
  if at < own.size { return own[at] }

  in_praise = at - own.size - breath
  if 0 <= in_praise < praise.size { praise[in_praise] } else { none }
}
