// Why playing through a line's repeats in order gives each turn its phrase.
part of weave

proof fn has_turn(line: [Repeat], index: Int, played: Int) {
  require 0 <= index < line.size and 0 <= played < line[index].times
  claim turns(line[..index]) + played < turns(line)
  claim phrase_at(line, turns(line[..index]) + played) == line[index].phrase.marks

  if index > 0 { has_turn(line[1..], index - 1, played) }
}
