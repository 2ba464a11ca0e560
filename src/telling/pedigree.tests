test "every strain of every bird is traced, parent by parent, to a purebred founder" (seed: Int) {
  book = History.new(seed).book
  for id: BirdId, bird in book.birds {
    for strain in [bird.traits.from_dam, bird.traits.from_sire] {
      line = descent(book, id, strain)
      founder = book.birds[line[line.size - 1]]
      expect line[0] == id and founder.born == 0
      expect founder.traits.from_dam == strain and founder.traits.from_sire == strain
      if strain == :snow { expect founder.lays(:snow) }
      for at in 1..line.size {
        egg = book.eggs[book.birds[line[at - 1]].egg else panic("only the last is a founder")]
        expect line[at] == egg.dam or line[at] == egg.sire
      }
    }
  }
}
