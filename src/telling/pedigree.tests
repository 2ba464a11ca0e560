test "every strain of every bird is traced to a founder who was purebred in it" (seed: Int) {
  book = History.new(seed).book
  for id: BirdId, bird in book.birds {
    for strain in [bird.traits.from_dam, bird.traits.from_sire] {
      line = descent(book, id, strain)
      founder = book.birds[line[line.size - 1]]
      expect line[0] == id and founder.born == 0
      expect founder.traits.from_dam == strain and founder.traits.from_sire == strain
    }
  }
}
