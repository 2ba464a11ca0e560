const hens: List<Text> = ["Mabel", "Zoë", "Old Meg"]

test "a name is found whatever its case and its spaces" {
  (typed, name) = each(
    ("mABEL", "Mabel"),
    (" mabel \t ii\u{a0}", "Mabel II"),
    ("ZOE\u{308}", "Zoë"),
    ("old   meg", "Old Meg"),
    ("hannibal", "Hannibal"),
  )

  expect write(Story.new(1, hens), [typed]).lines()[..2].map(line => line.trim())
    == ["THE LIFE OF", name]
}

// Griselda is a Keeper's name.
test "nothing less than a bird's whole name is found" {
  name = each("", " ", "Mab", "Meg", "OldMeg", "Zoe", "Mabel I", "Mabel XX", "Griselda")
  expect write(Story.new(1, hens), ["Mabel", name]) fails UnknownBirds { names: [_] }
}

test "lives come in the order asked, two blank lines apart" {
  (mabel, peg) = (write(Story.new(1, hens), ["Mabel"]), write(Story.new(1, hens), ["Peg"]))
  expect write(Story.new(1, hens), ["Peg", "Mabel", "peg"]) == "{peg}\n\n{mabel}\n\n{peg}"
}

const six_hens: List<Text> = ["Mabel", "Dot", "Gusty", "Boudicca", "Mildew", "Blanche"]

test "the lives of two first hens, one with chicks after her death" {
  expect write(Story.new(1, six_hens), ["Blanche", "Mabel"]) == """
                                  THE LIFE OF
                                    Blanche

    Blanche was there in the beginning.

    She laid twenty-five eggs of snow: twenty-two cracked for ceremony, one
    spent on a child and two hatched.

    She died in 70, under Matilda. From her came Blanche II posthumously in
    83 and Vera posthumously in 87. Her strain lives on in Queenie II,
    Marjorie II, Phyllis II and Clovis II. I note the speckles, and say no
    more.


                                  THE LIFE OF
                                     Mabel

    Mabel was there in the beginning.

    She laid forty-six eggs of drizzle: forty-one cracked for the fields,
    one cracked for ceremony and four hatched.

    She died in 82, under Matilda. From her came Clovis in 4, Mabel II in 6,
    Thomasina in 56 and Rhoda in 60. No living bird traces a strain to her.
    I have her portrait.

    """
}

test "the life of a hen who had the same strain from both parents" {
  expect write(Story.new(1, six_hens), [" boudicca   iv "]) == """
                                  THE LIFE OF
                                  Boudicca IV

    Boudicca IV was hatched in 154, under Wystan, from an egg laid in 153.
    Her snow came from her mother, Boudicca III, who had it from Keith, who
    had it from Nigel, who had it from Blanche III, who had it from Blanche
    II, who had it from Blanche. Her snow came from her father, Norman, who
    had it from Blanche III, who had it from Blanche II, who had it from
    Blanche.

    She laid sixteen eggs of snow: sixteen cracked for ceremony.

    She died in 192, under Isolde. I note the speckles, and say no more.

    """
}

test "the lives of a hen who brought down a Keeper, and of the first cock" {
  expect write(Story.new(1, six_hens), ["Peg", "Hannibal"]) == """
                                  THE LIFE OF
                                      Peg

    Peg was hatched in 130, under Ranulf, from an egg laid in 128. Her sun
    came from her mother, Mildew II, who had it from Rodney, who had it from
    Berengaria, who had it from Dot. Her snow came from her father, Norman,
    who had it from Blanche III, who had it from Blanche II, who had it from
    Blanche.

    She laid thirty-two eggs of sunshine: twenty-seven cracked for the
    fields and five hatched. She is blamed for the famine of 166. She
    brought down Wystan.

    She died in 181, under Baldwin. From her came Lettice in 160, Bunty in
    163, Gertrude in 164, Edna in 179 and Clothilde in 180. Her strain lives
    on in Zenobia II, Philippa II and Lettice II. I note the speckles, and
    say no more.


                                  THE LIFE OF
                                    Hannibal

    Hannibal was there in the beginning.

    He fathered 139 eggs: eighty-one cracked for the fields, forty-one
    cracked for ceremony, one spent on a child, four burst unaided and
    twelve hatched.

    He died in 80, under Matilda. From him came Alaric in 2, Dot II in 3,
    Canute in 9, Dumpling in 10, Rhoda in 60, Dorcas in 64, Jemima in 65,
    Rodney in 80, Xerxes posthumously in 81, Blanche II posthumously in 83,
    Vera posthumously in 87 and Ethelred posthumously in 88. His strain
    lives on in Hilda II, Zenobia II, Winifred II, Marjorie II, Pudding II,
    Clovis II and Lettice II. He took the credit.

    """
}

test "the life of a hen who founded a breed, broke its promise and caused three famines" {
  expect write(Story.new(195), ["Rhoda"]) == """
                                  THE LIFE OF
                                     Rhoda

    Rhoda was hatched in 121, under Griselda, from an egg laid in 121. Her
    drizzle came from her mother, Gertrude, who had it from Queenie, who had
    it from Olive. Her sun came from her father, Clive, who had it from
    Boadicea, who had it from Nesta, who had it from Beryl, who had it from
    Edna II, who had it from Edna.

    She laid thirty-eight eggs of rainbow: thirty-eight cracked for the
    fields. Her breed is the Covenant Bantam, and she founded it. Her egg
    broke its promise in 122. She is blamed for the famines of 122, 130 and
    153. She brought down Griselda and Bertha.

    She died in 171, under Ermengarde. One could have wished for drizzle.

    """
}

test "the lives of living birds, and of those with one egg or none" {
  expect write(Story.new(3), ["Philippa II", "Zenobia", "Norman II"]) == """
                                  THE LIFE OF
                                  Philippa II

    Philippa II was hatched in 299, under Edith, from an egg laid in 297.
    Her drizzle came from her mother, Berengaria II, who had it from
    Thomasina, who had it from Bertram, who had it from Lothar, who had it
    from Keith. Her thunder came from her father, Keith II, who had it from
    Marjorie II, who had it from Hannibal, who had it from Mavis, who had it
    from Queenie, who had it from Beryl II, who had it from Beryl.

    She has laid one egg of cloudburst: one still waiting. Her breed is the
    Sudden Duchess.

    She is living still. One could have wished for drizzle.


                                  THE LIFE OF
                                    Zenobia

    Zenobia was hatched in 36, under Wystan, from an egg laid in 32. Her
    drizzle came from her mother, Rhoda II, who had it from Keith. Her
    drizzle came from her father, Nigel, who had it from Keith.

    She laid no eggs.

    She died in 61, under Wystan. I have her portrait.


                                  THE LIFE OF
                                   Norman II

    Norman II was hatched in 300, under Edith, from an egg laid in 289. His
    gale came from his mother, Winifred II, who had it from Tarquin, who had
    it from Clothilde II, who had it from Ida, who had it from Lothar, who
    had it from Vera II, who had it from Vera. His thunder came from his
    father, Keith II, who had it from Marjorie II, who had it from Hannibal,
    who had it from Mavis, who had it from Queenie, who had it from Beryl
    II, who had it from Beryl.

    He has fathered no eggs.

    He is living still. He took the credit.

    """
}

test "lives with a Keeper's stand-in, and a promise that was broken after the hen's death" {
  expect write(Story.new(18, ["Mildred"]), ["Mildred", "Agnes"]) == """
                                  THE LIFE OF
                                    Mildred

    Mildred was there in the beginning.

    She laid fifty-two eggs of drizzle: forty cracked for the fields, two
    cracked for ceremony and ten hatched.

    She died in 87, under Cecily. From her came Mildred II in 6, Rodney in
    10, Queenie in 11, Doris in 58, Marjorie in 59, Muriel in 66, Zenobia in
    81, Nesta in 82, Enid in 84 and Olive in 86. Her strain lives on in
    Gladys II, Gertrude II, Ida II and Lettice II. I have her portrait.


                                  THE LIFE OF
                                     Agnes

    Agnes was hatched in 118, under Cecily, from an egg laid in 35. Her
    thunder came from her mother, Ursula. Her gale came from her father,
    Norman.

    She laid twenty-two eggs of hail: seven cracked for ceremony, eight lost
    with the shelf and seven hatched. Her breed is the Glazier's Delight.
    Her egg broke its promise in 174.

    She died in 161, under Giles. From her came Clive in 131, Lettice in
    132, Dumpling in 136, Dorcas in 143, Lothar in 145, Clothilde in 150 and
    Vera posthumously in 162. Her strain lives on in Rodney II, Dumpling II,
    Keith II, Clovis II, Freda II, Bunty II, Tarquin II and Vera II. One
    could have wished for drizzle.

    """
}

test "an heiress is found though her numeral takes her past the limits on given names" {
  name = "Her Most Serene Highness Wilhelmina Featherstonehaugh-Smythe"
  expect write(Story.new(3, [name]), ["{name} II"]) == """
                                  THE LIFE OF
        Her Most Serene Highness Wilhelmina Featherstonehaugh-Smythe II

    Her Most Serene Highness Wilhelmina Featherstonehaugh-Smythe II was
    hatched in 6, under Osric, from an egg laid in 6. Her drizzle came from
    her mother, Her Most Serene Highness Wilhelmina
    Featherstonehaugh-Smythe. Her drizzle came from her father, Keith.

    She laid seven eggs of drizzle: six cracked for the fields and one
    cracked for ceremony.

    She died in 45, under Wystan. I have her portrait.

    """
}

test "a Keeper takes the last stand-in when the hens and the child have all the others" {
  given: List<Text> = ["Mildred", "Cecily", "Alys", "Ellen", "Margery", "Rohese"]
  expect write(Story.new(18, given, "Sabeth"), ["Mildred"]) == """
                                  THE LIFE OF
                                    Mildred

    Mildred was there in the beginning.

    She laid fifty-two eggs of drizzle: forty cracked for the fields, two
    cracked for ceremony and ten hatched.

    She died in 87, under Petronel. From her came Mildred II in 6, Rodney in
    10, Queenie in 11, Doris in 58, Marjorie in 59, Muriel in 66, Zenobia in
    81, Nesta in 82, Enid in 84 and Olive in 86. Her strain lives on in
    Gladys II, Gertrude II, Ida II and Lettice II. I have her portrait.

    """
}

test "a bird keeps a name that a first hen has only with a numeral" {
  expect write(Story.new(1, ["Peg II"]), ["Peg III", "Peg"]) == """
                                  THE LIFE OF
                                    Peg III

    Peg III was hatched in 6, under Griselda, from an egg laid in 6. Her
    drizzle came from her mother, Peg II. Her drizzle came from her father,
    Clovis, who had it from Peg II.

    She laid eight eggs of drizzle: eight cracked for the fields.

    She died in 55, under Edith. I have her portrait.


                                  THE LIFE OF
                                      Peg

    Peg was hatched in 130, under Ranulf, from an egg laid in 128. Her sun
    came from her mother, Beryl II, who had it from Rodney, who had it from
    Berengaria, who had it from Tabitha. Her snow came from her father,
    Norman, who had it from Agnes III, who had it from Agnes II, who had it
    from Agnes.

    She laid thirty-two eggs of sunshine: twenty-seven cracked for the
    fields and five hatched. She is blamed for the famine of 166. She
    brought down Wystan.

    She died in 181, under Baldwin. From her came Lettice in 160, Bunty in
    163, Gertrude in 164, Edna in 179 and Clothilde in 180. Her strain lives
    on in Zenobia II, Philippa II and Lettice II. I note the speckles, and
    say no more.

    """
}

test "a Keeper keeps the child's name in a valley that has no child" {
  expect write(Story.new(501, [], "Giles"), ["Doris"]) == """
                                  THE LIFE OF
                                     Doris

    Doris was there in the beginning.

    She laid forty-eight eggs of drizzle: forty-one cracked for the fields,
    two cracked for ceremony and five hatched. She is blamed for the famine
    of 7.

    She died in 79, under Giles. From her came Doris II in 3, Horace in 54,
    Myrtle in 56, Thomasina in 59 and Bunty posthumously in 80. Her strain
    lives on in Xerxes, Hester II, Dorcas II, Eudoxia II, Gladys II, Zenobia
    II, Gertrude II and Tabitha II. I have her portrait.

    """
}
