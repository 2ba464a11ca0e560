# Notes

## Rules that must always hold
1. Every storm comes from an egg that a hen laid, and is the weather that she lays.
2. No egg is used twice, and none goes missing.
3. A chick's traits come from its own mother and father.
4. Harvests follow from the weather released, famines from harvests, and overthrows from famines.
5. Each new breed gets one boxed notice, and only a real storm disproves it.
6. The same seed gives the same history, whatever the hens and the child are called.
7. The chronicle covers three centuries, and is short enough to read aloud: at most 2,000 words, with
   any names that are accepted. Should its uncut parts alone ever pass that, they're told whole.
8. Every date, name, number, kinship and cause in the chronicle agrees with the record. A house is
   said to hoard only weather that it had.
9. A life agrees with the record, the chronicle and every other life, in each name, date, pedigree
   and blame. Every egg is counted in exactly one hen's life and one cock's, under its true fate, so
   the lives add up to the reckoning.
10. No bird shares a name with a Keeper, a child or a house, and no Keeper or house with the child.
    She has the same name wherever she's named, and if one was accepted from `--child`, it's that one.
11. Once the last snow egg is cracked, no later entry tells of another until a hen has laid one.
    Whenever the reckoning differs from the last word on the snow, it gives the true year of the change.

## Other rules

### The valley
- An egg may wait on the shelf for any number of years, and leaves it only by being cracked or
  hatched. One that falls with the shelf, or goes off by itself, counts as cracked.
- An egg holds its mother's weather. The hen inside it may lay something else, or be a cockerel.
- Two different strains make a new breed, of which there are ten. Snow is the exception: it hides
  behind any other strain, and shows only as speckles.
- A few of a hen's eggs show her habit. Weather that's late, strays or comes indoors misses the fields.
- The last cock, and the last hen to lay good rain or warmth, don't die until they're replaced.
- A Keeper never cracks more rough weather for the fields than the barley can stand unharmed, and so
  may starve with rough rain on the shelf.
- A Keeper falls at the second famine after the reign's first ten years, or at once if rough weather
  wrecks the granary.

### The chronicle
- Every reign and new breed is told, and so are the first loss of the snow to a child and its first
  return. Other events are a selection, and are dropped if they'd take the text past 2,000 words.
  Names count as words, so a name of many words can crowd them out. The reckoning at the end counts
  the eggs that are still waiting.
- "Keeps well" is broken only by an egg that goes off by itself. A promise that's broken only in a
  falling hoard is neither disproved nor said to have held.
- A want of rain or warmth is blamed first on an egg that missed the fields, then on one that was
  hatched instead, if none like it was left on the shelf. "All depended" on the former only if it
  alone would have prevented the famine. When flood and rough weather come together, the flood is
  blamed only if it would have ruined the barley by itself and the rough weather wouldn't.
- Where a stray storm went is told once. If it's then blamed for a famine, that entry says only that
  it came too late, left the valley or stayed indoors.
- The remark on a cautious house names the first of thunder, gale and hail of which an egg was on the
  shelf at any time under any of its Keepers, however briefly. If there was none, it's left out.
- The snow's story has a loss, a return and a last word.
  - A loss is told before its year's anecdotes and calamities. But if any of those that are printed
    tells of a snow egg other than the child's, the loss comes straight after the last that does.
  - The return is the first snow after the loss, even if that's late, strays or comes indoors. It
    isn't a new breed, and has no notice.
  - The last word is the last printed entry on either. If that's a loss, and a living hen lays snow or
    some is on the shelf, the reckoning says "Snow came back into the flock in YEAR", when the first
    snow-laying hen after that loss was hatched. If it's a return, or there's none, and there's no
    snow, it says "The last snow fell in YEAR", counting snow of any kind. Either sentence comes
    straight after the count of famines.

### Names
- A given name can't be blank or hold control characters. No two hens' can match apart from case.
- Two names clash if, apart from case, they match whole or match without their numerals. So MEI LI
  clashes with Mei and with Mei Li, but not with Mei Li II. A numeral is a word after the first that's
  in figures, or is Roman and all in one case, so Liv, Li and Vi aren't numerals. Names are compared
  before any regnal number is added, so a child called Mabel Vi may live beside the heiress Mabel VI,
  though not beside a first hen who was given that name.
- A given name is always kept, and the seed's names give way to it. Whoever gives way takes the first
  free stand-in, in the chronicle and in lives, and keeps any regnal number. Nobody else is renamed.
  - A Keeper, a house or the child gives way to a name that clashes with theirs. Their first stand-ins
    are Cecily or Hugh, Arkle and Nan. A Keeper is also known as "Mildred Snell" and "Mildred the
    Tender", and gives way to those too.
  - A bird gives way to a child's name that clashes with its own, but to a hen's only if they match
    whole. So there may be a Peg as well as a first hen called Peg II.
  - In a valley with no child, nobody gives way to her name, and it may even be a stand-in.
- A first hen's name passes from eldest daughter to eldest daughter, with a regnal number. If it has
  two words or more and ends in a Roman numeral from I to XX, in capitals, they count on from there.
  They skip any name that a bird already has.
- No two houses share a name. After the thirteenth, the surnames come round again with "Fitz".

### A life
- The limits on given names don't apply to `--life`. A bird who's asked for twice is told twice, and
  lives have no limit on their words. "No bird" is said of each name that's unknown.
- A life has three paragraphs: birth, works and posterity. Sentences that don't apply are left out.
- Each of a bird's two strains is traced to a founder, through the parents who passed it on. Where an
  ancestor had it from both, the line follows the elder, or the mother if both are founders.
- An egg is cracked for the fields, cracked for ceremony, spent on a child, lost with the shelf, burst
  unaided, hatched or still waiting. A life counts them in that order, and omits a fate that has none.
- Only a hen has a breed, and only a new breed is named, by its notice's title. Its first hen founded
  it. Its promise was broken by the hen whose egg made the one storm that disproves the notice.
- A hen is blamed for each famine whose account would name her, because her egg missed the fields or
  had her temper, and brought down the Keepers who were overthrown in those. No hen is blamed in a
  year when the shelf fell.
- A broken promise, a famine and an overthrow count whether or not the chronicle tells them.
- Every chick is listed, in order of hatching. It's posthumous if it hatched in a later year than
  that parent's death.
- The strain of a bird with chicks lives on in the living birds whose own lives trace a strain to or
  through it. They're listed once each, in order of hatching, and a bird isn't its own heir.
- The verdict is the first that fits, of those for a speckled bird, a cock, a drizzle hen and the rest.
