# Reviews

## 2027-01-06, at a6d48dd (after `--child`)

### Bug
**The child is silently called Nan when her name differs from a hen's only by a word such as Liv, Li,
Di, Vi or Dix.**
- Input: `tmp/main 1 "Princess Di" --child "Princess Liv"`. Likewise `1 Mei --child "Mei Li"` and
  `1 Anna --child "Anna Dix"`.
- Right answer: "The miller's daughter Princess Liv, aged six". The ticket says that the chronicle
  calls the child NAME, and README.md excepts only a name that's given to a hen too. These are
  different names. NOTES.md ignores a numeral in comparing names, but nobody would read Di as 501 or
  Liv as 54.
- What it did: it printed "The miller's daughter Nan, aged six" and "Nan, who was seventy-nine", with
  exit 0 and no warning. Her name appears nowhere. `1 Mei --child "Mei Lin"` works.
- It can cost a bird its name too: `1 --child "Olive Li" --life Olive` says that no bird is called
  Olive, while `1 --child "Olive Lee" --life Olive` tells her life.

### For the owner to decide
The first three are as NOTES.md says, but could spoil a reading.
1. `1 Mabel --child Mabel` calls the child Nan, with no warning. A girl may well name a hen after
   herself. Should both keep the name, or should it be refused? This is NOTES.md's open question.
2. The child can share a Keeper's name. In `1 --child Matilda`, Matilda asks for the egg, "Matilda
   heard the council's excellent reasons", "Matilda died in 98", and in 160 "Matilda, who was
   seventy-nine, went out in it". Should the Keeper take a stand-in, as she does for a hen?
3. A child's name of two words changes which entries are told in 12 of seeds 0 to 2,999.
   `141 --child "Mary Ann"` loses a famine that `141 --child Maryann` tells, though with it the
   chronicle would have only 1,961 words. The history is the same.
4. A name that's only an invisible character, such as U+00AD, U+3164 or U+FE0F, isn't refused as
   blank, so the child or hen seems to have no name. Few users would give one.

### Tried, with nothing else found
- The 24 cases in ticket.jsonl and examples.jsonl.
- Seeds 0 to 19,999: with no names, with hens and a child named from the program's own lists, and with
  seven names of six words. None panicked, or passed 72 columns or 1,967 words. A child's name of one
  word changed nothing but names.
- Every bird's life in 500 valleys, with a bird's name for the child. The eggs and birds add up to the
  reckoning, and the snow's pedigree agrees with the chronicle's.
- Names at and past each limit, blank, with control characters or bad UTF-8, in wide characters, and
  shaped like options. `--child` twice, with either one bad. Odd and extreme seeds.
- `--out` twice, through a link, onto a folder, into a missing folder, and over a file with a bad name
  for the child. Printing to a full device.
