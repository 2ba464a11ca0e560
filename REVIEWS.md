# Reviews

## 2027-01-06, at a6d48dd (after `--child`)

### Bug
**The child is silently called Nan when her name differs from a hen's only by a word such as Liv, Li,
Di, Vi or Dix.**
- Input: `tmp/main 1 "Princess Di" --child "Princess Liv"`. Likewise `1 Mei --child "Mei Li"` and
  `1 Anna --child "Anna Dix"`.
- Right answer: "The miller's daughter Princess Liv, aged six". The ticket says that the chronicle
  calls the child NAME, and README.md excepts only a name that's given to a hen too. These are
  different names. NOTES.md ignores a numeral in comparing names, but nobody would read Di as 501 or
  Liv as 54.
- What it did: it printed "The miller's daughter Nan, aged six" and "Nan, who was seventy-nine", with
  exit 0 and no warning. Her name appears nowhere. `1 Mei --child "Mei Lin"` works.
- It can cost a bird its name too: `1 --child "Olive Li" --life Olive` says that no bird is called
  Olive, while `1 --child "Olive Lee" --life Olive` tells her life.

### For the owner to decide
The first three are as NOTES.md says, but could spoil a reading.
1. `1 Mabel --child Mabel` calls the child Nan, with no warning. A girl may well name a hen after
   herself. Should both keep the name, or should it be refused? This is NOTES.md's open question.
2. The child can share a Keeper's name. In `1 --child Matilda`, Matilda asks for the egg, "Matilda
   heard the council's excellent reasons", "Matilda died in 98", and in 160 "Matilda, who was
   seventy-nine, went out in it". Should the Keeper take a stand-in, as she does for a hen?
3. A child's name of two words changes which entries are told in 12 of seeds 0 to 2,999.
   `141 --child "Mary Ann"` loses a famine that `141 --child Maryann` tells, though with it the
   chronicle would have only 1,961 words. The history is the same.
4. A name that's only an invisible character, such as U+00AD, U+3164 or U+FE0F, isn't refused as
   blank, so the child or hen seems to have no name. Few users would give one.

### Tried, with nothing else found
- The 24 cases in ticket.jsonl and examples.jsonl.
- Seeds 0 to 19,999: with no names, with hens and a child named from the program's own lists, and with
  seven names of six words. None panicked, or passed 72 columns or 1,967 words. A child's name of one
  word changed nothing but names.
- Every bird's life in 500 valleys, with a bird's name for the child. The eggs and birds add up to the
  reckoning, and the snow's pedigree agrees with the chronicle's.
- Names at and past each limit, blank, with control characters or bad UTF-8, in wide characters, and
  shaped like options. `--child` twice, with either one bad. Odd and extreme seeds.
- `--out` twice, through a link, onto a folder, into a missing folder, and over a file with a bad name
  for the child. Printing to a full device.

## 2027-01-06, at acf0d07 (second review: whether the entries make sense together)

The bug above is still open.

### Bug
**The only snow egg in the world is cracked, and in the next entry a snow egg is hatched.**
- Input: `tmp/main 119`. Likewise 227, 283, 325 and 345. It happens in 30 of seeds 0 to 2,999, and in
  six more, such as 327, at the snow's second loss.
- What it did: "In 47 there was one snow egg left in the world, and no hen to lay another. […] Aldous
  heard the council's excellent reasons for hatching it, and cracked it." The next entry is "That same
  year an egg of snow was hatched after twenty-six years at the back of the shelf. Out came Eudoxia".
- Right answer: no snow egg turns up after the last one is spent, until a hen lays another. The record
  has two snow eggs in 47, and one was hatched before the other was cracked. The chronicle tells them
  the other way round, with nothing to say so. A listener can only conclude that the egg wasn't the
  last, or that it was both cracked and hatched, which SPEC.md and the chronicle's own opening rule out.
- Other entries do the same, more rarely. Straight after the last egg is cracked, `20006` has "That same
  year the Keeper went without an egg of snow, and hatched from it Dorcas", and `1332` has "the fields
  were given two eggs of snow". In `34987` the last snow "fell all night without a sound", and then
  "the snow of Edna, on which all depended, preferred the kitchen".

### For the owner to decide
1. A house can be said to hoard thunder when there's none. In `12` the Cleggs "put all thunder by on a
   high shelf", but no thunder egg exists in their years, 219 to 232. That's so of 614 of the 4,423
   such remarks in seeds 0 to 2,999. And 566 of the 3,812 fallen hoards that are told have no thunder.
2. A hatching can be blamed for a famine that would have come anyway. In `1`, year 183, Baldwin "staked
   the sunshine that the fields were waiting for" and is overthrown. With that sunshine a violent
   drizzle would still have left the valley a sheaf short, and it isn't mentioned. In about one such
   entry in five, adding the egg to the year's weather doesn't avert the famine. NOTES.md allows this.
3. After the snow's second loss it can turn up unexplained, as in `20812`, where in 257 "the fields had
   only one egg of snow". Only its first return is told, as NOTES.md says.
4. Unrelated hens share the line of a given name that has a numeral. In `1 "Peg II"`, Peg III is hatched
   in 6, and plain Peg in 130.
5. `--life` doesn't ignore case for the Turkish İ and ı. `1 İpek --life ipek` and `1 Işık --life IŞIK`
   say that there's no such bird. The name as it was given is found.

### Tried, with nothing else found
- Seeds 20,000 to 59,999, read back for dates out of order, gaps in sentences, and overthrows or
  epithets that the entries don't account for. None panicked or passed 1,963 words. They include
  reigns of one year, a fourteenth house, and an overthrow in the year 300.
- The whole record of seeds 0 to 2,999, in a separate script. Every harvest, granary and famine came
  out the same, and no egg has a dead or unhatched parent. The snow returns in 47% of them.
- Names with punctuation, braces, accents, ß, Greek, Persian, emoji and assorted numerals, as hens and
  in `--life`. Options that lack a value, and seeds such as 007, +7 and 1,000.
- `--out` in each spelling, to a named pipe, to standard output while appending, with a name of 255
  bytes or bad UTF-8, and from 40 runs at once to one file.
