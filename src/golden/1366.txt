                       ANNALS OF THE WEATHER HENS
           Three centuries, faithfully raised from seed 1366

It pleased Providence, in making the valley of Ombersley Bottom, to
leave the sky unfurnished. All our weather comes out of eggs. An egg may
be cracked for what is in it, or hatched in hope of a hen who lays more;
it cannot be both, and each year the Keeper must choose. The people of
Nether Sopping, over the hill, get theirs for nothing, and it is worth
what they pay.

In the beginning there were six hens. Muriel laid drizzle, Eudoxia
sunshine, Vera gale, Dorcas thunder, Edna fog and Nutmeg snow. There was
also a cock, Xerxes, who believed that it was all his doing.

I write without prejudice. That drizzle is the only serious weather, and
that no good ever came of a speckled hen, are matters of fact; and my
descent from the House of Grice, through an aunt, will be found to have
made no difference.


                            SIDONY THE DEAF
                          Keeper from 1 to 30

The first to bear the Spoon of office was Sidony Grice. The Grices saved
string, candle ends and thunder.

In the year 1 the Keeper spared an egg of sunshine, and got Eudoxia II,
heiress to the sun of Eudoxia and the drizzle of Xerxes.

         +----------------------------------------------------+
         |                THE BISHOP'S RIBBON                 |
         |                                                    |
         |  Lays rainbow. Waters and ripens in one            |
         |  operation.                                        |
         |  HABIT: Stays outdoors. Knows its place.           |
         |  TO USE: Allow room for both ends.                 |
         +----------------------------------------------------+

In 30 the high shelf held twenty-one eggs of gale and twenty-one of
thunder. An under-keeper, backing respectfully out of the room, missed
the door. All went off together. The barley was not found, nor was the
granary. Nether Sopping sent to ask if we had knocked.

In the famine of 30 Sidony was overthrown, and feathered, there being no
tar. In the family we call it the retirement.


                          MATILDA THE WELL-FED
                          Keeper from 31 to 67

Matilda Tarn was raised up by the people, on a promise of lunch. The
Tarns spent weather as though it fell from the sky.

In 38 there was hatched Edna II, in whom the fog of Edna was crossed
with the sun of Gerald.

         +----------------------------------------------------+
         |                 THE GOLDEN ALLEGED                 |
         |                                                    |
         |  Lays mirage. Real warmth, with ornamental lake.   |
         |  HABIT: Gentle. Suitable for invalids.             |
         |  TO USE: Do not stock with trout.                  |
         +----------------------------------------------------+

In 45 it took six men to get the mirage of the Golden Alleged off the
sexton. "Gentle," says the notice. It has since been reprinted,
unaltered.

That same year the bells were rung for Gertrude, who joined the drizzle
of Muriel II to the fog of Gerald.

         +----------------------------------------------------+
         |                 THE LITTLE MARVEL                  |
         |                                                    |
         |  Lays dew. All the good of rain, with none of the  |
         |  falling.                                          |
         |  HABIT: Keeps well. Improves with age.             |
         |  TO USE: Leave out overnight, and do not watch.    |
         +----------------------------------------------------+

In 56 somebody coughed in the next room, and released the dew of the
Little Marvel. "Keeps well," says the notice. I have it before me.

That same year the thunder of Dorcas and the sun of Gerald were united
in the person of Dorcas II.

         +----------------------------------------------------+
         |               THE DOG-DAY ORPINGTON                |
         |                                                    |
         |  Lays swelter. A rich, close heat that will cut    |
         |  with a knife.                                     |
         |  HABIT: Never strays. Needs no fencing.            |
         |  TO USE: Crack, and lie down.                      |
         +----------------------------------------------------+

I have searched the rolls for a breach of this promise, and resent the
time.

Four years later an egg of swelter was cracked upon the King's tax
collector. The candles lay down. He assessed it at fourpence.

Matilda died in 67, of a ladder. There had been bread every year, and
complaints about the crust. There was no heir.


                            JOAN THE TENDER
                          Keeper from 68 to 94

Joan Snell succeeded, by a will in which the ink was nearly dry. The
Snells were a soft house, and allowed speckled hens on the furniture.

In 68 the Keeper went without an egg of snow, and hatched from it Nutmeg
II, who repaid it with thirty-seven of drizzle. She was speckled, and
did it for attention.

That same year there was one snow egg left in the world, and no hen to
lay another. A goose-girl named Tib, aged six, had been left a sledge,
and brought it daily to the Keeper's door. Joan heard the council's
excellent reasons for hatching it, and cracked it. It was the worst act
of policy in these annals, and she was perfectly happy.

That same year an egg of gale was cracked for the funeral of the Lord
High Sitter. Several of the hats were later reported from abroad. He had
to be buried again.

In 74 died Eudoxia, the last of the first hens, having given the state
fifty-three eggs of sunshine and never a civil look.

In 79 Vera II came forth, bearing the gale of Vera and the sun of
Gerald, and the seedsman was sent for.

         +----------------------------------------------------+
         |                  THE RED BELLOWS                   |
         |                                                    |
         |  Lays hot wind. Dries a shirt in passing.          |
         |  HABIT: Never strays. Comes when called.           |
         |  TO USE: Keep away from butter.                    |
         +----------------------------------------------------+

Joan died in 94, of a peck long neglected. Nobody had starved, and so
she is little remembered.


                            MILDRED THE MILD
                         Keeper from 95 to 138

The Spoon passed to Joan's daughter, Mildred Snell. The hens did not
notice.

In 95 an egg of hot wind was cracked in honour of the Bishop. The bread
came to table as toast. He has since blessed us by letter.

Two years later an egg of Enid, a speckled hen of no reputation, was
opened, and after twenty-nine years it snowed, in the scullery. She was
the daughter of Nutmeg II, daughter of Nutmeg, who laid the first snow;
it had been in the family all along. Tib, who was thirty-five, went to
see it without her coat. My remarks on speckled hens have been taken out
of context.

Three years later the rainbow of the Bishop's Ribbon got into the dairy,
and could not be coaxed out. "Stays outdoors," says the notice. No money
was returned.

In 106 the hot wind of the Red Bellows went straight over the hill to
Nether Sopping, where it was not appreciated. "Never strays," says the
notice. The seedsman was not at home.

In 127 the gale of Vera and the drizzle of Pepin were united in the
person of Agnes.

         +----------------------------------------------------+
         |                THE EARLY HORIZONTAL                |
         |                                                    |
         |  Lays sideways rain. Reaches the undersides of     |
         |  things.                                           |
         |  HABIT: Punctual. Clocks may be set by it.         |
         |  TO USE: Stand behind the egg.                     |
         +----------------------------------------------------+

The promise has held to this day, and the seedsman cannot account for
it.

In 133 an egg of thunder was hatched after eighty-one years at the back
of the shelf. Out came Freda, who found everything much gone down.

Mildred died in 138, and the hens were put into black, with difficulty.
There was no heir.


                              ODO THE DRY
                         Keeper from 139 to 151

The Spoon fell to Odo Wimble, upon whom a hen had sat during the
election. The Wimbles could not see two kinds of weather without wishing
to introduce them.

In 151 the drizzle of Ursula, on which all depended, spent the summer in
the school. The barley withered where it stood. In that famine they ate
the thatch.

In the famine of 151 Odo was overthrown, and sent to Nether Sopping,
though he pleaded for the pond.


                            HOB THE STARTLED
                         Keeper from 152 to 157

Hob Thrupp, who had been at the front of the crowd, was found to be
holding the Spoon. The Thrupps held that gale was capital, and should
never be spent. They had a shelf put up.

In 157 the high shelf held twenty eggs of gale. It was resolved to nail
a warning to it. All went off together. The barley was not found, nor
was the granary. The noise is thought to be still going on somewhere.

In the famine of 157 Hob was overthrown, and made to explain it to the
hens.


                         OSRIC THE PERSUADABLE
                         Keeper from 158 to 191

Osric Mudge seized the Spoon, with every appearance of reluctance. The
Mudges thought a full shelf vulgar, and had weather even on weekdays.

In 162 the last snow egg was spent to please a child. I have checked,
and am not copying the same page twice.

In 189 an egg of thunder was cracked for the Feast of Saint Swithin. It
turned the milk in three parishes. The dancing was involuntary.

Two years later nothing was cracked to warm the fields. The barley never
ripened. There was famine, and the mice left the granary in a body.

In the famine of 191 Osric was overthrown, and carried from office in
the small wheelbarrow.


                             AVICE THE DIM
                         Keeper from 192 to 219

Order was restored by Avice Clegg, who had done most to disturb it. The
Cleggs governed by affection, a method since discredited.

In 207 the drizzle of Myrtle, on which all depended, preferred the
kitchen. The barley died of thirst. There was famine, and grace was said
from memory.

In 219 the swelter of Bunty, on which all depended, did not appear until
Advent. The barley was still green at Christmas. There was famine. A
committee was formed, and ate the minutes.

In the famine of 219 Avice was overthrown in the middle of a speech on
the benefits of fasting.


                         ALDOUS THE MATCHMAKER
                         Keeper from 220 to 246

Aldous Dimmock, who had been at the front of the crowd, was found to be
holding the Spoon. The Dimmocks bred for novelty, under the motto Let Us
See.

In 225 the Keeper spared an egg of drizzle, and got Peg II, heiress to
the drizzle of Winifred and the thunder of Pepin II.

         +----------------------------------------------------+
         |                 THE SUDDEN DUCHESS                 |
         |                                                    |
         |  Lays cloudburst. For the farmer with little       |
         |  time.                                             |
         |  HABIT: Gentle. Will not wake a cat.               |
         |  TO USE: Count the sheep before and after.         |
         +----------------------------------------------------+

Its habit proved to be as stated. There was an inquiry.

Aldous died in 246, in council, where it was not noticed until the vote.


                        ERMENGARDE THE IMPROVER
                         Keeper from 247 to 287

The Spoon passed to Aldous's daughter, Ermengarde Dimmock. Much was
expected, chiefly by the family.

In 247 an egg of cloudburst was cracked for a state wedding. A pike was
taken in the vestry. The marriage was more of the same.

Ermengarde died in 287, while counting chickens. There was no heir.


                          BERTHA THE LEVELLER
                         Keeper from 288 to 298

Bertha Pellow was elected, being everyone's third choice. The Pellows
were a cautious house, and put all thunder by on a high shelf, in case.

In 298 the high shelf held eighteen eggs of thunder and three of gale. A
maid, who had been told never to dust it, saw that it needed dusting.
All went off together. The barley was not found, nor was the granary.
The common greeting of the valley is still "What?"

In the famine of 298 Bertha was overthrown, having been found in the
coop, disguised.


                           CRISPIN THE RECENT
                         Keeper from 299 to 300

Crispin Yarrow was raised up by the people, on a promise of lunch. The
Yarrows would crack an egg to mark the cracking of another.

Crispin is Keeper still, and pays my wages, and is the wisest of them
all.


                             THE RECKONING

In 300 years there were laid 1,291 eggs, of which 1,166 were cracked and
102 hatched, leaving twenty-three eggs on the shelf. We have had eleven
years of famine. Snow came back into the flock in 220. There is snow on
the shelf, and a child has been asking about it.

Scholars ask which came first, the weather or the egg. It was the egg. I
have shown my working.
