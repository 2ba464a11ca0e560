                       ANNALS OF THE WEATHER HENS
            Three centuries, faithfully raised from seed 18

It pleased Providence, in making the valley of Great Clutching, to leave
the sky unfurnished. All our weather comes out of eggs. An egg may be
cracked for what is in it, or hatched in hope of a hen who lays more; it
cannot be both, and each year the Keeper must choose. I am told that at
Nether Sopping, over the hill, it rains without anyone's permission.

In the beginning there were six hens. Mildred laid drizzle, Peg
sunshine, Myrtle gale, Ursula thunder, Pudding fog and Jemima snow.
There was also a cock, Norman, of whom no saying is preserved.

I write without prejudice. That drizzle is the only serious weather, and
that no good ever came of a speckled hen, are matters of fact; and my
descent from the House of Tarn, through an aunt, will be found to have
made no difference.


                            ISOLDE THE DEAF
                          Keeper from 1 to 15

The first to bear the Spoon of office was Isolde Tarn. The Tarns saved
string, candle ends and thunder.

In the year 3 nothing was cracked to warm the fields. The barley was
still green at Christmas. The famine was in no sense the Keeper's fault.

Two years later Peg II came forth, bearing the sun of Peg and the gale
of Alaric, and the seedsman was sent for.

         +----------------------------------------------------+
         |               THE LAUNDRESS'S FRIEND               |
         |                                                    |
         |  Lays hot wind. Dries a shirt in passing.          |
         |  HABIT: Stays outdoors. Shy of carpets.            |
         |  TO USE: Keep away from butter.                    |
         +----------------------------------------------------+

The next year the bells were rung for Mildred II, who joined the drizzle
of Mildred to the gale of Norman.

         +----------------------------------------------------+
         |                THE SIDELONG DORKING                |
         |                                                    |
         |  Lays sideways rain. Reaches the undersides of     |
         |  things.                                           |
         |  HABIT: Never strays. Comes when called.           |
         |  TO USE: Crack in the field next to the one you    |
         |  mean.                                             |
         +----------------------------------------------------+

In 15 the high shelf held fourteen eggs of thunder and eight of gale. An
under-keeper, backing respectfully out of the room, missed the door. All
went off together. The barley was not found, nor was the granary. For a
generation the common greeting of the valley was "What?"

In the famine of 15 Isolde was overthrown, and sent to Nether Sopping,
though she pleaded for the pond. In the family we call it the
retirement.


                              MAUD THE DIM
                          Keeper from 16 to 54

Order was restored by Maud Dimmock, who had done most to disturb it. The
Dimmocks were people of ideas, from which the valley has not yet
recovered.

In 25 an egg of thunder was cracked for the funeral of the Lord High
Sitter. It turned the milk in three parishes. He had to be buried again.

In 37 there was hatched Ursula II, in whom the thunder of Ursula was
crossed with the gale of Rodney.

         +----------------------------------------------------+
         |               THE GLAZIER'S DELIGHT                |
         |                                                    |
         |  Lays hail. Firm, round and even; ideal for        |
         |  exhibition.                                       |
         |  HABIT: Stays outdoors. Knows its place.           |
         |  TO USE: Wear the bucket.                          |
         +----------------------------------------------------+

In 54 nothing was cracked to warm the fields. The barley never ripened.
There was famine, and the mice left the granary in a body.

In the famine of 54 Maud was overthrown, having been found in the coop,
disguised.


                        CRISPIN THE MAGNIFICENT
                          Keeper from 55 to 86

Crispin Yarrow was raised up by the people, on a promise of lunch. The
Yarrows thought a full shelf vulgar, and had weather even on weekdays.

In 55 the sun of Boadicea and the drizzle of Keith were united in the
person of Thomasina.

         +----------------------------------------------------+
         |                THE BISHOP'S RIBBON                 |
         |                                                    |
         |  Lays rainbow. Seven colours, all fast.            |
         |  HABIT: Gentle. Suitable for invalids.             |
         |  TO USE: Allow room for both ends.                 |
         +----------------------------------------------------+

That same year Crispin staked the hot wind that the fields were waiting
for, and hatched it. The hen laid rainbow, in her own good time. The
barley sulked in the cold. There was famine, and the hens were looked at
in a new way.

In 61 an egg of hail was cracked for the Feast of Saint Swithin. The
largest stone was kept for a time, and named. The dancing was
involuntary.

Crispin died in 86, and was buried, by custom, pointed end down. There
was no heir.


                           CECILY THE TENDER
                         Keeper from 87 to 122

Cecily Snell was elected, being everyone's third choice. The Snells
governed by affection, a method since discredited.

In 87 died Mildred, the last of the first hens, having given the state
fifty-two eggs of drizzle and never a civil look.

In 93 an egg of sideways rain was cracked in honour of the Bishop. All
present were soaked on the left. He said that it was not in Scripture,
and asked for a dozen.

In 113 there was one snow egg left in the world, and no hen to lay
another. The miller's daughter Tib, aged six, was getting over a fever,
and asked for nothing else. Cecily heard the council's excellent reasons
for hatching it, and cracked it. They dug her out on the third day,
delighted.

Two years later an egg of thunder was hatched after eighty-three years
at the back of the shelf. Out came Hannibal, a cockerel, with the
opinions of an earlier age.

In 122 the sideways rain of the Sidelong Dorking followed a pedlar out
of the valley. "Never strays," says the notice. The seedsman was not at
home.

Cecily died in 122, and the hens were put into black, with difficulty.
There had been bread every year, and complaints about the crust. There
was no heir.


                          BERTHA THE STARTLED
                         Keeper from 123 to 131

The elders chose Bertha Furze, who was out of the room. The Furzes were
a cautious house, and put all gale by on a high shelf, in case.

In 131 the high shelf held ten eggs of gale and nine of hail. It was
resolved to nail a warning to it. All went off together. The barley was
not found, nor was the granary. The noise is thought to be still going
on somewhere.

In the famine of 131 Bertha was overthrown, and carried from office in
the small wheelbarrow.


                          GILES THE MATCHMAKER
                         Keeper from 132 to 171

Giles Thrupp, who had been at the front of the crowd, was found to be
holding the Spoon. The Thrupps could not see two kinds of weather
without wishing to introduce them.

In 132 the sideways rain of Olive, on which all depended, emigrated. The
barley died of thirst. There was famine, and Nether Sopping sent
turnips, with a note.

In 142 an egg of gale was cracked to settle a bet. Several of the hats
were later reported from abroad. The winner was informed on regaining
consciousness.

In 155 the hot wind of the Laundress's Friend ignored the fields and
settled in the Keeper's bedroom. "Stays outdoors," says the notice. It
has since been reprinted, unaltered.

Giles died in 171, having felt for some time under the weather.


                            LEOFRIC THE DRY
                         Keeper from 172 to 188

The Spoon passed to Giles's son, Leofric Thrupp. It is agreed that he
was tall.

In 174 the hail of the Glazier's Delight got into the dairy, and could
not be coaxed out. "Stays outdoors," says the notice. The seedsman
blamed the soil.

The next year Leofric staked the sunshine that the fields were waiting
for, and hatched it. It was a cockerel. The barley was still green at
Christmas. There was famine. A committee was formed, and ate the
minutes.

Three years later an egg of Hester, a speckled hen of no reputation, was
opened, and after sixty-five years it snowed. She was the daughter of
Nigel, son of Jemima, who laid the first snow; it had been in the family
all along. Tib, who was seventy-one, went out in it without her coat. My
remarks on speckled hens have been taken out of context.

Four years later the rainbow of the Bishop's Ribbon knocked down a
bullock, and waited for it to get up. "Gentle," says the notice. No
money was returned.

In 188 the sideways rain of Vera, on which all depended, spent the
summer in the school. The barley withered where it stood. There was
famine, and grace was said from memory.

In the famine of 188 Leofric was overthrown, and made to explain it to
the hens.


                          EGBERT THE WELL-FED
                         Keeper from 189 to 228

Egbert Pellow seized the Spoon, with every appearance of reluctance. The
Pellows would crack an egg to mark the cracking of another.

In 200 the Keeper spared an egg of hail, and got Thomasina II, heiress
to the thunder of Berengaria II and the drizzle of Norman II.

         +----------------------------------------------------+
         |                THE MAMMOTH DRENCHER                |
         |                                                    |
         |  Lays cloudburst. For the farmer with little       |
         |  time.                                             |
         |  HABIT: Keeps well. Shell like a church door.      |
         |  TO USE: Crack from an upper window.               |
         +----------------------------------------------------+

I have searched the rolls for a breach of this promise, and resent the
time.

In 213 the Keeper went without an egg of cloudburst, and hatched from it
Beryl II, who repaid it with forty-five of drizzle. She was speckled,
and did it for attention.

Egbert died in 228, of a ladder. Nobody had starved, and so he is little
remembered.


                        ERMENGARDE THE EXPENSIVE
                         Keeper from 229 to 259

The Spoon passed to Egbert's daughter, Ermengarde Pellow. Much was
expected, chiefly by the family.

In 241 an egg of cloudburst was cracked against the army of Nether
Sopping. A pike was taken in the vestry. Both men fled.

Ermengarde died in 259, with the words "Mind the shelf".


                          WYSTAN THE OVERCAST
                         Keeper from 260 to 275

The Spoon passed to Ermengarde's son, Wystan Pellow. Having been raised
in the coop, he never wholly lost the walk.

In 275 Wystan staked the rainbow that the fields were waiting for, and
hatched it. The hen has not been known to lay. The barley sulked in the
cold. In that famine they ate the thatch.

In the famine of 275 Wystan was overthrown, and feathered, there being
no tar.


                        GRISELDA THE PERSUADABLE
                         Keeper from 276 to 300

Griselda Grice was raised up by the people, on a promise of lunch. The
Grices were a soft house, and allowed speckled hens on the furniture.

In 276 there was hatched Dumpling II, in whom the sun of Phyllis II was
crossed with the thunder of Rodney II.

         +----------------------------------------------------+
         |               THE DOG-DAY ORPINGTON                |
         |                                                    |
         |  Lays swelter. A rich, close heat that will cut    |
         |  with a knife.                                     |
         |  HABIT: Punctual. Ask any curate.                  |
         |  TO USE: Settle all quarrels beforehand.           |
         +----------------------------------------------------+

The promise has held to this day, and the seedsman cannot account for
it.

That same year Griselda staked the rainbow that the fields were waiting
for, and hatched it. The hen laid swelter, in her own good time. The
barley never ripened. There was famine.

In 284 the last snow egg was spent to please a child. I have checked,
and am not copying the same page twice.

In 297 an egg of sunshine was cracked upon the King's tax collector. It
was the usual showy stuff. He assessed it at fourpence.

Griselda is Keeper still, and pays my wages, and is the wisest of them
all.


                             THE RECKONING

In 300 years there were laid 1,209 eggs, of which 1,090 were cracked and
102 hatched, leaving seventeen eggs on the shelf. We have had thirty
years of famine. There is no snow. The yard contains ten speckled birds,
to which I attach no importance.

Here I lay down my pen, which the hen it came from has been watching for
some time.
